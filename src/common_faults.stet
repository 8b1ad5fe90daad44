// A list for the teacher to start from, which she can then make her own.
import calls
import server/backend { Staff }
import ../share/causes { Link }
import ../share/fault { BodyArea, Fault }
import ./state { State }

pub type Language = english | chinese

export mutation load(_: Staff, edit db: State, language: Language) {
  if db.faults.size() > 0 {
    fail calls.invalid("You've already begun a list of your own.")
  }

  first_id = db.last_fault_id + 1
  for common in CommonFault.all {
    Words { name, sign, cue } = if language is :chinese {
      in_chinese(common)
    } else {
      in_english(common)
    }

    db.last_fault_id = first_id + Int(common)
    db.faults.put(db.last_fault_id, Fault { name, area: common.area, sign, cue })
  }

  db.links = common_links.map(((cause, effect)) => Link {
    cause: first_id + Int(cause),
    effect: first_id + Int(effect),
  })
}

table CommonFault | area: BodyArea {
  narrow_stance   | :feet
  double_weight   | :feet
  tight_hips      | :legs
  knees_cave      | :legs
  bobbing         | :legs
  leaning         | :waist
  stiff_waist     | :waist
  tense_shoulders | :arms
  raised_elbows   | :arms
  arms_alone      | :arms
  looking_down    | :head
  rushing         | :breath
  held_breath     | :breath
}

const common_links: List<(CommonFault, CommonFault)> = [
  (:narrow_stance, :leaning),
  (:narrow_stance, :tense_shoulders),
  (:narrow_stance, :tight_hips),
  (:tight_hips, :knees_cave),
  (:tight_hips, :stiff_waist),
  (:stiff_waist, :arms_alone),
  (:looking_down, :leaning),
  (:rushing, :double_weight),
  (:rushing, :held_breath),
  (:double_weight, :bobbing),
  (:tense_shoulders, :raised_elbows),
  (:tense_shoulders, :held_breath),
]

data Words { name: Text, sign: Text, cue: Text }

fn Words.new(name: Str, sign: Str, cue: Str) -> Words { Words { name, sign, cue } }

table in_english(common: CommonFault) -> Words {
  :narrow_stance   => Words("Narrow stance", "The feet land on one line, as on a tightrope.", "Step as if on two rails, a shoulder's width apart. Set the heel down, and check the width before you shift your weight.")
  :double_weight   => Words("Double-weightedness", "The weight stays between the feet during a step.", "Pour all of your weight into one leg before the other moves. Step like a cat.")
  :tight_hips      => Words("Tight hips", "The hips don't fold, and the seat sticks out.", "Soften the crease of the hips, as if sitting on a high stool. Let the tailbone hang.")
  :knees_cave      => Words("Knees cave in", "A knee points inside its toes.", "Keep each knee over its middle toe, as if you held a large ball between your thighs.")
  :bobbing         => Words("Rising and falling", "The head bobs from one posture to the next.", "Choose a height that you can keep, and move as if under a low ceiling.")
  :leaning         => Words("Leaning", "The trunk tips forward or to one side.", "Hang from the crown of your head, and keep your shoulders above your hips.")
  :stiff_waist     => Words("Stiff waist", "The trunk faces one way through the turns.", "Let the navel turn first. Practice Cloud Hands with your arms at your sides.")
  :tense_shoulders => Words("Tense shoulders", "The shoulders rise with the hands.", "Breathe out and let the shoulders sink. The hands float up while the shoulders stay behind.")
  :raised_elbows   => Words("Raised elbows", "The elbows point out, or are above the wrists.", "Imagine a small weight hanging from each elbow.")
  :arms_alone      => Words("Arms move alone", "The hands arrive before the body does.", "Begin each move in the feet, and let hands and weight arrive together.")
  :looking_down    => Words("Looking down", "The eyes are on the feet or the ground.", "Rest your gaze on the far trees, past your leading hand. Trust your feet.")
  :rushing         => Words("Rushing", "Ahead of the group, with postures left unfinished.", "Move as if drawing silk from a cocoon. Let each posture finish before the next begins.")
  :held_breath     => Words("Held breath", "The breath stops, or stays high in the chest.", "Let the breath sink to the belly, and leave it to find its own pace.")
}

table in_chinese(common: CommonFault) -> Words {
  :narrow_stance   => Words("步幅過窄", "兩腳落在同一直線上，像走鋼索。", "想像兩腳各踩一條軌道，與肩同寬。腳跟先著地，確認寬度後再移重心。")
  :double_weight   => Words("雙重", "邁步時重心停在兩腳之間，虛實不分。", "重心完全落到一腳，另一腳才動。邁步如貓行。")
  :tight_hips      => Words("胯不鬆", "胯根不摺，臀部後翹。", "鬆開胯根，像坐在高腳椅上，讓尾閭自然下垂。")
  :knees_cave      => Words("膝蓋內扣", "膝蓋倒向腳尖內側。", "膝蓋對準腳尖，兩腿之間像夾著一顆大球。")
  :bobbing         => Words("忽高忽低", "換式時頭部上下起伏。", "選一個能維持的高度，像在低矮的天花板下行拳。")
  :leaning         => Words("身體歪斜", "上身前傾或倒向一側。", "虛靈頂勁，像頭頂有線懸著，肩與胯上下對齊。")
  :stiff_waist     => Words("腰不轉", "轉換時上身始終朝同一方向。", "讓肚臍先轉。雙手垂放，只用腰練雲手。")
  :tense_shoulders => Words("聳肩", "手一抬，肩膀就跟著上來。", "吐氣，讓肩膀沉下。手浮起來，肩膀留在原處。")
  :raised_elbows   => Words("抬肘", "手肘外張，或高過手腕。", "想像兩肘各掛著一個小秤錘。")
  :arms_alone      => Words("手動身不動", "手比身體先到位。", "其根在腳，主宰於腰。讓手和重心同時到位。")
  :looking_down    => Words("低頭", "眼睛看著腳或地面。", "目光越過前手，平視遠處的樹。相信你的腳。")
  :rushing         => Words("動作太急", "比大家快，招式沒做完就換。", "運勁如抽絲。一式做完，再起下一式。")
  :held_breath     => Words("憋氣", "呼吸中斷，或只停在胸口。", "氣沉丹田，讓呼吸找到自己的節奏。")
}
