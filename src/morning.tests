import test_tabs { css }
import server/scenarios { TestClient, becomes_true, move_clock, wait }
import ../share/fault { Fault }
import ./account { joined }
import ./common_faults { rushing }
import ./links
import ./main { play }
import ./notes { noting }
import ./people { id_of, invited }
import ./short_list { short, teacher_with_chart }
import ./small_circle { Circle, new_circle }
import ./students { resolving }
import ./faults

with scenarios, test_tabs

// The name of the correction that a student is sent.
pub fn seen_by(student: TestClient) -> Text? {
  student.send(Server.morning.mine()).correction?.name
}

test "many notes come down to one correction, and the student's tab is sent no other" {
  play(() => {
    (teacher, (ann, ann_id), (bo, _)) =
      (teacher_with_chart(), invited("Ann"), invited("Bo", :senior))
    tab = ann.open_tab("/")
    expect tab.texts(css("h1")) == ["Nothing to correct"]
    tab.close()

    for fault in [short.shoulders, short.breath] { bo.send(noting(ann_id, fault)) }
    for fault in [short.shoulders, short.stance] { teacher.send(noting(ann_id, fault)) }
    later = ann.open_tab("/")
    expect later.texts(css(".morning p, h1")) == [
      "Monday, March 1, 2027",
      "Your one correction · Feet and stance",
      "Narrow stance",
      "Practice for Narrow stance.",
    ]
    expect later.count(css(".feet.marked")) == 1
    received = later.received_text()
    expect received.contains("Narrow stance")
    expect not received.contains("Tense shoulders") and not received.contains("Held breath")
  })
}

test "an open screen follows the teacher's work, and lists what's resolved, newest first" {
  play(() => {
    (teacher, (ann, ann_id)) = (teacher_with_chart(), invited("Ann"))
    for fault in [short.knees, short.rushing, short.stance] { teacher.send(noting(ann_id, fault)) }
    teacher.send(resolving(teacher, ann_id, short.stance))
    wait(24h)
    tab = ann.open_tab("/")
    expect tab.texts(css("h1")) == ["Locked knees"]

    teacher.send(Server.links.add(short.rushing, short.stance))
    expect becomes_true(5s, () => tab.texts(css("h1")) == ["Rushing"])
    teacher.send(resolving(teacher, ann_id, short.rushing))
    expect becomes_true(5s, () => tab.texts(css("h1")) == ["Locked knees"])
    expect tab.texts(css(".behind li div, .behind time"))
      == ["Rushing", "Mar 2, 2027", "Narrow stance", "Mar 1, 2027"]
  })
}

test "a senior member has a correction of their own, and not their neighbor's" {
  play(() => {
    (teacher, (_, ann_id), (bo, bo_id)) =
      (teacher_with_chart(), invited("Ann"), invited("Bo", :senior))
    bo.send(noting(ann_id, short.stance))
    teacher.send(resolving(teacher, ann_id, short.stance))
    bo.send(noting(ann_id, short.knees))
    teacher.send(noting(bo_id, short.breath))
    tab = bo.open_tab("/notes")
    tab.click("My correction")
    expect tab.texts(css("h1")) == ["Held breath"] and tab.count(css(".behind li")) == 0
  })
}

test "a newcomer waits until the teacher lets them in" {
  play(() => {
    (teacher, tab) = (teacher_with_chart(), joined("ann").open_tab("/"))
    expect tab.texts(css("h1")) == ["Welcome to the circle"]
    teacher.send(Server.people.set_role(id_of(teacher, "ann"), :student))
    expect becomes_true(20s, () => tab.texts(css("h1")) == ["Nothing to correct"])
  })
}

test "the teacher's word is shown with the correction that it's about, and with no other" {
  play(() => {
    (teacher, (ann, ann_id)) = (teacher_with_chart(), invited("Ann"))
    teacher.send(noting(ann_id, short.knees))
    record = teacher.open_tab("/students/{ann_id}")
    record.click("Add a personal word")
    record.type("Your word", "Go gently on the left one.")
    record.click("Save")
    expect record.texts(css(".advice")) == ["Go gently on the left one."]
    tab = ann.open_tab("/")
    expect tab.texts(css("h1, .advice .guidance")) == ["Locked knees", "Go gently on the left one."]

    teacher.send(noting(ann_id, short.stance))
    expect becomes_true(5s, () => tab.texts(css("h1, .advice")) == ["Narrow stance"])
    expect becomes_true(5s, () => record.texts(css(".chosen h2, .advice")) == ["Narrow stance"])
  })
}

test "a word of up to 500 characters comes back with its fault, until it's edited to nothing" {
  play(() => {
    Circle { teacher, ann, bo, ann_id, .. } = new_circle()
    bo.send(noting(ann_id, rushing))
    record = teacher.open_tab("/students/{ann_id}")
    record.click("Add a personal word")
    record.type("Your word", "慢".repeat(501))
    record.click("Save")
    expect record.is_visible("Keep this to 500 characters.")
    record.type("Your word", "慢".repeat(500))
    record.click("Save")
    expect words_shown_to(ann) == ["A word from your teacher", "慢".repeat(500)]

    record.click("Resolve Rushing")
    move_clock(24h)
    bo.send(noting(ann_id, rushing, on: 2))
    expect words_shown_to(ann) == ["A word from your teacher", "慢".repeat(500)]

    record.reload()
    record.click("Edit your word")
    record.type("Your word", "")
    record.click("Save")
    expect seen_by(ann) == "Rushing" and words_shown_to(ann).is_empty()
    expect record.is_visible("Add a personal word")
  })
}

fn words_shown_to(student: TestClient) -> List<Text> {
  tab = student.open_tab("/")
  shown = tab.texts(css(".advice p"))
  tab.close()
  shown
}

test "the figure marks the part of the body that the correction is about, and no other" {
  play(() => {
    (teacher, (ann, ann_id)) = (teacher_with_chart(), invited("Ann"))
    area = each(BodyArea.all)
    id = teacher.send(Server.faults.add(Fault { name: "Slump", area, sign: "", cue: "" }))
    teacher.send(noting(ann_id, id))
    tab = ann.open_tab("/")
    expect tab.count(css(".marked")) == 1 and tab.count(css(".marked.{area.name}")) == 1
  })
}
