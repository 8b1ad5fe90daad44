// A circle after a few days of practice, which is also good for taking screenshots.
import calls { Edit }
import server/scenarios { TestClient, wait }
import ./account { joined, signed_in }
import ./circle
import ./common_faults {
  arms_alone, bobbing, breath, double_weight, elbows, hips, knees, looking_down, rushing, shoulders,
  stance, waist,
}
import ./main { play }
import ./notes { Tick, march, marking, noting }
import ./people { invited }
import ./ready
import ./students { resolving }

pub data SampleCircle {
  teacher: TestClient,
  senior: TestClient,
  student: TestClient,
  student_id: Text,
}

const seen_in_others: List<(Text, List<Int>)> = [
  ("Chia-hao", [rushing, breath, bobbing]),
  ("Shu-fen", [shoulders, elbows]),
  ("Yi-ting", [rushing, double_weight, looking_down]),
  ("Kuan-yu", [hips, knees, arms_alone, rushing]),
  ("Pei-shan", []),
]

pub fn sample_circle() -> SampleCircle {
  teacher = signed_in("teacher")
  teacher.send(Server.common_faults.load(:english))
  ((senior, senior_id), (student, student_id)) =
    (invited("Wen-hsiung", :senior), invited("Mei-ling"))
  for fault in [looking_down, rushing, shoulders] { senior.send(noting(student_id, fault)) }
  teacher.send(resolving(teacher, student_id, looking_down))
  teacher.send(noting(senior_id, waist))
  wait(48h)

  teacher.send(resolving(teacher, student_id, rushing))
  for fault in [stance, knees, shoulders, elbows, bobbing] {
    senior.send(noting(student_id, fault, on: 3))
  }

  tick = Tick { student_id, fault_id: shoulders, day: march(3) }
  _ = senior.send(Server.notes.set_remark(tick, Edit.of("", "Mostly in Cloud Hands")))
  word = "Your left foot crosses over in Brush Knee. Try it along the paving lines."
  _ = teacher.send(Server.students.advise(student_id, stance, Edit.of("", word)))
  for (name, seen) in seen_in_others {
    (_, id) = invited(name)
    for fault in seen { senior.send(noting(id, fault, on: 2 + seen.size % 2)) }
    if not seen.is_empty() { senior.send(marking(id, on: 3)) }
  }

  // What was last seen before today then looks gone.
  for day in [2, 3] { teacher.send(marking(senior_id, on: day)) }
  _ = teacher.send(Server.ready.set_needed(Edit.of(5, 1)))

  _ = joined("hsin-yi")
  SampleCircle { teacher, senior, student, student_id }
}

test "after a few days, everyone has the correction that was worked out by hand" with scenarios {
  play(() => {
    students = sample_circle().teacher.send(Server.circle.overview()).students
    expect students.map(it => "{it.name}: {it.correction else "none"}").sorted() == [
      "Chia-hao: Rushing",
      "Kuan-yu: Tight hips",
      "Mei-ling: Narrow stance",
      "Pei-shan: none",
      "Shu-fen: Tense shoulders",
      "Wen-hsiung: Stiff waist",
      "Yi-ting: Rushing",
    ]
  })
}
