import calls { Edit, ExportCall }
import test_tabs { css }
import server/scenarios { TestClient, becomes_true, kill, move_clock, power_loss, start, wait }
import ./account { signed_in }
import ./common_faults { rushing }
import ./links { arrows }
import ./main { play }
import ./notes { Tick, march, marking, noting }
import ./people { id_of, invited }
import ./faults
import ./short_list { short, teacher_with_chart }
import ./small_circle { Circle, new_circle }

with scenarios

// The call that the teacher's screen would make, if she opened it now.
pub fn resolving(teacher: TestClient, student_id: Str, fault_id: FaultId) -> ExportCall<()> {
  open = teacher.send(Server.students.page(student_id)).open
  fault = open.first_where(it => it.id == fault_id) else panic("that fault isn't open")
  Server.students.resolve(Seen.of(fault.evidence))
}

fn correction_of(teacher: TestClient, student_id: Str) -> FaultId? {
  teacher.send(Server.students.page(student_id)).correction
}

test "the correction moves on as the teacher resolves each fault, and back if she undoes that" {
  play(() => {
    (teacher, (_, ann)) = (teacher_with_chart(), invited("Ann"))
    for fault in [short.breath, short.shoulders, short.rushing, short.knees, short.stance] {
      teacher.send(noting(ann, fault))
    }

    for fault in [short.stance, short.knees, short.rushing, short.shoulders, short.breath] {
      expect correction_of(teacher, ann) == fault
      teacher.send(resolving(teacher, ann, fault))
    }

    page = teacher.send(Server.students.page(ann))
    expect page.correction is none and page.resolved[2].fault_id == short.rushing
    teacher.send(Server.students.undo_resolution(ann, page.resolved[2].id))
    expect correction_of(teacher, ann) == short.rushing
  })
}

test "a resolved fault comes back with a later day's note, but not with one for the day before" {
  play(() => {
    (teacher, (_, ann), (bo, _)) = (teacher_with_chart(), invited("Ann"), invited("Bo", :senior))
    teacher.send(noting(ann, short.stance))
    wait(24h)
    teacher.send(resolving(teacher, ann, short.stance))
    bo.send(noting(ann, short.stance, on: 1))
    expect correction_of(teacher, ann) is none
    wait(24h)
    bo.send(noting(ann, short.stance, on: 3))
    expect correction_of(teacher, ann) == short.stance
  })
}

test "a note for the day of a resolution is listed under it, and only counts if that's undone"
    with test_tabs {
  play(() => {
    (teacher, (student, ann)) = (teacher_with_chart(), invited("Ann"))
    ((bo, _), (di, _)) = (invited("Bo", :senior), invited("Di", :senior))
    for fault in [short.stance, short.shoulders] { bo.send(noting(ann, fault)) }
    teacher.send(resolving(teacher, ann, short.stance))
    checklist = di.open_tab("/notes/{ann}")
    checklist.click("Narrow stance")
    checklist.reload()
    expect checklist.is_checked("Narrow stance")
    expect student.open_tab("/").texts(css("h1, .behind li div"))
      == ["Tense shoulders", "Narrow stance"]

    tab = teacher.open_tab("/students/{ann}")
    tab.click(css(".resolved summary"))
    expect tab.texts(css(".resolved .notes p")) == ["Mar 1 · Di", "Mar 1 · Bo"]
    tab.click("Undo resolving Narrow stance")
    expect tab.texts(css(".chosen h2, .open-faults > li:first-child .notes p"))
      == ["Narrow stance", "Mar 1 · Di", "Mar 1 · Bo"]
  })
}

test "the day after a resolution, a note for yesterday doesn't count, and one for today does" {
  play(() => {
    (teacher, (_, ann)) = (teacher_with_chart(), invited("Ann"))
    ((bo, _), (di, _)) = (invited("Bo", :senior), invited("Di", :senior))
    for fault in [short.stance, short.shoulders] { bo.send(noting(ann, fault)) }
    teacher.send(resolving(teacher, ann, short.stance))
    wait(24h)
    di.send(noting(ann, short.stance, on: 1))
    expect correction_of(teacher, ann) == short.shoulders
    di.send(noting(ann, short.stance, on: 2))
    expect correction_of(teacher, ann) == short.stance
  })
}

type Upset = restart | power_cut | clock_set_back | both

// Returns how many days the clock moves.
fn cause(upset: Upset) -> Int {
  days_on = if upset is :clock_set_back | :both { -2 } else { 2 }
  if upset is :power_cut | :both { power_loss() }
  if upset is :restart { kill() }
  move_clock(days_on * 24h)
  if upset is not :clock_set_back { start([]) }
  days_on
}

// The steps are two days apart, so only the order of the ids says which notes are settled.
test "notes and resolutions keep their order through a restart, or a clock that's set back" {
  upset = each(Upset.all)
  play(() => {
    (teacher, (_, ann), (bo, _)) = (teacher_with_chart(), invited("Ann"), invited("Bo", :senior))
    teacher.send(noting(ann, short.stance))
    var day = 1 + cause(upset)
    teacher.send(resolving(teacher, ann, short.stance))
    expect correction_of(teacher, ann) is none

    day += cause(upset)
    bo.send(noting(ann, short.stance, on: day))
    expect correction_of(teacher, ann) == short.stance

    _ = cause(upset)
    teacher.send(resolving(teacher, ann, short.stance))
    page = teacher.send(Server.students.page(ann))
    expect page.correction is none
    expect page.resolved.map(it => it.notes.map(note => copy note.observer).join(", "))
      == ["Bo", "Teacher"]
  })
}

test "a fault that was resolved while the clock was a year fast can still come back" {
  play(() => {
    (_, (_, ann)) = (teacher_with_chart(), invited("Ann"))
    signed_in("teacher").send(noting(ann, short.stance))
    move_clock(365 * 24h)
    misled = signed_in("teacher")
    misled.send(resolving(misled, ann, short.stance))
    move_clock(-364 * 24h)

    teacher = signed_in("teacher")
    page = teacher.send(Server.students.page(ann))
    expect page.correction is none and page.resolved[0].day == march(366)
    teacher.send(noting(ann, short.stance, on: 2))
    expect correction_of(teacher, ann) == short.stance
  })
}

test "a fault isn't resolved from a screen that's missing a note, or resolved twice" {
  play(() => {
    (teacher, (_, ann), (bo, _)) = (teacher_with_chart(), invited("Ann"), invited("Bo", :senior))
    teacher.send(noting(ann, short.stance))
    stale = resolving(teacher, ann, short.stance)
    bo.send(noting(ann, short.stance))
    expect teacher.send(stale) fails e and e.message.starts_with("The notes of this fault have")
    fresh = resolving(teacher, ann, short.stance)
    teacher.send(fresh)
    expect teacher.send(fresh) fails e and e.message == "That fault is no longer open."
  })
}

test "a fault is resolved once, even if the server crashes or its disk fails" {
  play(() => {
    (teacher, (_, ann)) = (teacher_with_chart(), invited("Ann"))
    teacher.send(noting(ann, short.stance))
    (call, same_key) =
      (resolving(teacher, ann, short.stance), teacher.with_header("idempotency-key", "k"))
    _ = simulate(() => same_key.post_call(call))
    same_key.send(call)
    expect teacher.send(Server.students.page(ann)).resolved.size == 1
  })
}

test "neither a student nor a senior member can read a record or change it" {
  play(() => {
    (teacher, (student, ann), (senior, _)) =
      (teacher_with_chart(), invited("Ann"), invited("Bo", :senior))
    teacher.send(noting(ann, short.stance))
    teacher.send(noting(ann, short.knees))
    teacher.send(resolving(teacher, ann, short.knees))
    page = teacher.send(Server.students.page(ann))
    for other in [student, senior] {
      expect other.send(Server.students.page(ann)) fails e and e.kind is :forbidden
      for call in [
        resolving(teacher, ann, short.stance),
        Server.students.undo_resolution(ann, page.resolved[0].id),
        Server.students.remove_note(ann, page.open[0].notes[0].id),
      ] {
        expect other.send(call) fails e and e.kind is :forbidden
      }
    }
  })
}

test "a fault can't be deleted while it's in anyone's record, even as resolved" {
  play(() => {
    (teacher, (_, ann)) = (teacher_with_chart(), invited("Ann"))
    deleting = Server.faults.delete(Seen.of(teacher.send(Server.faults.one(short.stance))))
    teacher.send(noting(ann, short.stance))
    expect teacher.send(deleting) fails e and e.message.contains("in a student's record")
    teacher.send(resolving(teacher, ann, short.stance))
    teacher.send(noting(ann, short.stance, is_seen: false))
    expect teacher.send(deleting) fails e and e.message.contains("in a student's record")
  })
}

test "a word is refused for someone who was withdrawn, or about a fault that isn't listed" {
  play(() => {
    Circle { teacher, ann_id, .. } = new_circle()
    teacher.send(Server.people.invite("Di", "di@example.com", :student))
    di_id = id_of(teacher, "di")
    teacher.send(Server.people.withdraw(di_id))
    for (student_id, fault_id, reason) in [
      (copy di_id, rushing, "That person isn't a student in the circle."),
      (ann_id, 99, "That fault is no longer on the list."),
      (di_id, 99, "That person isn't a student in the circle."),
    ] {
      advising = Server.students.advise(student_id, fault_id, Edit.of("", "Slow down."))
      expect teacher.send(advising) fails e and e.message == reason
    }
  })
}

// ## Through the page

test "the teacher sees the correction, why it was chosen, and who noted what" with test_tabs {
  play(() => {
    (teacher, (_, ann), (bo, _)) = (teacher_with_chart(), invited("Ann"), invited("Bo", :senior))
    for fault in [short.shoulders, short.knees, short.stance] { bo.send(noting(ann, fault)) }
    for fault in [short.shoulders, short.breath] { teacher.send(noting(ann, fault, on: 0)) }
    tick = Tick { student_id: ann, fault_id: short.shoulders, day: march(1) }
    _ = bo.send(Server.notes.set_remark(tick, Edit.of("", "In Cloud Hands")))

    tab = teacher.open_tab("/students/{ann}")
    expect tab.texts(css(".chosen h2, .why"))
      == ["Narrow stance", "It explains: Tense shoulders and Locked knees."]
    expect tab.texts(css(".open-faults :is(h3, .badge, .because, .notes p)")) == [
      "Narrow stance",
      "Correction",
      "Explains 2 others",
      "Mar 1 · Bo",
      "Locked knees",
      "Explains 1 other",
      "Explained by Narrow stance",
      "Mar 1 · Bo",
      "Tense shoulders",
      "Explained by Narrow stance and Locked knees",
      "Mar 1 · Bo In Cloud Hands",
      "Feb 28 · Teacher",
      "Held breath",
      "Feb 28 · Teacher",
    ]
  })
}

test "a fault's notes fold once there are four, and the newest is first" with test_tabs {
  play(() => {
    Circle { teacher, bo, ann_id, .. } = new_circle()
    for day in [1, 0] { bo.send(noting(ann_id, rushing, on: day)) }
    teacher.send(noting(ann_id, rushing))
    tab = teacher.open_tab("/students/{ann_id}")
    expect tab.texts(css(".why")) == ["It explains no others, and none has been open for longer."]
    expect tab.texts(css(".open-faults :is(summary, .notes p)"))
      == ["Mar 1 · Teacher", "Mar 1 · Bo", "Feb 28 · Bo"]

    teacher.send(noting(ann_id, rushing, on: 0))
    expect becomes_true(5s, () => tab.is_visible("4 notes"))
    expect not tab.is_visible("Mar 1 · Bo")
    tab.click("4 notes")
    expect tab.is_visible("Mar 1 · Bo")
    expect tab.texts(css(".notes p"))
      == ["Mar 1 · Teacher", "Mar 1 · Bo", "Feb 28 · Teacher", "Feb 28 · Bo"]
  })
}

test "a student's map has their open faults, and faintly those that link them" with test_tabs {
  play(() => {
    (teacher, (_, ann)) = (teacher_with_chart(), invited("Ann"))
    for fault in [short.shoulders, short.rushing, short.stance] { teacher.send(noting(ann, fault)) }
    tab = teacher.open_tab("/students/{ann}")
    expect tab.texts(css(".fault-map a")).sorted()
      == ["Locked knees", "Narrow stance", "Rushing", "Tense shoulders"]
    expect tab.texts(css(".is-chosen")) == ["Narrow stance"]
    expect tab.texts(css(".is-faint")) == ["Locked knees"]
    expect arrows(tab) == ["Narrow stance → Locked knees", "Locked knees → Tense shoulders"]
  })
}

test "the teacher resolves a fault, undoes that, and removes its note as a mistake" with test_tabs {
  play(() => {
    (teacher, (_, ann)) = (teacher_with_chart(), invited("Ann"))
    teacher.send(noting(ann, short.rushing))
    tab = teacher.open_tab("/students/{ann}")
    tab.click("Resolve Rushing")
    expect tab.is_visible("No fault is open, so there's no correction.")
    expect tab.texts(css(".resolved :is(b, small, summary)"))
      == ["Rushing", "Mar 1, 2027", "1 note"]

    tab.click("Undo resolving Rushing")
    expect tab.texts(css(".chosen h2")) == ["Rushing"] and tab.count(css(".resolved li")) == 0
    tab.click("Remove the note by Teacher on Mar 1")
    tab.click("Remove it")
    expect tab.count(css(".chosen, .open-faults li, .resolved li")) == 0
  })
}

test "a fault that's resolved twice keeps each time's notes apart" with test_tabs {
  play(() => {
    (teacher, (_, ann), (bo, _)) = (teacher_with_chart(), invited("Ann"), invited("Bo", :senior))
    teacher.send(noting(ann, short.rushing))
    teacher.send(resolving(teacher, ann, short.rushing))
    wait(48h)
    for observer in [copy teacher, bo] { observer.send(noting(ann, short.rushing, on: 3)) }
    teacher.send(resolving(teacher, ann, short.rushing))
    expect teacher.open_tab("/students/{ann}").texts(css(".resolved :is(small, summary)"))
      == ["Mar 3, 2027", "2 notes", "Mar 1, 2027", "1 note"]
  })
}

test "a note that overtakes Resolve stops it once" with test_tabs {
  play(() => {
    (teacher, (_, ann), (bo, _)) = (teacher_with_chart(), invited("Ann"), invited("Bo", :senior))
    teacher.send(noting(ann, short.rushing))
    tab = teacher.open_tab("/students/{ann}")
    tab.set_network(:late_request(2s))
    tab.click("Resolve Rushing")
    bo.send(noting(ann, short.rushing))
    expect becomes_true(10s, () => tab.count(css(".notes li")) == 2)
    tab.set_network(:ok)
    wait(5s)
    expect tab.has_text(css("body"), "The notes of this fault have changed.")
    tab.click("Resolve Rushing")
    expect tab.is_visible("Rushing is resolved.")
  })
}

// `stet build` doesn't list this refusal when the catalog lacks it, so only this would notice.
test "a teacher who reads Chinese is told in Chinese that the notes have changed" with test_tabs {
  play(() => {
    (teacher, (_, ann), (bo, _)) = (teacher_with_chart(), invited("Ann"), invited("Bo", :senior))
    teacher.send(noting(ann, short.rushing))
    tab = teacher.open_tab("/students/{ann}?lang=zh-TW")
    tab.set_network(:late_request(2s))
    tab.click(css(".open-faults button.primary"))
    bo.send(noting(ann, short.rushing))
    expect becomes_true(
      10s,
      () => tab.has_text(css("body"), "這個毛病的紀錄有變動。請看過之後再試一次。"),
    )
  })
}

test "the teacher sees who watched on which days, and removes a mark however old" with test_tabs {
  play(() => {
    (teacher, (_, ann), (_, cy)) = (teacher_with_chart(), invited("Ann"), invited("Cy"))
    (bo, _) = invited("Bo", :senior)
    teacher.send(marking(ann, on: 0))
    for day in 1..=10 {
      bo.send(marking(ann, on: day))
      move_clock(24h)
    }

    tab = teacher.open_tab("/students/{cy}")
    expect tab.texts(css(".marks p")) == ["Nobody has watched their whole form yet."]
    tab.visit("/students/{ann}")
    by_bo = List.filled_by(10, i => "Mar {10 - i}, 2027 · Bo")
    expect tab.texts(css(".marks p")) == by_bo
    tab.click("Show earlier marks")
    expect tab.texts(css(".marks p")) == by_bo + ["Feb 28, 2027 · Teacher"]
    tab.click("Remove the mark by Bo on Mar 1, 2027")
    tab.click("Remove it")
    expect tab.texts(css(".marks p")) == by_bo[..9] + ["Feb 28, 2027 · Teacher"]
  })
}
