// What looks gone, and resolving it together. Each scene has the common faults.
import calls { ExportCall }
import tasks
import test_tabs { BrowserTab, css }
import server/scenarios { TestClient, becomes_true, kill, move_clock, start, wait }
import ./account { signed_in }
import ./circle
import ./common_faults { elbows, leaning, looking_down, rushing, shoulders, stance }
import ./main { play }
import ./morning { seen_by }
import ./notes { march, marked, marking, noting }
import ./people { id_of, invited }
import ./small_circle { Circle, new_circle }
import ./students { resolving }

with scenarios, test_tabs

const all_three: List<Int> = [stance, shoulders, elbows]

// Bo has watched Ann, and seen four faults.
fn on_march_1() -> Circle {
  circle = new_circle()
  circle.bo.send(marking(circle.ann_id))
  for fault in [rushing, elbows, shoulders, stance] { circle.bo.send(noting(circle.ann_id, fault)) }
  circle
}

// Two clear practices are needed. Ann is watched on two more days, and is still rushing. This
// returns Di, a second senior member, who is there on both.
fn go_to_march_3(circle: Circle) -> TestClient {
  (di, _) = invited("Di", :senior)
  _ = circle.teacher.send(Server.ready.set_needed(Edit.of(5, 2)))
  move_clock(24h)
  circle.bo.send(marking(circle.ann_id, on: 2))
  di.send(marking(circle.ann_id, on: 2))
  move_clock(24h)
  circle.bo.send(marking(circle.ann_id, on: 3))
  di.send(noting(circle.ann_id, rushing, on: 3))
  di
}

fn on_march_3() -> Circle { on_march_3_with_di().0 }

fn on_march_3_with_di() -> (Circle, TestClient) {
  circle = on_march_1()
  di = go_to_march_3(circle)
  (circle, di)
}

// The clear practices of each of a student's open faults, as the teacher listed them.
fn Circle.clear_practices(self, student_id: Str) -> List<Int> {
  open = @page(student_id).open
  open.sorted_by(it => it.id).map(it => it.absence.clear_practices)
}

// Ann's faults that look gone.
fn Circle.gone(self) -> List<Int> {
  open = @page(@ann_id).open
  open.filter(it => it.absence.looks_gone).map(it => it.id).sorted()
}

// Ann's resolved faults, as she sees them.
fn Circle.resolved(self) -> List<Text> {
  @ann.send(Server.morning.mine()).resolved.map(it => "{it.name}, {it.day}").sorted()
}

// A call to resolve these open faults, with the notes that they have now.
pub fn resolving_together(teacher: TestClient, student_id: Str, ids: [FaultId]) -> ExportCall<()> {
  open = teacher.send(Server.students.page(student_id)).open
  selected =
    ids.map(id => copy (open.first_where(it => it.id == id) else panic("not open")).evidence)
  Server.ready.resolve(student_id, selected)
}

fn Circle.pressing(self, ids: [FaultId]) -> ExportCall<()> {
  resolving_together(@teacher, @ann_id, ids)
}

// ## Looking gone

test "a fault looks gone after five watched days, and never if nobody watches" {
  play(() => {
    circle = on_march_1()
    circle.bo.send(noting(circle.cy_id, leaning))
    for day in 2..=6 {
      expect circle.clear_practices(circle.ann_id) == List.filled(4, day - 2)
      expect circle.teacher.send(Server.ready.list()).students.is_empty()
      expect circle.gone().is_empty()
      move_clock(24h)
      circle.bo.send(marking(circle.ann_id, on: day))
    }

    expect circle.gone() == [stance, shoulders, elbows, rushing]
    expect seen_by(circle.ann) == "Narrow stance" and circle.clear_practices(circle.cy_id) == [0]
    _ = circle.teacher.send(Server.ready.set_needed(Edit.of(5, 6)))
    kill()
    start([])
    expect circle.teacher.send(Server.ready.list()).students.is_empty()
    expect circle.gone().is_empty() and seen_by(circle.ann) == "Narrow stance"
  })
}

test "the server takes only a whole number from 1 to 30" {
  (number, status) = each(("0", 400), ("1", 200), ("2.5", 400), ("30", 200), ("31", 400))
  play(() => {
    body = "\{\"change\":\{\"was\":5,\"now\":{number}}}"
    expect signed_in("teacher").post("/_calls/ready/set_needed", body).status() == status
  })
}

test "a student's page says when each fault was last seen, and follows a cleared mark" {
  play(() => {
    circle = on_march_3()
    tab = circle.teacher.open_tab("/students/{circle.ann_id}")
    expect tab.texts(css(".open-faults :is(h3, .success, .absence)")) == [
      "Narrow stance",
      "Looks gone",
      "Last seen Mar 1, 2027 · 2 clear practices",
      "Tense shoulders",
      "Looks gone",
      "Last seen Mar 1, 2027 · 2 clear practices",
      "Raised elbows",
      "Looks gone",
      "Last seen Mar 1, 2027 · 2 clear practices",
      "Rushing",
      "Last seen Mar 3, 2027 · 0 clear practices",
    ]

    circle.bo.send(marking(circle.ann_id, on: 3, is_watched: false))
    expect becomes_true(3s, () => not tab.is_visible("Looks gone"))
    expect tab.count(css(".absence", text: "Last seen Mar 1, 2027 · 1 clear practice")) == 3
  })
}

test "days that nobody watched aren't clear, and a day stays clear until its last mark goes" {
  play(() => {
    circle = on_march_3()
    Circle { teacher, bo, ann_id, .. } = circle
    move_clock(7 * 24h)
    for call in [
      marking(ann_id, on: 8),
      marking(ann_id, on: 11),
      marking(ann_id, on: 3, is_watched: false),
    ] {
      expect bo.send(call) fails e
        and e.message == "You can only note today's practice or yesterday's."
    }

    expect circle.clear_practices(ann_id) == [2, 2, 2, 0]
    teacher.send(Server.students.remove_mark(ann_id, march(2), circle.bo_id))
    expect circle.clear_practices(ann_id) == [2, 2, 2, 0]
    teacher.send(Server.students.remove_mark(ann_id, march(2), id_of(teacher, "di")))
    expect circle.clear_practices(ann_id) == [1, 1, 1, 0]
  })
}

test "a mark that a fast clock dated ahead isn't a clear practice until its day comes" {
  play(() => {
    circle = on_march_1()
    move_clock(72h)
    circle.bo.send(marking(circle.ann_id, on: 4))
    move_clock(-24h)
    expect circle.clear_practices(circle.ann_id) == [0, 0, 0, 0]
    rows = circle.teacher.send(Server.circle.overview()).students
    expect rows.filter_map(it => it.last_watched) == [march(1)]
    move_clock(24h)
    expect circle.clear_practices(circle.ann_id) == [1, 1, 1, 1]
  })
}

test "a note that a resolution has settled isn't when its fault was last seen" {
  play(() => {
    circle = on_march_1()
    move_clock(9 * 24h)
    circle.bo.send(noting(circle.ann_id, stance, on: 10))
    circle.teacher.send(resolving(circle.teacher, circle.ann_id, stance))
    move_clock(-8 * 24h)
    circle.bo.send(noting(circle.ann_id, stance, on: 2))
    open = circle.page(circle.ann_id).open
    expect open.first_where(it => it.id == stance)?.absence.last_seen == march(2)
  })
}

// ## Resolving together

test "each is an ordinary resolution of today, which can be undone by itself" {
  play(() => {
    (circle, di) = on_march_3_with_di()
    circle.teacher.send(circle.pressing(all_three))
    expect seen_by(circle.ann) == "Rushing"
    expect circle.resolved()
      == ["Narrow stance, 2027-03-03", "Raised elbows, 2027-03-03", "Tense shoulders, 2027-03-03"]
    di.send(noting(circle.ann_id, stance, on: 3))
    expect seen_by(circle.ann) == "Rushing"

    resolved = circle.page(circle.ann_id).resolved
    undone = resolved.first_where(it => it.fault_id == shoulders) else panic("not resolved")
    circle.teacher.send(Server.students.undo_resolution(circle.ann_id, undone.id))
    expect seen_by(circle.ann) == "Tense shoulders" and circle.gone() == [shoulders]
    expect circle.resolved() == ["Narrow stance, 2027-03-03", "Raised elbows, 2027-03-03"]
  })
}

test "a fault that doesn't look gone stops the rest, and can still be resolved by itself" {
  play(() => {
    circle = on_march_3()
    expect circle.teacher.send(circle.pressing([stance, rushing])) fails e
      and e.message == "Nothing was resolved, because Rushing no longer looks gone."
    expect circle.teacher.send(circle.pressing([])) fails e
      and e.message == "Select at least one fault."
    expect circle.resolved().is_empty()
    circle.teacher.send(resolving(circle.teacher, circle.ann_id, rushing))
    expect circle.resolved() == ["Rushing, 2027-03-03"]
  })
}

test "a fault that still looks gone is refused if its notes have changed" {
  play(() => {
    (circle, di) = on_march_3_with_di()
    _ = circle.teacher.send(Server.ready.set_needed(Edit.of(2, 1)))
    stale = circle.pressing(all_three)
    di.send(noting(circle.ann_id, elbows, on: 2))
    expect circle.teacher.send(stale) fails e
      and e.message == "Nothing was resolved, because the notes of Raised elbows have changed."
    expect circle.resolved().is_empty() and circle.gone() == all_three
  })
}

test "a fault that's named twice, or sent by several teachers at once, is resolved once" {
  play(() => {
    circle = on_march_3()
    teachers = [copy circle.teacher, invited("Lin", :teacher).0]
    call = circle.pressing([stance, shoulders, stance])
    replies = tasks.map_index(4, i => teachers[i % 2].post_call(call))
    expect replies.map(it => it.status()).sorted() == [200, 400, 400, 400]
    expect circle.resolved() == ["Narrow stance, 2027-03-03", "Tense shoulders, 2027-03-03"]
  })
}

test "all are resolved or none, even if the server crashes or its disk fails" {
  set_time_limit(2m)
  play(() => {
    circle = on_march_3()
    (call, same_key) =
      (circle.pressing(all_three), circle.teacher.with_header("idempotency-key", "k"))
    _ = simulate(() => same_key.post_call(call))
    expect circle.resolved().size is 0 | 3
    same_key.send(call)
    expect circle.resolved().size == 3
  })
}

test "only a teacher sees what looks gone, resolves it, sets the number or removes another's mark" {
  play(() => {
    (circle, di) = on_march_3_with_di()
    di_id = id_of(circle.teacher, "di")
    expect circle.cy.send(marking(circle.ann_id, on: 3)) fails e and e.kind is :forbidden
    expect circle.bo.send(marking(circle.bo_id, on: 3)) fails e and e.kind is :forbidden
    for other in [copy circle.cy, copy circle.bo] {
      statuses = [
        other.post_call(Server.ready.list()).status(),
        other.post_call(circle.pressing(all_three)).status(),
        other.post_call(Server.ready.set_needed(Edit.of(2, 1))).status(),
        other.post_call(Server.students.remove_mark(circle.ann_id, march(2), di_id)).status(),
      ]

      expect statuses == [403, 403, 403, 403]
    }

    expect marked(di, :yesterday) == ["Ann"] and marked(di).is_empty()
  })
}

// ## The screen

fn Circle.open_screen(self) -> BrowserTab { @teacher.open_tab("/students/ready") }

// Each student's name, and then their faults.
fn listed(tab: BrowserTab) -> List<Text> { tab.texts(css(".ready :is(h2, b)")) }

fn outcome(tab: BrowserTab) -> Text { tab.texts(css(".outcome")).join(" ") }

test "the teacher is shown what the correction would be as she selects, and then it is" {
  play(() => {
    circle = on_march_3()
    tab = circle.open_screen()
    expect listed(tab) == ["Ann", "Narrow stance", "Tense shoulders", "Raised elbows"]
    expect tab.texts(css(".ready small"))
      == List.filled(3, Text("Last seen Mar 1, 2027 · 2 clear practices"))
    expect outcome(tab) == "Their correction would then be Rushing."
    for name in ["Tense shoulders", "Narrow stance"] {
      tab.click("{name} in Ann")
      expect outcome(tab) == "Their correction would then be {name}."
      tab.click("{name} in Ann")
    }

    tab.click("Resolve 3 faults for Ann")
    expect tab.is_visible("Resolved for Ann: Narrow stance, Tense shoulders, and Raised elbows.")
    expect listed(tab).is_empty() and seen_by(circle.ann) == "Rushing"
  })
}

test "if the reply is lost and the page sends it again, each fault has one resolution" {
  play(() => {
    circle = on_march_3()
    tab = circle.open_screen()
    tab.set_network(:lost_reply(1), only: "/_calls/ready/resolve")
    tab.click("Resolve 3 faults for Ann")
    expect becomes_true(30s, () => tab.has_text(css("body"), "Resolved for Ann"))
    expect circle.resolved().size == 3 and not tab.has_text(css("body"), "Nothing was resolved")
  })
}

// Presses Resolve, and has something else reach the server first.
fn press_too_late(tab: BrowserTab, button: Str, overtake: fn()) {
  tab.set_network(:late_request(2s), only: "/_calls/ready/resolve")
  tab.click(button)
  overtake()
  wait(4s)
  tab.set_network(:ok)
}

test "a tick that overtakes the press stops it, and she resolves the two that are left" {
  play(() => {
    (circle, di) = on_march_3_with_di()
    tab = circle.open_screen()
    press_too_late(tab, "Resolve 3 faults for Ann", () => {
      di.send(noting(circle.ann_id, shoulders, on: 2))
    })

    expect tab.is_visible("Nothing was resolved, because Tense shoulders no longer looks gone.")
    expect circle.resolved().is_empty() and circle.clear_practices(circle.ann_id) == [2, 1, 2, 0]
    expect listed(tab) == ["Ann", "Narrow stance", "Raised elbows"]
    tab.click("Resolve 2 faults for Ann")
    expect seen_by(circle.ann) == "Tense shoulders"
  })
}

test "a cleared mark or another teacher's resolution stops the press, but not another fault's tick" {
  play(() => {
    ((circle, di), (lin, _)) = (on_march_3_with_di(), invited("Lin", :teacher))
    (call, sender, told, resolved_count, faults_left) = match each(0..3) {
      0 => (
        marking(circle.ann_id, on: 3, is_watched: false),
        copy circle.bo,
        "Narrow stance no longer looks gone.",
        0,
        0,
      )
      1 => (resolving(lin, circle.ann_id, elbows), lin, "Raised elbows is no longer open.", 1, 2)
      else => (noting(circle.ann_id, leaning, on: 3), di, "Resolved for Ann", 3, 0)
    }

    tab = circle.open_screen()
    press_too_late(tab, "Resolve 3 faults for Ann", () => sender.send(call))
    expect tab.has_text(css("body"), told) and circle.resolved().size == resolved_count
    expect tab.count(css(".ready b")) == faults_left
  })
}

test "a fault stays deselected through a refusal, an empty list, another screen and a resolution" {
  play(() => {
    (circle, di) = on_march_3_with_di()
    tab = circle.open_screen()
    tab.click("Raised elbows in Ann")
    press_too_late(tab, "Resolve 2 faults for Ann", () => {
      circle.bo.send(marking(circle.ann_id, on: 3, is_watched: false))
    })

    expect listed(tab).is_empty()
    circle.bo.send(marking(circle.ann_id, on: 3))
    wait(4s)
    tab.click("Ann")
    tab.back()

    // She isn't resolving the elbows, so a new note of them doesn't matter.
    _ = circle.teacher.send(Server.ready.set_needed(Edit.of(2, 1)))
    di.send(noting(circle.ann_id, elbows, on: 2))
    wait(4s)
    tab.click("Resolve 2 faults for Ann")
    expect circle.resolved() == ["Narrow stance, 2027-03-03", "Tense shoulders, 2027-03-03"]
    expect not tab.is_checked("Raised elbows in Ann")
      and tab.is_disabled("Nothing selected for Ann")
  })
}

test "those whose correction looks gone come first, and someone who has left isn't listed" {
  play(() => {
    circle = on_march_1()
    circle.bo.send(noting(circle.cy_id, looking_down))
    di = go_to_march_3(circle)
    for day in [2, 3] { circle.bo.send(marking(circle.cy_id, on: day)) }
    tab = circle.open_screen()
    expect tab.texts(css(".ready h2")) == ["Ann", "Cy"]
    expect outcome(tab)
      == "Their correction would then be Rushing. They would then have no correction."

    di.send(noting(circle.ann_id, stance, on: 3))
    wait(3s)
    expect listed(tab) == ["Cy", "Looking down", "Ann", "Tense shoulders", "Raised elbows"]
    overview = circle.teacher.open_tab("/students")
    expect overview.is_visible("2 students have a fault that looks gone.")
    expect overview.texts(css("tr:has(.badge) .name")) == ["Cy"]
    for id in [copy circle.cy_id, copy circle.bo_id] {
      circle.teacher.send(Server.people.set_disabled(id, true))
      wait(3s)
      expect listed(tab) == ["Ann", "Tense shoulders", "Raised elbows"]
      expect overview.is_visible("1 student has a fault that looks gone.")
    }
  })
}

test "the teacher sets the number, and an empty screen says how faults get there" {
  play(() => {
    tab = on_march_3().open_screen()
    for typed in ["0", "31"] {
      tab.type("Clear practices needed", typed)
      tab.click("Save")
      expect tab.is_visible("Enter a whole number from 1 to 30.") and listed(tab).size == 4
    }

    tab.type("Clear practices needed", "3")
    tab.click("Save")
    expect listed(tab).is_empty()
    expect tab.has_text(css(".empty"), "watched on 3 days since it was last seen")
  })
}

test "a teacher who reads Chinese is told in Chinese why nothing was resolved" {
  play(() => {
    circle = on_march_3()
    _ = circle.teacher.send(Server.ready.set_needed(Edit.of(2, 1)))
    (call, told) = match each(0..3) {
      0 => (resolving(circle.teacher, circle.ann_id, elbows), "已不在待改之列")
      1 => (noting(circle.ann_id, elbows, on: 3), "現在看來還沒改掉")
      else => (noting(circle.ann_id, elbows, on: 2), "的紀錄有變動")
    }

    tab = circle.teacher.open_tab("/students/ready?lang=zh-TW")
    expect outcome(tab) == "之後的功課會是「Rushing」。"
    press_too_late(tab, "Ann：將 3 個毛病標為已改正", () => circle.teacher.send(call))
    expect tab.is_visible("「Raised elbows」{told}，因此全部都未標為已改正。")
  })
}

// ## The overview

test "the overview flags a correction that looks gone, and says when each was last watched" {
  play(() => {
    circle = on_march_3()
    circle.bo.send(noting(circle.cy_id, leaning, on: 3))
    tab = circle.teacher.open_tab("/students")
    expect tab.texts(css("tbody .name")) == ["Ann", "Bo", "Cy", "Di"]
    expect tab.texts(css("tbody td:nth-child(2)"))
      == ["Narrow stance Looks gone", "—", "Leaning", "—"]
    expect tab.texts(css("tbody td:last-child")) == ["today", "never", "never", "never"]
    expect tab.is_visible("1 student has a fault that looks gone.")

    circle.bo.send(marking(circle.ann_id, on: 3, is_watched: false))
    wait(3s)
    expect tab.texts(css("tbody td:last-child")) == ["yesterday", "never", "never", "never"]
    expect tab.is_visible("No student has a fault that looks gone.")
      and not tab.is_visible("Looks gone")
    tab.click("Ready to resolve")
    expect tab.is_visible("No fault looks gone.")
  })
}
