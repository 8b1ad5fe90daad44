import calls { ExportCall }
import tasks
import test_tabs { css }
import server/scenarios { TestClient, becomes_true, kill, start, wait }
import ./account { joined, signed_in }
import ./main { play }
import ./people { id_of, invited }
import ./short_list { short, teacher_with_chart }

with scenarios

// A scene starts on the first of March, at five in the afternoon in Taipei.
pub fn march(day: Int) -> Date {
  Date.of(2027, 3, 1)?.plus_days(day - 1) else panic("that isn't a date")
}

pub fn noting(
  student_id: Str,
  fault_id: FaultId,
  on: Int = 1,
  is_seen: Bool = true,
) -> ExportCall<()> {
  Server.notes.set_seen(Tick { student_id, fault_id, day: march(on) }, is_seen)
}

pub fn marking(student_id: Str, on: Int = 1, is_watched: Bool = true) -> ExportCall<()> {
  Server.notes.set_watched(MarkBox { student_id, day: march(on) }, is_watched)
}

// The names of those whom an observer has marked as watched.
pub fn marked(observer: TestClient, practice: Practice = :today) -> List<Text> {
  students = observer.send(Server.notes.sheet(practice)).students
  students.filter(it => it.is_watched).map(it => copy it.name).sorted()
}

// The faults that an observer has ticked for one student.
fn ticked(observer: TestClient, name: Str, practice: Practice = :today) -> List<FaultId> {
  students = observer.send(Server.notes.sheet(practice)).students
  (students.first_where(it => it.name == name) else panic("not listed")).notes.map(
    it => it.fault_id
  )
}

test "each observer's sheet has their own ticks, for that student and that day" {
  play(() => {
    teacher = teacher_with_chart()
    ((_, ann), (bo, bo_id)) = (invited("Ann"), invited("Bo", :senior))
    bo.send(noting(ann, short.stance))
    bo.send(noting(ann, short.rushing, on: 0))
    teacher.send(noting(ann, short.knees))
    teacher.send(noting(bo_id, short.rushing))
    expect ticked(bo, "Ann") == [short.stance] and ticked(bo, "Ann", :yesterday) == [short.rushing]
    expect ticked(teacher, "Ann") == [short.knees] and ticked(teacher, "Bo") == [short.rushing]

    bo.send(noting(ann, short.stance, is_seen: false))
    bo.send(noting(ann, short.knees, is_seen: false))
    expect ticked(bo, "Ann").is_empty() and ticked(teacher, "Ann") == [short.knees]
  })
}

test "a sheet leaves out its observer, the teacher, newcomers and those who have left" {
  play(() => {
    teacher = teacher_with_chart()
    (_, (bo, _), _) = (invited("Ann"), invited("Bo", :senior), invited("Cy", :senior))
    (_, (_, di)) = (joined("eve"), invited("Di"))
    teacher.send(Server.people.set_disabled(di, true))
    names = bo.send(Server.notes.sheet(:today)).students.map(it => copy it.name)
    expect names.sorted() == ["Ann", "Cy"]

    outsider = each(copy di, id_of(teacher, "eve"), id_of(teacher, "teacher"), "nobody")
    expect bo.send(noting(outsider, short.stance)) fails e
      and e.message == "That person isn't a student in the circle."
  })
}

test "a student can't note anything, and a senior member can't note themselves" {
  play(() => {
    _ = teacher_with_chart()
    ((ann, ann_id), (bo, bo_id)) = (invited("Ann"), invited("Bo", :senior))
    expect ann.send(Server.notes.sheet(:today)) fails e and e.kind is :forbidden
    expect ann.send(noting(bo_id, short.stance)) fails e and e.kind is :forbidden
    expect bo.send(noting(bo_id, short.stance)) fails e
      and e.message == "Someone else has to note your own faults."
    expect bo.send(noting(ann_id, 9)) fails e
      and e.message == "That fault is no longer on the list."
  })
}

test "a note can be changed until the end of the next day in Taipei, and not made ahead" {
  play(() => {
    (teacher, (_, ann)) = (teacher_with_chart(), invited("Ann"))
    too_late = "You can only note today's practice or yesterday's."
    expect teacher.send(noting(ann, short.stance, on: 2)) fails e and e.message == too_late
    wait(30h + 50m)
    teacher.send(noting(ann, short.stance))
    expect ticked(teacher, "Ann", :yesterday) == [short.stance]
    wait(20m)
    expect teacher.send(noting(ann, short.knees)) fails e and e.message == too_late
    expect teacher.send(noting(ann, short.stance, is_seen: false)) fails e and e.message == too_late
  })
}

test "a tick from several devices at once counts once, and lasts through a restart" {
  play(() => {
    (teacher, (_, ann)) = (teacher_with_chart(), invited("Ann"))
    replies = tasks.map_index(4, _ => teacher.post_call(noting(ann, short.stance)))
    expect replies.all(reply => reply.status() == 200)
    kill()
    start([])
    expect ticked(teacher, "Ann") == [short.stance]
  })
}

test "a remark needs a tick to go with" {
  play(() => {
    (teacher, (_, ann)) = (teacher_with_chart(), invited("Ann"))
    tick = Tick { student_id: ann, fault_id: short.stance, day: march(1) }
    expect teacher.send(Server.notes.set_remark(tick, Edit.of("", "Left side"))) fails e
      and e.message == "That note has been removed."
  })
}

// ## Marks

test "each observer's sheet has their own marks, which neither set nor clear a tick" {
  play(() => {
    teacher = teacher_with_chart()
    ((_, ann), (_, cy), (bo, _)) = (invited("Ann"), invited("Cy"), invited("Bo", :senior))
    bo.send(noting(ann, short.stance))
    expect marked(bo).is_empty()
    bo.send(marking(ann))
    bo.send(marking(cy, on: 0))
    teacher.send(marking(cy))
    expect marked(bo) == ["Ann"] and marked(bo, :yesterday) == ["Cy"] and marked(teacher) == ["Cy"]

    bo.send(noting(ann, short.stance, is_seen: false))
    expect marked(bo) == ["Ann"]
    bo.send(noting(ann, short.knees))
    for id in [ann, cy] { bo.send(marking(id, is_watched: false)) }
    expect marked(bo).is_empty()
      and ticked(bo, "Ann") == [short.knees]
      and marked(teacher) == ["Cy"]
  })
}

test "a mark is accepted or refused just as a tick is" {
  play(() => {
    teacher = teacher_with_chart()
    ((ann, ann_id), (bo, bo_id), (_, di)) = (invited("Ann"), invited("Bo", :senior), invited("Di"))
    eve = joined("eve")
    teacher.send(Server.people.set_disabled(di, true))
    teacher.send(Server.people.invite("Fay", "fay@example.com", :student))
    ids: List<Text> =
      [ann_id, bo_id, di, "nobody"] + ["eve", "fay", "teacher"].map(it => id_of(teacher, it))
    var accepted = 0
    for observer in [copy teacher, ann, bo, eve] {
      for id in ids {
        for (day, is_on) in [(-1, true), (-1, false), (0, true), (1, true), (1, false), (2, true)] {
          status = observer.post_call(marking(id, on: day, is_watched: is_on)).status()
          expect status
            == observer.post_call(noting(id, short.stance, on: day, is_seen: is_on)).status()
          if status == 200 { accepted += 1 }
        }
      }
    }

    // The teacher observes Ann, Bo and Fay, and Bo observes the other two.
    expect accepted == 5 * 3
  })
}

// ## Through the page

test "a senior member goes from student to student, and the tiles count their ticks"
    with test_tabs {
  play(() => {
    teacher = teacher_with_chart()
    (_, (_, ann), (bo, _), _) =
      (invited("Di"), invited("Ann"), invited("Bo", :senior), invited("Cy"))
    teacher.send(noting(ann, short.knees))
    tab = bo.open_tab("/")
    tab.click("Notes")
    tab.click(css(".roster b", text: "Ann"))
    expect tab.texts(css("hgroup > *")) == ["Ann", "Monday, March 1, 2027"]
    expect not tab.is_checked("Locked knees")
    tab.click("Narrow stance")
    tab.click("Rushing")
    tab.click("Next: Cy")
    expect not tab.is_checked("Rushing")
    tab.click("Next: Di")
    tab.click("Rushing")
    tab.click("Finish")
    expect tab.texts(css(".roster b")) == ["Ann", "Cy", "Di"]
    expect tab.texts(css(".roster small")) == ["2 faults noted", "Nothing noted", "1 fault noted"]
  })
}

test "a new book has nobody to take notes on, and then no faults to tick" with test_tabs {
  play(() => {
    tab = signed_in("teacher").open_tab("/notes")
    expect tab.is_visible("There's nobody to take notes on yet.")
    tab.visit("/notes/{invited("Ann").1}")
    expect tab.is_visible("The teacher hasn't listed any faults yet.")
    expect tab.texts(css(".next-bar a")) == ["Finish"]
  })
}

test "yesterday has its own sheet, where a tick can have a remark" with test_tabs {
  play(() => {
    (teacher, _) = (teacher_with_chart(), invited("Ann"))
    tab = teacher.open_tab("/notes")
    tab.click("Yesterday")
    tab.click(css(".roster b", text: "Ann"))
    expect tab.is_visible("Sunday, February 28, 2027")
    tab.click("Rushing")
    tab.click("Remark on Rushing")
    tab.type("Remark on Rushing", "In Cloud Hands")
    tab.click("Save")
    tab.reload()
    expect tab.texts(css(".is-seen b, .is-seen q")) == ["Rushing", "In Cloud Hands"]
    expect ticked(teacher, "Ann").is_empty()
      and ticked(teacher, "Ann", :yesterday) == [short.rushing]
  })
}

test "a tick on yesterday's sheet is for yesterday, even after a switch to Chinese" with test_tabs {
  play(() => {
    (teacher, (_, ann)) = (teacher_with_chart(), invited("Ann"))
    tab = teacher.open_tab("/notes/{ann}?practice=yesterday")
    tab.click("中文")
    tab.click("Rushing")
    expect ticked(teacher, "Ann").is_empty()
      and ticked(teacher, "Ann", :yesterday) == [short.rushing]
  })
}

test "a tick shows at once, and goes back if it can't be saved" with test_tabs {
  play(() => {
    (teacher, (_, ann)) = (teacher_with_chart(), invited("Ann"))
    tab = teacher.open_tab("/notes/{ann}")
    tab.set_network(:offline)
    tab.click("Rushing")
    expect tab.is_checked("Rushing")
    wait(1m)
    expect not tab.is_checked("Rushing")
      and tab.has_text(css("body"), "The server can't be reached")
  })
}

test "a checklist that's left open overnight moves on to the new day" with test_tabs {
  play(() => {
    (teacher, (_, ann)) = (teacher_with_chart(), invited("Ann"))
    teacher.send(noting(ann, short.rushing))
    wait(6h + 59m)
    tab = teacher.open_tab("/notes/{ann}")
    expect tab.is_checked("Rushing")
    expect becomes_true(2m, () => tab.is_visible("Tuesday, March 2, 2027"))
    expect not tab.is_checked("Rushing")
  })
}

const watched_box = "I watched their whole form"

test "the box for a mark is saved at once, for that student and day, and the list shows it"
    with test_tabs {
  play(() => {
    teacher = teacher_with_chart()
    (_, (_, cy), (bo, _)) = (invited("Ann"), invited("Cy"), invited("Bo", :senior))
    teacher.send(marking(cy))
    tab = bo.open_tab("/notes?practice=yesterday")
    tab.click(css(".roster b", text: "Ann"))
    tab.click(watched_box)
    expect marked(bo, :yesterday) == ["Ann"] and tab.count(css(".is-seen")) == 0
    tab.click("Next: Cy")
    expect not tab.is_checked(watched_box)
    tab.click("Finish")
    expect tab.texts(css(".roster :is(b, .badge)")) == ["Ann", "Watched", "Cy"]
    tab.click("Today")
    expect tab.texts(css(".roster :is(b, .badge)")) == ["Ann", "Cy"]

    tab.click("Yesterday")
    tab.click(css(".roster b", text: "Ann"))
    expect tab.is_checked(watched_box)
    tab.click(watched_box)
    expect marked(bo, :yesterday).is_empty()
  })
}

test "a mark shows at once, and goes back if it can't be saved" with test_tabs {
  play(() => {
    (teacher, (_, ann)) = (teacher_with_chart(), invited("Ann"))
    tab = teacher.open_tab("/notes/{ann}")
    tab.set_network(:offline)
    tab.click(watched_box)
    expect tab.is_checked(watched_box)
    wait(1m)
    expect not tab.is_checked(watched_box)
      and tab.has_text(css("body"), "The server can't be reached")
  })
}
