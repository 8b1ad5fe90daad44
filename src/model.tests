// Plays generated days of practice on the real server and on a plain model that's written from
// NOTES.md, and compares what everyone is sent after each step. The model has no ids: a resolution
// marks the notes that it settles.
import calls { Edit, ExportCall }
import server/scenarios { TestClient, kill, move_clock, start, wait }
import ../share/causes { Link, slowly_leads_to }
import ../share/correction
import ./circle
import ./faults { add_fault, deleting }
import ./account { signed_in }
import ./main { play }
import ./morning
import ./notes { march, marking, noting }
import ./people { id_of, invited }
import ./pins
import ./ready { resolving_together }
import ./students { resolving }
import ./links

// Bo is a senior member. There are few of everything, so that steps often meet.
type Student = ann | bo
type Observer = bo | teacher
type Fault = Int where 1 <= it <= 4
data TickBox { observer: Observer, student: Student, fault: Fault, is_yesterday: Bool }
data MarkBox { observer: Observer, student: Student, is_yesterday: Bool }
type Needed = Int where 1 <= it <= 2
type PinCount = Int where 0 <= it <= 4

type Step =
  | tick(TickBox)
  | untick(position: u8)
  | resolve(position: u8)
  | undo(position: u8)
  | link(cause: Fault, effect: Fault)
  | unlink(position: u8)
  | mark(MarkBox)
  | unmark(position: u8)
  | remove_mark(position: u8)
  | set_needed(Needed)
  | resolve_together(student: Student, is_selected: [Bool; 4])
  | pin(student: Student, fault: Fault)
  | unpin(student: Student, fault: Fault)
  | next_day
  | restart_with_clock_set_back

type Steps = List<Step> where it.size <= 30

// `settled_by` and `number` count resolutions in the order that they were made.
data ModelNote { observer: Observer, student: Student, fault: Int, day: Int, settled_by: List<Int> }
data ModelResolution { number: Int, student: Student, fault: Int, day: Int }
data ModelMark { observer: Observer, student: Student, day: Int }

data Model {
  today: Int = 1,
  links: List<Link> = [],
  notes: List<ModelNote> = [],
  resolutions: List<ModelResolution> = [],
  resolutions_made: Int = 0,
  marks: List<ModelMark> = [],
  needed: Int = 5,
  pins: List<(Student, Int)> = [],
}

fn Model.open_notes(self, student: Student) -> List<ModelNote> {
  @notes.filter(note => note.student == student and note.settled_by.is_empty())
}

fn Model.open_faults(self, student: Student) -> List<Int> {
  [1, 2, 3, 4].filter(fault => @open_notes(student).any(note => note.fault == fault))
}

// The open faults that have no open cause.
fn Model.roots(self, student: Student) -> List<Int> {
  open = @open_faults(student)
  open.filter(fault => not open.any(other => slowly_leads_to(@links, other, fault)))
}

fn Model.pin_in_force(self, student: Student) -> Int? {
  @roots(student).first_where(fault => @pins.has((student, fault)))
}

fn Model.correction(self, student: Student) -> Int? {
  if @pin_in_force(student) is some(fault) { fault } else { @unpinned_correction(student) }
}

fn Model.unpinned_correction(self, student: Student) -> Int? {
  open = @open_faults(student)
  @roots(student).min_by(
    fault => (
      -open.count(other => slowly_leads_to(@links, fault, other)),
      @open_notes(student).filter(note => note.fault == fault).map(note => note.day).min() else 0,
      fault,
    )
  )
}

fn Model.last_seen(self, student: Student, fault: Int) -> Int {
  @open_notes(student).filter(it => it.fault == fault).map(it => it.day).max()
    else panic("not open")
}

fn Model.clear_practices(self, student: Student, fault: Int) -> Int {
  var count = 0
  for day in @last_seen(student, fault) + 1..=@today {
    if @marks.any(it => it.student == student and it.day == day) { count += 1 }
  }

  count
}

fn Model.gone(self, student: Student) -> List<Int> {
  @open_faults(student).filter(fault => @clear_practices(student, fault) >= @needed)
}

data Circle { teacher: TestClient, students: List<(TestClient, Text)> }

fn Circle.id(self, student: Student) -> Text { @students[Int(student)].1 }

fn Circle.send_tick(self, note: ModelNote, is_seen: Bool) -> Bool {
  @send_as(note.observer, noting(@id(note.student), note.fault, on: note.day, is_seen: is_seen))
}

fn Circle.send_mark(self, mark: ModelMark, is_watched: Bool) -> Bool {
  @send_as(mark.observer, marking(@id(mark.student), on: mark.day, is_watched: is_watched))
}

fn Circle.send_as(self, observer: Observer, call: ExportCall<()>) -> Bool {
  reply = if observer is :teacher {
    @teacher.post_call(call)
  } else {
    @students[1].0.post_call(call)
  }

  expect reply.status() < 500
  reply.status() == 200
}

fn tick(circle: Circle, edit model: Model, box: TickBox) {
  TickBox { observer, student, fault, is_yesterday } = box
  day = if is_yesterday { model.today - 1 } else { model.today }
  late_for =
    model.resolutions.filter(it => it.student == student and it.fault == fault and day <= it.day)
  note = ModelNote { observer, student, fault, day, settled_by: late_for.map(it => it.number) }
  is_allowed = not (observer is :bo and student is :bo)
  expect circle.send_tick(note, is_seen: true) == is_allowed
  is_repeat = model.notes.any(it => ModelNote { ..it, settled_by: note.settled_by } == note)
  if is_allowed and not is_repeat { model.notes.push(note) }
}

fn untick(circle: Circle, edit model: Model, at: Int) {
  is_recent = model.notes[at].day >= model.today - 1
  expect circle.send_tick(model.notes[at], is_seen: false) == is_recent
  if is_recent { model.notes.remove(at) }
}

fn mark(circle: Circle, edit model: Model, box: MarkBox) {
  MarkBox { observer, student, is_yesterday } = box
  made = ModelMark {
    observer,
    student,
    day: if is_yesterday { model.today - 1 } else { model.today },
  }

  is_allowed = not (observer is :bo and student is :bo)
  expect circle.send_mark(made, is_watched: true) == is_allowed
  if is_allowed and not model.marks.has(made) { model.marks.push(made) }
}

fn unmark(circle: Circle, edit model: Model, at: Int) {
  is_recent = model.marks[at].day >= model.today - 1
  expect circle.send_mark(model.marks[at], is_watched: false) == is_recent
  if is_recent { model.marks.remove(at) }
}

fn remove_mark(circle: Circle, edit model: Model, at: Int) {
  ModelMark { observer, student, day } = model.marks.remove(at)
  observer_id = if observer is :bo { circle.id(:bo) } else { id_of(circle.teacher, "teacher") }
  circle.teacher.send(Server.students.remove_mark(circle.id(student), march(day), observer_id))
}

fn pin(circle: Circle, edit model: Model, student: Student, fault: Int) {
  is_allowed = model.roots(student).has(fault)
  expect circle.send_as(:teacher, Server.pins.pin(circle.id(student), fault)) == is_allowed
  if is_allowed {
    model.pins = model.pins.filter(it => it.0 != student) + [(student, fault)]
  }
}

fn Model.resolve(edit self, student: Student, fault: Int) {
  @pins.retain(it => it != (student, fault))
  @resolutions_made += 1
  number = @resolutions_made
  @resolutions.push(ModelResolution { number, student, fault, day: @today })
  for edit note in @notes {
    if note.student == student and note.fault == fault { note.settled_by.push(number) }
  }
}

fn resolve_together(circle: Circle, edit model: Model, student: Student, is_selected: [Bool]) {
  selected = model.open_faults(student).filter(fault => is_selected[fault - 1])
  screen = circle.teacher.send(Server.ready.list())
  is_allowed = not selected.is_empty() and selected.all(fault => model.gone(student).has(fault))
  call = resolving_together(circle.teacher, circle.id(student), selected)
  expect circle.send_as(:teacher, call) == is_allowed
  if not is_allowed { return }

  for fault in selected { model.resolve(student, fault) }
  row = screen.students.first_where(it => it.id == circle.id(student)) else panic("not listed")
  expect correction.choose_without(screen.chart.links, row.open, row.pin, selected)
    == model.correction(student)
}

fn undo(circle: Circle, edit model: Model, at: Int) {
  ModelResolution { number, student, .. } = model.resolutions.remove(at)
  newer = model.resolutions.count(it => it.student == student and it.number > number)
  id = circle.teacher.send(Server.students.page(circle.id(student))).resolved[newer].id
  circle.teacher.send(Server.students.undo_resolution(circle.id(student), id))
  for edit note in model.notes { note.settled_by.retain(it => it != number) }
}

fn delete(circle: Circle, edit model: Model, fault: Int) {
  corrections = Student.all.map(student => model.correction(student))
  is_kept = model.notes.any(it => it.fault == fault)
    or model.resolutions.any(it => it.fault == fault)
    or (model.links.any(it => it.effect == fault) and model.links.any(it => it.cause == fault))
  status = circle.teacher.post_call(deleting(circle.teacher, fault)).status()
  expect status == if is_kept { 400 } else { 200 }
  if not is_kept {
    model.links.retain(it => it.cause != fault and it.effect != fault)
    model.pins.retain(it => it.1 != fault)
  }

  expect Student.all.map(student => model.correction(student)) == corrections
}

fn take_step(circle: Circle, edit model: Model, step: Step) {
  match step {
    :tick(box) => tick(circle, edit model, box)
    :untick(position) => if model.notes.size > 0 {
      untick(circle, edit model, Int(position) % model.notes.size)
    }
    :resolve(position) => {
      open = model.notes.filter(note => note.settled_by.is_empty())
      if open.is_empty() { return }
      ModelNote { student, fault, .. } = open[Int(position) % open.size]
      circle.teacher.send(resolving(circle.teacher, circle.id(student), fault))
      model.resolve(student, fault)
    }
    :undo(position) => if model.resolutions.size > 0 {
      undo(circle, edit model, Int(position) % model.resolutions.size)
    }
    :link(cause, effect) => {
      closes_loop = cause == effect or slowly_leads_to(model.links, effect, cause)
      status = circle.teacher.post_call(Server.links.add(cause, effect)).status()
      expect status == if closes_loop { 400 } else { 200 }
      link = Link { cause, effect }
      if not closes_loop and not model.links.has(link) { model.links.push(link) }
    }
    :unlink(position) => if model.links.size > 0 {
      Link { cause, effect } = model.links.remove(Int(position) % model.links.size)
      circle.teacher.send(Server.links.remove(cause, effect))
    }
    :mark(box) => mark(circle, edit model, box)
    :unmark(position) => if model.marks.size > 0 {
      unmark(circle, edit model, Int(position) % model.marks.size)
    }
    :remove_mark(position) => if model.marks.size > 0 {
      remove_mark(circle, edit model, Int(position) % model.marks.size)
    }
    :set_needed(needed) => {
      _ = circle.teacher.send(Server.ready.set_needed(Edit.of(model.needed, needed)))
      model.needed = needed
    }
    :resolve_together(student, is_selected) =>
      resolve_together(circle, edit model, student, is_selected)
    :pin(student, fault) => pin(circle, edit model, student, fault)
    :unpin(student, fault) => {
      circle.teacher.send(Server.pins.unpin(circle.id(student), fault))
      model.pins.retain(it => it != (student, fault))
    }
    :next_day => {
      move_clock(24h)
      model.today += 1
    }
    // A scene starts at 17:00 in Taipei, so thirty of these stay within the day.
    :restart_with_clock_set_back => {
      kill()
      move_clock(-30m)
      start([])
    }
  }
}

fn expect_same(circle: Circle, model: Model, student: Student) {
  (client, id) = circle.students[Int(student)]
  chosen = model.correction(student)
  name = chosen.map(fault => "Fault {fault}")
  resolved = model.resolutions.filter(it => it.student == student).reversed()

  shown = client.send(Server.morning.mine())
  expect shown.correction?.name == name
  expect shown.resolved.map(it => "{it.name}, {it.day}")
    == resolved.map(it => "Fault {it.fault}, {march(it.day)}")
  expect not shown.resolved.any(it => it.day == shown.day and it.name == shown.correction?.name)

  page = circle.teacher.send(Server.students.page(id))
  unpinned = model.unpinned_correction(student)
  expect page.correction == chosen and page.open.first()?.id == unpinned
  expect page.pin.map(it => (it.fault_id, it.otherwise))
    == model.pins.first_where(it => it.0 == student).map(it => (it.1, unpinned))
  expect page.open.sum(it => it.notes.size) == model.open_notes(student).size
  (gone, marks) = (model.gone(student), model.marks.filter(it => it.student == student))
  expect page.marks.map(it => it.day) == marks.map(it => march(it.day)).sorted().reversed()
  for fault in page.open {
    expect fault.absence.last_seen == march(model.last_seen(student, fault.id))
    expect fault.absence.clear_practices == model.clear_practices(student, fault.id)
    expect fault.absence.looks_gone == gone.has(fault.id)
  }

  listed = circle.teacher.send(Server.ready.list()).students.first_where(it => it.id == id)
  expect listed.map(it => it.gone.map(fault => fault.id))
    == if gone.is_empty() { none } else { some(copy gone) }

  rows = circle.teacher.send(Server.circle.overview()).students
  row = rows.first_where(it => it.id == id) else panic("not listed")
  expect row.correction == name and row.open == model.open_faults(student).size
  expect row.correction_is_pinned == (model.pin_in_force(student) is not none)
  expect row.resolved == resolved.size and row.last_watched == marks.map(it => march(it.day)).max()
  expect row.is_ready == (gone.size > 0)
    and row.correction_looks_gone == gone.any(it => it == chosen)
}

test "the server agrees with a plain model of the book" (
  opening: [TickBox; 4],
  pin_count: PinCount,
  first_links: [(Fault, Fault); 4],
  first_marks: [MarkBox; 2],
  first_needed: Needed,
  steps: Steps,
  is_kept_open: [Bool; 4],
) with scenarios {
  set_time_limit(2m)
  play(() => {
    circle = Circle {
      teacher: signed_in("teacher"),
      students: [invited("Ann"), invited("Bo", :senior)],
    }

    for fault in 1..=4 { _ = add_fault(circle.teacher, "Fault {fault}") }
    var model = Model {}
    for box in opening { tick(circle, edit model, box) }

    // These come before the links, so that some of them start by waiting.
    for box in opening[..pin_count] { pin(circle, edit model, box.student, box.fault) }
    for (cause, effect) in first_links { take_step(circle, edit model, :link(cause, effect)) }
    for box in first_marks { mark(circle, edit model, box) }
    take_step(circle, edit model, :set_needed(first_needed))
    for step in steps {
      take_step(circle, edit model, step)
      for student in Student.all { expect_same(circle, model, student) }
    }

    // Random steps seldom leave several faults looking gone, so two clear days end each run.
    for _ in 0..2 {
      take_step(circle, edit model, :next_day)
      for student in Student.all {
        mark(circle, edit model, MarkBox { observer: :teacher, student, is_yesterday: false })
        expect_same(circle, model, student)
      }
    }

    for student in Student.all {
      resolve_together(circle, edit model, student, is_kept_open.map(it => not it))
      expect_same(circle, model, student)
    }

    // This comes last, so that the steps have all four faults.
    for fault in 1..=4 {
      delete(circle, edit model, fault)
      for student in Student.all { expect_same(circle, model, student) }
    }
  })
}
