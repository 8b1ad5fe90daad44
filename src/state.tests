// These tests break each rule in `State.rules` on purpose. The mutations never do, so nothing else
// would notice if a rule were weakened or removed.

import ../share/causes { Link }

fn fault_named(name: Str) -> Fault { Fault { name, sign: "", cue: "" } }

// Bo has watched Ann and noted the first fault. The teacher has pinned it, and resolved the fourth.
fn sample_state() -> State {
  var sample = State {}
  sample.names.insert("di", "Di")
  sample.faults.insert(1, fault_named("Narrow stance"))
  sample.faults.insert(2, fault_named("Locked knees"))
  sample.faults.insert(3, fault_named("Rushing"))
  sample.faults.insert(4, fault_named("Held breath"))
  sample.links = [Link { cause: 1, effect: 2 }]
  put_note(edit sample, "ann", note_by("bo"))
  put_resolution(edit sample, "ann", "resolution")
  sample.marks.insert(mark_by("bo"), ())
  sample.pins.insert("ann", Private("ann", 1))
  sample
}

fn note_by(observer_id: Str, id: Str = "note") -> Note {
  Note { id, fault_id: 1, observer_id, day: days.today(Moment.epoch()) }
}

fn mark_by(observer_id: Str, about: Str = "ann", ahead: Duration = 0s) -> MarkKey {
  (about, days.today(Moment.epoch() + ahead), observer_id)
}

fn put_note(edit db: State, student_id: Str, note: Note) {
  db.notes.put((student_id, note.id), Private(student_id, note))
}

fn put_resolution(edit db: State, student_id: Str, id: Str, fault_id: FaultId = 4) {
  resolution = Resolution { id, fault_id, day: days.today(Moment.epoch()) }
  db.resolutions.put((student_id, id), Private(student_id, resolution))
}

// Returns whether the rules let this user make this edit to the sample.
fn is_allowed(user_id: Str, role: Role, make_edit: fn(edit State), later: Duration = 0s) -> Bool {
  before = sample_state()
  var after = copy before, tx = saved_state.fake_tx(user_id, Moment.epoch() + later, role.rank())
  make_edit(edit after)
  saved_state.run_rules(before, after, edit tx)
  tx.broken_rule is none
}

test "only the teacher adds or removes someone else's name" {
  expect is_allowed("ann", :newcomer, db => db.names.put("ann", "Ann"))
  expect not is_allowed("bo", :senior, db => db.names.put("ann", "Ann"))
  expect is_allowed("lin", :teacher, db => db.names.put("ann", "Ann"))
  expect not is_allowed("bo", :senior, db => db.names.remove("di"))
  expect is_allowed("lin", :teacher, db => db.names.remove("di"))
}

test "only the teacher changes or removes a name, even one's own" {
  (user_id, role) = (each("di", "lin"), each(Role.all))
  expect is_allowed(user_id, role, db => db.names.put("di", "Ed")) == (role is :teacher)
  expect is_allowed(user_id, role, db => db.names.remove("di")) == (role is :teacher)
}

// Adds an account, and returns its id.
fn add_member(edit tx: saved_state.Tx, email: Str, role: Role) -> Text {
  id = copy members.add_account(edit tx, email, members.no_password(), database).id
  members.set_role(edit tx, id, role.rank(), members.allowed_by_app(), database)
  id
}

test "nobody in the circle is given a name like another's" {
  (role, other_role, is_new) = (each(Role.all), each(Role.all), each(true, false))
  var before = State {}, tx = saved_state.fake_tx("lin", Moment.epoch(), Role.teacher.rank())
  id = add_member(edit tx, "cy@example.com", role)
  before.names.insert(add_member(edit tx, "ann@example.com", other_role), "Ann")
  if not is_new { before.names.insert(id, "Cy") }

  var after = copy before
  after.names.put(id, "a nn")
  saved_state.run_rules(before, after, edit tx)
  expect (tx.broken_rule is none) == (role is :newcomer or other_role is :newcomer)
}

test "no fault is given a name like another's, and nobody and no fault a blank one" {
  (id, name) = (each(3, 5), each("Slump", "locked  knees", "\u{3164}\u{2800}"))
  expect is_allowed("lin", :teacher, db => db.faults.put(id, fault_named(name)))
    == (name == "Slump")
  expect not is_allowed("lin", :teacher, db => db.names.put(each("di", "ed"), "\u{3164}"))
}

test "a fault that's already a namesake or blank can keep its name while its cue changes" {
  var before = sample_state(), tx = saved_state.fake_tx("lin", Moment.epoch(), Role.teacher.rank())
  fault = fault_named(each("Narrow  stance", "\u{3164}"))
  before.faults.insert(5, fault)
  var after = copy before
  after.faults.put(5, Fault { ..fault, cue: "Step wider." })
  saved_state.run_rules(before, after, edit tx)
  expect tx.broken_rule is none
}

test "only the teacher changes the faults" {
  role = each(Role.newcomer, Role.student, Role.senior, Role.teacher)
  id = each(1, 5)
  expect is_allowed("bo", role, db => db.faults.put(id, fault_named("Slump"))) == (role is :teacher)
  expect is_allowed("bo", role, db => db.faults.remove(3)) == (role is :teacher)
}

test "only the teacher changes the links" {
  role = each(Role.newcomer, Role.student, Role.senior, Role.teacher)
  expect is_allowed("bo", role, db => db.links = []) == (role is :teacher)
}

test "a link joins two faults that are on the list" {
  expect not is_allowed("lin", :teacher, db => db.faults.remove(2))
  expect not is_allowed("lin", :teacher, db => db.links = [Link { cause: 1, effect: 9 }])
}

test "only observers note faults, in their own name and about others" {
  note = note_by("cy", id: "new")
  expect is_allowed("cy", each(Role.senior, Role.teacher), db => put_note(edit db, "ann", note))
  expect not is_allowed("cy", :student, db => put_note(edit db, "ann", note))
  expect not is_allowed("cy", :senior, db => put_note(edit db, "cy", note))
  expect not is_allowed("lin", :teacher, db => put_note(edit db, "ann", note))
  expect not is_allowed("cy", :senior, db => db.notes.put(("cy", "new"), Private("ann", note)))
}

test "only its author changes a note, or the teacher removes it" {
  expect is_allowed("bo", :senior, db => db.notes.remove(("ann", "note")))
  expect is_allowed("lin", :teacher, db => db.notes.remove(("ann", "note")))
  expect not is_allowed(each("ann", "cy"), :senior, db => db.notes.remove(("ann", "note")))
  expect not is_allowed("lin", :teacher, db => put_note(edit db, "ann", note_by("lin")))
}

test "a note is made for today's practice or yesterday's, and isn't moved to another day" {
  (ahead, id) = (each(-48h, -24h, 24h), each("note", "new"))
  note = Note { ..note_by("bo", id: id), day: days.today(Moment.epoch() + ahead) }
  expect is_allowed("bo", each(Role.senior, Role.teacher), db => put_note(edit db, "ann", note))
    == (ahead == -24h)
}

test "an older note isn't changed or brought forward, and only the teacher removes it" {
  (later, role) = (each(24h, 48h), each(Role.senior, Role.teacher))
  note = each(
    Note { ..note_by("bo"), remark: "Left side" },
    Note { ..note_by("bo"), day: days.today(Moment.epoch() + later) },
  )
  expect is_allowed("bo", role, db => put_note(edit db, "ann", note), later: later)
    == (later == 24h)
  expect is_allowed("bo", role, db => db.notes.remove(("ann", "note")), later: later)
    == (later == 24h or role is :teacher)
}

test "a note or a resolution is of a listed fault" {
  expect not is_allowed("bo", :senior, db => {
    put_note(edit db, "ann", Note { ..note_by("bo"), fault_id: 9 })
  })

  expect not is_allowed("lin", :teacher, db => put_resolution(edit db, "ann", "new", fault_id: 9))
}

test "a row is filed under its student and its own id" {
  (student_id, id) = each(("ann", "x"), ("cy", "x"), ("ann", "y"))
  is_right = (student_id, id) == ("ann", "x")
  note = Private("ann", note_by("lin", id: "x"))
  expect is_allowed("lin", :teacher, db => db.notes.put((student_id, id), note)) == is_right

  resolution = Private("ann", Resolution { id: "x", fault_id: 4, day: days.today(Moment.epoch()) })
  expect is_allowed("lin", :teacher, db => db.resolutions.put((student_id, id), resolution))
    == is_right

  advice = Private("ann", Advice())
  expect is_allowed("lin", :teacher, db => db.advice.put(student_id, advice))
    == (student_id == "ann")
  expect is_allowed("lin", :teacher, db => db.pins.put(student_id, Private("ann", 2)))
    == (student_id == "ann")
}

test "one person's tick counts once" {
  again = note_by("bo", id: "new")
  expect not is_allowed("bo", :senior, db => put_note(edit db, "ann", again))
  expect is_allowed("bo", :senior, db => put_note(edit db, "cy", again))
  expect is_allowed("cy", :senior, db => put_note(edit db, "ann", note_by("cy", id: "new")))

  // A note that differs is allowed, until it's edited to match.
  other = each(Note { ..again, fault_id: 2 }, Note { ..again, day: days.yesterday(Moment.epoch()) })
  var before = sample_state(), tx = saved_state.fake_tx("bo", Moment.epoch(), Role.senior.rank())
  expect is_allowed("bo", :senior, db => put_note(edit db, "ann", other))
  put_note(edit before, "ann", other)
  var after = copy before
  put_note(edit after, "ann", again)
  saved_state.run_rules(before, after, edit tx)
  expect tx.broken_rule is not none
}

test "only the teacher resolves a fault, or undoes that" {
  role = each(Role.student, Role.senior, Role.teacher)
  expect is_allowed("ann", role, db => put_resolution(edit db, "ann", "new")) == (role is :teacher)
  expect is_allowed("ann", role, db => db.resolutions.remove(("ann", "resolution")))
    == (role is :teacher)
}

test "a fault that's in a record isn't deleted" {
  id = each(1, 2, 4)
  expect is_allowed("lin", :teacher, db => {
    db.links = []
    db.faults.remove(id)
  }) == (id == 2)
}

test "deleting a fault breaks no chain between others" {
  is_bridged = each(true, false)
  var before = sample_state(), tx = saved_state.fake_tx("lin", Moment.epoch(), Role.teacher.rank())
  before.links = [Link { cause: 1, effect: 2 }, Link { cause: 2, effect: 3 }]
  var after = copy before
  after.faults.remove(2)
  after.links = if is_bridged { [Link { cause: 1, effect: 3 }] } else { [] }
  saved_state.run_rules(before, after, edit tx)
  expect (tx.broken_rule is none) == is_bridged
}

test "only the teacher writes advice" {
  (role, row) =
    (each(Role.student, Role.senior, Role.teacher), Private("ann", Map<Int, fault.Guidance>()))
  expect is_allowed("ann", role, db => db.advice.put("ann", row)) == (role is :teacher)
}

test "only the teacher pins or unpins" {
  (role, student_id) = (each(Role.all), each("ann", "cy"))
  expect is_allowed("ann", role, db => db.pins.put(student_id, Private(student_id, 2)))
    == (role is :teacher)
  expect is_allowed("ann", role, db => db.pins.remove("ann")) == (role is :teacher)
}

test "resolving a fault ends its pin" {
  (student_id, fault_id, is_unpinned) = (each("ann", "cy"), each(1, 2), each(true, false))
  expect is_allowed("lin", :teacher, db => {
    put_resolution(edit db, student_id, "new", fault_id: fault_id)
    if is_unpinned { db.pins.remove("ann") }
  }) == (is_unpinned or (student_id, fault_id) != ("ann", 1))
}

test "a pin is of a listed fault" {
  expect not is_allowed("lin", :teacher, db => db.pins.put("ann", Private("ann", 9)))

  is_unpinned = each(true, false)
  var before = sample_state(), tx = saved_state.fake_tx("lin", Moment.epoch(), Role.teacher.rank())
  before.pins.put("cy", Private("cy", 3))
  var after = copy before
  after.faults.remove(3)
  if is_unpinned { after.pins.remove("cy") }
  saved_state.run_rules(before, after, edit tx)
  expect (tx.broken_rule is none) == is_unpinned
}

test "only observers mark, in their own name, about others, and for today or yesterday" {
  (role, observer_id, about) = (each(Role.all), each("cy", "di"), each("ann", "cy"))
  ahead = each(-48h, -24h, 0s, 24h)
  key = mark_by(observer_id, about: about, ahead: ahead)
  expect is_allowed("cy", role, db => db.marks.put(key, ()))
    == (role is :senior | :teacher
      and observer_id == "cy"
      and about == "ann"
      and -24h <= ahead <= 0s)
}

test "a mark is removed by its author on its day or the next, or by the teacher" {
  (user_id, role, later) = (each("bo", "cy"), each(Role.all), each(24h, 48h))
  expect is_allowed(user_id, role, db => db.marks.remove(mark_by("bo")), later: later)
    == (role is :teacher or (role is :senior and user_id == "bo" and later == 24h))
}

test "only the teacher sets the number of clear practices" {
  role = each(Role.all)
  expect is_allowed("bo", role, db => db.needed_practices = 2) == (role is :teacher)
}
