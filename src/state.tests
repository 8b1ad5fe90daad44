// These tests break each rule in `State.rules` on purpose. The mutations never do, so nothing else
// would notice if a rule were weakened or removed.

import ../share/causes { Link }

fn fault_named(name: Str) -> Fault { Fault { name, sign: "", cue: "" } }

fn sample_state() -> State {
  var sample = State {}
  sample.faults.insert(1, fault_named("Narrow stance"))
  sample.faults.insert(2, fault_named("Locked knees"))
  sample.faults.insert(3, fault_named("Rushing"))
  sample.links = [Link { cause: 1, effect: 2 }]
  sample
}

// Returns whether the rules let this user make this edit to the sample.
fn is_allowed(user_id: Str, role: Role, make_edit: fn(edit State)) -> Bool {
  before = sample_state()
  var after = copy before, tx = saved_state.fake_tx(user_id, Moment.epoch(), role.rank())
  make_edit(edit after)
  saved_state.run_rules(before, after, edit tx)
  tx.broken_rule is none
}

test "only the teacher sets someone else's name" {
  expect is_allowed("ann", :newcomer, db => db.names.put("ann", "Ann"))
  expect not is_allowed("bo", :senior, db => db.names.put("ann", "Ann"))
  expect is_allowed("lin", :teacher, db => db.names.put("ann", "Ann"))
}

test "only the teacher changes the faults" {
  role = each(Role.newcomer, Role.student, Role.senior, Role.teacher)
  id = each(1, 4)
  expect is_allowed("bo", role, db => db.faults.put(id, fault_named("Slump"))) == (role is :teacher)
  expect is_allowed("bo", role, db => db.faults.remove(3)) == (role is :teacher)
}

test "only the teacher changes the links" {
  role = each(Role.newcomer, Role.student, Role.senior, Role.teacher)
  expect is_allowed("bo", role, db => db.links = []) == (role is :teacher)
}

test "a link joins two faults that are on the list" {
  expect not is_allowed("lin", :teacher, db => db.faults.remove(each(1, 2)))
  expect not is_allowed("lin", :teacher, db => db.links = [Link { cause: 1, effect: 9 }])
}
