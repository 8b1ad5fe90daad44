// These tests break each rule in `State.rules` on purpose. The mutations never do, so nothing else
// would notice if a rule were weakened or removed.

fn fault_named(name: Str) -> Fault { Fault { name, sign: "", cue: "" } }

fn sample_state() -> State {
  var sample = State {}
  sample.faults.insert(1, fault_named("Narrow stance"))
  sample
}

// Returns whether the rules let this user make this edit to the sample.
fn is_allowed(user_id: Str, role: Role, make_edit: fn(edit State)) -> Bool {
  before = sample_state()
  var after = copy before, tx = saved_state.fake_tx(user_id, Moment.epoch(), role.rank())
  make_edit(edit after)
  saved_state.run_rules(before, after, edit tx)
  tx.broken_rule is none
}

test "only the teacher sets someone else's name" {
  expect is_allowed("ann", :newcomer, db => db.names.put("ann", "Ann"))
  expect not is_allowed("bo", :senior, db => db.names.put("ann", "Ann"))
  expect is_allowed("lin", :teacher, db => db.names.put("ann", "Ann"))
}

test "only the teacher changes the faults" {
  role = each(Role.newcomer, Role.student, Role.senior, Role.teacher)
  id = each(1, 2)
  expect is_allowed("bo", role, db => db.faults.put(id, fault_named("Slump"))) == (role is :teacher)
  expect is_allowed("bo", role, db => db.faults.remove(1)) == (role is :teacher)
}
