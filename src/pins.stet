// The teacher's own choice of a student's correction.
import calls
import server/backend { Staff }
import server/private_rows { Private }
import ../share/correction
import ../share/fault { FaultId }
import ./access
import ./state { State }

// This replaces any earlier pin.
export mutation pin(teacher: Staff, edit db: State, student_id: Text, fault_id: FaultId) {
  claim succeeds
    == ((old db).faults.has(fault_id)
      and (old db).record_of(student_id).can_be_chosen(old db.links, fault_id))
  claim if fails { identical(db, old db) }
  claim if succeeds {
    db.pin_of(student_id) == fault_id and db.record_of(student_id).correction(db.links) == fault_id
  }

  claim db.changes_only_pin(old db, student_id)

  name = access.fault(db, fault_id).name
  open = access.record(db, teacher, student_id).open_faults()
  if not open.has(fault_id) {
    fail calls.invalid(`{name} can't be pinned, because it isn't open in this student.`)
      .with_value("name", name)
  }

  if correction.open_cause(db.links, open, fault_id) is some(cause) {
    fail calls.invalid(`{name} can't be pinned while {cause}, which leads to it, is open.`)
      .with_value("name", name)
      .with_value("cause", access.fault(db, cause).name)
  }

  db.pins.put(student_id, Private(student_id, fault_id))
}

// It names the fault, so that a screen that's out of date can't end a pin that she hasn't seen.
export mutation unpin(teacher: Staff, edit db: State, student_id: Text, fault_id: FaultId) {
  claim db.ends_pin(old db, student_id, [fault_id]) and db.changes_only_pin(old db, student_id)

  if access.record(db, teacher, student_id).pin == fault_id { db.pins.remove(student_id) }
}
