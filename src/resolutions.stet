// Resolving faults, whether that's one from a student's page or several from Ready to resolve.
import server/backend { Tx }
import server/private_rows { Private }
import ../share/fault { FaultId }
import ./days
import ./record { Resolution }
import ./state { RecordKey, State }

// Gives each fault a resolution of today, and ends the student's pin if it's of one of them. The
// caller passes that pin, since it has just read their record.
pub fn add(edit db: State, edit tx: Tx, student_id: Str, pin: FaultId?, fault_ids: [FaultId]) {
  proved require pin == db.pin_of(student_id)
  proved require every j in 0..fault_ids.size {
    every i in 0..j { fault_ids[i] != fault_ids[j] }
  }

  claim db.resolves_just(old db, student_id, fault_ids, days.today((old tx).now))
  claim db.ends_pin(old db, student_id, fault_ids)

  // A caller needs this to say that the table `differs_only_at` one key.
  claim db.resolutions.has_same_origin(old db.resolutions)

  day = days.today(tx.now)
  for done, fault_id in fault_ids {
    invariant db.resolves_just(old db, student_id, fault_ids[..done], day)
    invariant db.resolutions.has_same_origin(old db.resolutions)
    invariant identical(db.pins, old db.pins)

    spec so_far = db
    resolution = Resolution { id: tx.new_id(), fault_id, day }
    spec new_key = (student_id, resolution.id)
    db.resolutions.insert((student_id, resolution.id), Private(student_id, resolution))
    prove not (old db).resolutions.has(new_key)
    prove db.added_resolution(old db, new_key) == Resolution { id: new_key.1, fault_id, day }
    prove every key: RecordKey {
      if key != new_key {
        db.added_resolution(old db, key) == so_far.added_resolution(old db, key)
      }
    }
  }

  if pin is some(id) and fault_ids.has(id) { db.pins.remove(student_id) }
}
