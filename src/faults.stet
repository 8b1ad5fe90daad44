// The teacher's list of common faults.
import calls { Edit, Seen }
import server/backend { Staff, User }
import ../share/cause_proofs
import ../share/fault { Fault, FaultId, ListedFault }
import ./access
import ./names
import ./record
import ./state { State }

export query list(user: User, db: State) -> List<ListedFault> { access.faults(db, user) }

export query one(_: Staff, db: State, id: FaultId) -> ListedFault {
  ListedFault { id, fault: access.fault(db, id) }
}

// allow(mass-assignment): The teacher writes all of a fault.
export mutation add(_: Staff, edit db: State, fault: Fault) -> FaultId {
  db.last_fault_id += 1
  save(edit db, db.last_fault_id, fault)
  db.last_fault_id
}

// allow(mass-assignment): The teacher writes all of a fault.
export mutation update(_: Staff, edit db: State, id: FaultId, change: Edit<Fault>) -> Fault {
  fault = change.over(access.fault(db, id))
  save(edit db, id, fault)
  fault
}

fn save(edit db: State, id: FaultId, fault: Fault) {
  // A name that an older book already has is kept, so that the fault's other details can change.
  claim succeeds
    == ((old db).faults.row(id)?.name == fault.name
      or not (names.shows_nothing(fault.name) or names.fault_has_namesake(old db, id, fault.name)))

  if db.faults.get(id)?.name != fault.name { names.check_for_fault(db, id, fault.name) }
  db.faults.put(id, fault)
}

// allow(mass-assignment): What was seen is only compared.
export mutation delete(teacher: Staff, edit db: State, seen: Seen<ListedFault>) {
  // Nobody's correction changes.
  claim every person: Text {
    if db.names.has(person) and db.record_fits(person) {
      db.record_of(person).correction(db.links)
        == (old db).record_of(person).correction(old db.links)
    }
  }

  // The pins that go are just those of this fault.
  spec was_listed = (old db).faults.has(seen.value.id)
  claim every person: Text {
    db.pin_of(person)
      == if succeeds and was_listed and (old db).pin_of(person) == seen.value.id {
        none
      } else {
        (old db).pin_of(person)
      }
  }

  id = seen.value.id
  fault = db.faults.get(id) else return
  seen.check_unchanged(ListedFault { id, fault })
  if is_in_a_record(db, teacher, id) {
    fail calls.invalid("That fault is in a student's record, so it can't be deleted.")
  }

  if db.links.any(link => link.effect == id) and db.links.any(link => link.cause == id) {
    fail calls.invalid(
      "That fault has both a cause and an effect. Change its links before you delete it."
    )
  }

  end_pins(edit db, teacher, id)
  db.faults.remove(id)
  db.links = db.links.filter(link => link.cause != id and link.effect != id)
  proof cause_proofs.removing_an_end_keeps_chains(old db.links, id, db.links)
  prove every person: Text {
    if db.names.has(person) and (old db).record_fits(person) {
      db.record_of(person).correction(db.links) == db.record_of(person).correction(old db.links)
    }
  } by {
    if db.names.has(person) and db.record_fits(person) {
      record.same_chains_same_correction(db.record_of(person), old db.links, db.links)
    }
  }
}

fn end_pins(edit db: State, teacher: Staff, id: FaultId) {
  claim identical(db, State { ..old db, pins: db.pins })
  claim every person: Text {
    db.pin_of(person) == if (old db).pin_of(person) == id { none } else { (old db).pin_of(person) }
  }

  pinned = db.pins.all().keys().filter(person => access.record(db, teacher, person).pin == id)
  for done, student_id in pinned {
    invariant every person: Text {
      db.pin_of(person) == if pinned[..done].has(person) { none } else { (old db).pin_of(person) }
    }

    db.pins.remove(student_id)
  }
}

fn is_in_a_record(db: State, teacher: Staff, id: FaultId) -> Bool {
  claim every person: Text {
    if not result and db.names.has(person) {
      db.record_fits(person) and not db.record_of(person).is_open(id)
    }
  }

  db.names.all().keys().any(person => access.record(db, teacher, person).mentions(id))
}
