// What a student's record is, in terms of the saved rows. None of this is built.
part of state

// All of this student's rows, in the order of their ids, and nobody else's.
pub spec fn State.record_of(self, student_id: Str) -> Record {
  Record {
    notes: rows_of(@notes.entries(), student_id),
    resolutions: rows_of(@resolutions.entries(), student_id),
    advice: @advice_of(student_id),
    pin: @pin_of(student_id),
  }
}

pub spec fn State.advice_of(self, student_id: Str) -> Advice {
  if @advice.row(student_id) is some(stored) and stored.owner == student_id {
    inside(stored)
  } else {
    Map()
  }
}

pub spec fn State.pin_of(self, student_id: Str) -> FaultId? {
  if @pins.row(student_id) is some(stored) and stored.owner == student_id {
    some(inside(stored))
  } else {
    none
  }
}

// Whether nothing has changed but this student's pin. Then no note, mark or resolution has, and
// nobody else's record or correction.
pub spec fn State.changes_only_pin(self, before: State, student_id: Str) -> Bool {
  identical(self, State { ..before, pins: @pins })
    and @pins.differs_only_at(before.pins, student_id)
}

// Whether this student's pin has gone if it was of one of these faults, and no other has changed.
pub spec fn State.ends_pin(self, before: State, student_id: Str, fault_ids: [FaultId]) -> Bool {
  if before.pin_of(student_id) is some(id) and fault_ids.has(id) {
    not @pins.has(student_id) and @pins.differs_only_at(before.pins, student_id)
  } else {
    identical(@pins, before.pins)
  }
}

pub spec fn State.has_note(self, student_id: Str, note: Note) -> Bool {
  @notes.row((student_id, note.id)) is some(stored)
    and stored.owner == student_id
    and inside(stored) == note
}

pub spec fn State.has_resolution(self, student_id: Str, resolution: Resolution) -> Bool {
  @resolutions.row((student_id, resolution.id)) is some(stored)
    and stored.owner == student_id
    and inside(stored) == resolution
}

// Whether all that has changed, apart from pins, is that each of these faults has gained one
// resolution of this day.
pub spec fn State.resolves_just(
  self,
  before: State,
  student_id: Str,
  fault_ids: [FaultId],
  day: Date,
) -> Bool {
  identical(self, State { ..before, resolutions: @resolutions, pins: @pins })
    and (every key: RecordKey {
      if @added_resolution(before, key) is some(added) {
        key == (student_id, added.id)
          and @has_resolution(student_id, added)
          and fault_ids.has(added.fault_id)
          and added.day == day
      } else {
        identical(@resolutions.row(key), before.resolutions.row(key))
      }
    })
    and (every fault_id in fault_ids {
      any key: RecordKey { @added_resolution(before, key)?.fault_id == fault_id }
    })
    and every key: RecordKey {
      every other_key: RecordKey {
        if @added_resolution(before, key) is some(one)
            and @added_resolution(before, other_key) is some(other)
            and one.fault_id == other.fault_id {
          key == other_key
        }
      }
    }
}

pub spec fn State.added_resolution(self, before: State, key: RecordKey) -> Resolution? {
  if @resolutions.row(key) is some(stored) and not before.resolutions.has(key) {
    some(inside(stored))
  } else {
    none
  }
}

// Whether each new resolution's id sorts after those of this student's notes.
pub spec fn State.adds_after_notes(self, before: State, student_id: Str) -> Bool {
  every key: RecordKey {
    if @added_resolution(before, key) is some(added) {
      every note in before.record_of(student_id).notes { note.id < added.id }
    }
  }
}

pub proof fn resolving_leaves_the_rest(
  before: State,
  after: State,
  student_id: Str,
  fault_ids: [FaultId],
  day: Date,
) {
  require before.record_fits(student_id), after.resolves_just(before, student_id, fault_ids, day)
  claim if after.record_fits(student_id) and after.adds_after_notes(before, student_id) {
    identical(
      after.record_of(student_id).open_faults(),
      before.record_of(student_id).open_faults().filter(fault => not fault_ids.has(fault)),
    )
  }

  if after.record_fits(student_id) and after.adds_after_notes(before, student_id) {
    (was, now) = (before.record_of(student_id), after.record_of(student_id))
    resolutions_are_rows(before, student_id)
    resolutions_are_rows(after, student_id)
    prove every resolution in was.resolutions { now.resolutions.has(resolution) }
    prove every resolution in now.resolutions {
      was.resolutions.has(resolution) or fault_ids.has(resolution.fault_id)
    }

    prove every fault_id in fault_ids {
      any resolution in now.resolutions {
        resolution.fault_id == fault_id and every note in was.notes { note.id < resolution.id }
      }
    }

    record.settling_keeps_order(was, now, fault_ids)
  }
}

proof fn resolutions_are_rows(db: State, student_id: Str) {
  require db.record_fits(student_id)
  claim every key: RecordKey {
    if key.0 == student_id
        and db.resolutions.row(key) is some(stored)
        and stored.owner == student_id {
      db.record_of(student_id).resolutions.has(inside(stored))
    }
  }

  claim every resolution in db.record_of(student_id).resolutions {
    any key: RecordKey {
      key.0 == student_id
        and db.resolutions.row(key) is some(stored)
        and stored.owner == student_id
        and inside(stored) == resolution
    }
  }
}

// Whether this observer has a note of this fault in this student on this day, under any key.
pub spec fn State.is_ticked(
  self,
  observer_id: Str,
  student_id: Str,
  day: Date,
  fault_id: FaultId,
) -> Bool {
  any key: RecordKey {
    @notes.row(key) is some(stored)
      and stored.owner == student_id
      and inside(stored).observer_id == observer_id
      and inside(stored).day == day
      and inside(stored).fault_id == fault_id
  }
}

pub spec fn State.is_repeated_tick(self, key: RecordKey, stored: Private<Note>) -> Bool {
  any other_key: RecordKey {
    other_key != key and @notes.row(other_key) is some(other) and is_same_tick(stored, other)
  }
}

// A proof's lists have no limit, so a claim can only call `record_of` once this is known.
pub spec fn State.record_fits(self, student_id: Str) -> Bool {
  rows_of(@notes.entries(), student_id).size <= Size.max_items()
    and rows_of(@resolutions.entries(), student_id).size <= Size.max_items()
}

spec fn rows_of<T: Copy>(rows: [(RecordKey, Private<T>)], student_id: Str) -> [T] {
  rows
    .filter(row => row.0.0 == student_id)
    .filter(row => row.1.owner == student_id)
    .map(row => inside(row.1))
}

spec fn are_in_order<T: Exact>(rows: [(RecordKey, T)]) -> Bool {
  every j in 0..rows.size {
    every i in 0..j { rows[i].0 < rows[j].0 }
  }
}

// A walk under one student's id gives what filtering the whole table would.
pub proof fn walk_is_filter<T: Exact>(
  walked: [(RecordKey, T)],
  all: [(RecordKey, T)],
  student_id: Str,
) {
  require are_in_order(walked), are_in_order(all)
  require every row in walked {
    row.0.0 == student_id and any other in all { identical(row, other) }
  }

  require every row in all {
    if row.0.0 == student_id {
      any other in walked { identical(row, other) }
    }
  }

  claim identical(walked, all.filter(row => row.0.0 == student_id))

  prove are_in_order(all.filter(row => row.0.0 == student_id))

  same_members_sorted(walked, all.filter(row => row.0.0 == student_id), (a, b) => a.0 < b.0)
}
