// One student's record, as the teacher sees it and changes it.
import calls { Edit, Seen }
import time { Date }
import server/backend { Now, Staff, Tx }
import server/private_rows { Private }
import ../share/correction
import ../share/fault { FaultId, Guidance }
import ./absence { Absence }
import ./access
import ./account
import ./days
import ./record { Note, Record, Resolution }
import ./resolutions
import ./state { RecordKey, State }

pub data ShownNote { key id: Text, observer: Text, day: Date, remark: Text }

// What the teacher goes by when she resolves a fault, so that she can't miss a new note of it.
pub data Evidence { student_id: Text, fault_id: FaultId, note_ids: List<Text> }

// `explains` has the student's other open faults that this one leads to. The newest note is first.
pub data OpenFault {
  key id: FaultId,
  explains: List<FaultId>,
  notes: List<ShownNote>,
  evidence: Evidence,
  advice: Guidance,
  absence: Absence,
}

pub data ResolvedFault { key id: Text, fault_id: FaultId, day: Date, notes: List<ShownNote> }

pub data ShownMark { day: Date, observer_id: Text, observer: Text }

// It's waiting unless its fault is the correction. `otherwise` is what that would be with no pin.
pub data ShownPin { fault_id: FaultId, otherwise: FaultId? }

// The open faults that explain the most come first, and so do the latest resolutions and marks.
pub data StudentPage {
  name: Text,
  correction: FaultId?,
  pin: ShownPin?,
  open: List<OpenFault>,
  resolved: List<ResolvedFault>,
  marks: List<ShownMark>,
}

export query page(teacher: Staff, db: State, now: Now, id: Text) -> StudentPage {
  claim succeeds == db.names.has(id)
  claim if succeeds { result.correction == db.record_of(id).correction(db.links) }
  claim if succeeds {
    result.pin?.fault_id == db.pin_of(id)
      and if result.pin is some(pin) {
        pin.otherwise == db.record_of(id).unpinned_correction(db.links)
      }
  }

  claim if succeeds {
    every fault: FaultId {
      (any shown in result.open { shown.id == fault }) == db.record_of(id).is_open(fault)
    }
  }

  claim if succeeds {
    every shown in result.open {
      shown.absence.is_true_of(
        db.record_of(id),
        shown.id,
        access.watched_days(db, teacher, id, days.today(now)),
        db.needed_practices,
      )
    }
  }

  check_has_account(db, id)
  record = access.record(db, teacher, id)
  StudentPage {
    name: account.name_of(db, id),
    correction: record.correction(db.links),
    pin: record.pin.map(fault_id => ShownPin {
      fault_id,
      otherwise: record.unpinned_correction(db.links),
    }),
    open: open_faults(db, id, record, access.watched_days(db, teacher, id, days.today(now))),
    resolved: record.resolutions.reversed().map(resolution => ResolvedFault {
      id: resolution.id,
      fault_id: resolution.fault_id,
      day: resolution.day,
      notes: newest_first(db, record.notes_settled_by(resolution)),
    }),
    marks: access.marks(db, teacher, id).reversed().map(((_, day, observer_id)) => ShownMark {
      day,
      observer_id,
      observer: account.name_of(db, observer_id),
    }),
  }
}

// Someone who has left still has a name and a record, but a withdrawn invitee has neither.
fn check_has_account(db: State, id: Str) {
  if not db.names.has(id) {
    fail calls.not_found("That person isn't a student in the circle.")
  }
}

fn open_faults(
  db: State,
  student_id: Str,
  record: Record,
  watched_days: [Date],
) -> List<OpenFault> {
  claim every fault: FaultId {
    (any shown in result { shown.id == fault }) == record.is_open(fault)
  }

  claim every shown in result {
    shown.absence.is_true_of(record, shown.id, watched_days, db.needed_practices)
  }

  absences = absence.of_open_faults(record, watched_days, db.needed_practices)
  (open, notes) = (absences.map(it => it.id), record.open_notes())
  faults = absences.map(it => OpenFault {
    id: it.id,
    explains: correction.explained_by(db.links, open, it.id),
    notes: newest_first(db, notes.filter(note => note.fault_id == it.id)),
    evidence: evidence(student_id, it.id, notes),
    advice: record.advice_on(it.id),
    absence: it.absence,
  })

  faults.sorted_by(fault => -fault.explains.size)
}

pub fn evidence(student_id: Str, fault_id: FaultId, open_notes: [Note]) -> Evidence {
  note_ids = open_notes.filter(note => note.fault_id == fault_id).map(note => copy note.id)
  Evidence { student_id, fault_id, note_ids }
}

fn newest_first(db: State, notes: [Note]) -> List<ShownNote> {
  notes.sorted_by(note => note.day).reversed().map(note => ShownNote {
    id: note.id,
    observer: account.name_of(db, note.observer_id),
    day: note.day,
    remark: note.remark,
  })
}

pub spec fn open_note_ids(record: Record, fault_id: FaultId) -> [Text] {
  record.notes
    .filter(note => record.counts(note))
    .filter(note => note.fault_id == fault_id)
    .map(note => note.id)
}

export mutation resolve(teacher: Staff, edit db: State, edit tx: Tx, seen: Seen<Evidence>) {
  // It's accepted exactly if the fault is open, and the teacher saw just the notes that keep it so.
  spec open_ids = open_note_ids((old db).record_of(seen.value.student_id), seen.value.fault_id)
  claim succeeds == (open_ids.size > 0 and seen.value.note_ids == open_ids)
  claim if succeeds {
    any id: Text {
      db.resolutions.differs_only_at(old db.resolutions, (seen.value.student_id, id))
        and db.has_resolution(seen.value.student_id, Resolution {
          id,
          fault_id: seen.value.fault_id,
          day: days.today(tx.now),
        })
    }
  }

  claim if succeeds {
    db.ends_pin(old db, seen.value.student_id, [seen.value.fault_id])
  }

  Evidence { student_id, fault_id, .. } = seen.value
  record = access.record(db, teacher, student_id)
  current = evidence(student_id, fault_id, record.open_notes())
  if current.note_ids.is_empty() { fail calls.invalid("That fault is no longer open.") }
  seen.check_unchanged(
    current,
    message: "The notes of this fault have changed. Look them over, and try again.",
  )

  resolutions.add(edit db, edit tx, student_id, record.pin, [fault_id])
  prove any key: RecordKey { db.added_resolution(old db, key)?.fault_id == fault_id }
  prove every key: RecordKey {
    if db.added_resolution(old db, key) is not none {
      db.resolutions.differs_only_at(old db.resolutions, (student_id, key.1))
        and db.has_resolution(student_id, Resolution {
          id: key.1,
          fault_id,
          day: days.today(tx.now),
        })
    }
  }
}

// The notes that the resolution had settled count again. A pin that it ended doesn't come back.
export mutation undo_resolution(_: Staff, edit db: State, student_id: Text, id: Text) {
  claim not db.resolutions.has((student_id, id))
  claim db.resolutions.differs_only_at(old db.resolutions, (student_id, id))
  claim identical(db.pins, old db.pins)

  db.resolutions.remove((student_id, id))
}

// This is for a note that was a mistake. Unlike resolving, it leaves nothing for the student to
// see.
export mutation remove_note(_: Staff, edit db: State, student_id: Text, id: Text) {
  claim not db.notes.has((student_id, id))
  claim db.notes.differs_only_at(old db.notes, (student_id, id))
  claim identical(db.pins, old db.pins)

  db.notes.remove((student_id, id))
}

export mutation remove_mark(
  _: Staff,
  edit db: State,
  student_id: Text,
  day: Date,
  observer_id: Text,
) {
  claim not db.marks.has((student_id, day, observer_id))

  // Nothing changes but this one mark, so no tick, resolution or correction does.
  claim identical(db, State { ..old db, marks: db.marks })
  claim db.marks.differs_only_at(old db.marks, (student_id, day, observer_id))

  db.marks.remove((student_id, day, observer_id))
}

export mutation advise(
  teacher: Staff,
  edit db: State,
  student_id: Text,
  fault_id: FaultId,
  change: Edit<Guidance>,
) -> Guidance {
  claim if succeeds {
    db.advice.differs_only_at(old db.advice, student_id) and every id: FaultId {
      db.advice_of(student_id).get(id)
        == if id == fault_id { some(result) } else { (old db).advice_of(student_id).get(id) }
    }
  }

  check_has_account(db, student_id)
  access.check_listed(db, fault_id)
  var record = access.record(db, teacher, student_id)
  record.advice[fault_id] = change.over(record.advice_on(fault_id))
  db.advice.put(student_id, Private(student_id, record.advice))
  record.advice_on(fault_id)
}
