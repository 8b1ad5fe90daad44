// What a senior member or the teacher saw at practice. Nothing here depends on anyone else's notes
// or marks, or on what has been resolved, so no answer or refusal can give those away.
import calls { Edit }
import time { Date }
import server/backend { Now, Tx, User }
import server/private_rows { Private }
import server/saved_state
import ../share/fault { FaultId }
import ./access
import ./account
import ./days
import ./record { Note }
import ./roles { Role }
import ./state { database, State }

pub type Remark = record.Remark
pub type Practice = today | yesterday

// One box on an observer's sheet.
pub data Tick { student_id: Text, fault_id: FaultId, day: Date }

// The box that says that the observer watched a student's whole form.
pub data MarkBox { student_id: Text, day: Date }

pub data OwnNote { fault_id: FaultId, remark: Remark }
pub data SheetRow { key id: Text, name: Text, notes: List<OwnNote>, is_watched: Bool }

// Everyone whom the user may observe, with what the user has noted about them on one day.
pub data Sheet { day: Date, students: List<SheetRow> }

export query sheet(user: User, now: Now, practice: Practice) -> Sheet {
  claim succeeds == (user.role >= Role.senior.rank())
  claim if succeeds { days.is_recent(result.day, now) }
  claim if succeeds {
    any saved_state.Database<State>.state(_) returned db {
      every row in result.students { shows_own_notes(db, user, result.day, row) }
    }
  }

  db = database.state()
  day = if practice is :today { days.today(now) } else { days.yesterday(now) }
  students = access.observable(database.members(), user)
  Sheet { day, students: students.map(id => sheet_row(db, user, id, day)) }
}

// Whether a row has its student's name, all that this user noted or marked about them that day, and
// nothing that anyone else did.
spec fn shows_own_notes(db: State, user: User, day: Date, row: SheetRow) -> Bool {
  row.name == (db.names.row(row.id) else "")
    and row.is_watched == db.marks.has((row.id, day, user.id))
    and (every shown in row.notes {
      any note: Note {
        db.has_note(row.id, note)
          and note.observer_id == user.id
          and note.day == day
          and shown == OwnNote { fault_id: note.fault_id, remark: note.remark }
      }
    })
    and every fault_id: FaultId {
      if db.is_ticked(user.id, row.id, day, fault_id) {
        any shown in row.notes { shown.fault_id == fault_id }
      }
    }
}

fn sheet_row(db: State, user: User, id: Str, day: Date) -> SheetRow {
  claim shows_own_notes(db, user, day, result)

  SheetRow {
    id,
    name: account.name_of(db, id),
    notes: access.own_notes(db, user, id, day)
      .map(note => OwnNote { fault_id: note.fault_id, remark: note.remark }),
    is_watched: access.has_marked(db, user, id, day),
  }
}

export mutation set_seen(user: User, edit db: State, edit tx: Tx, tick: Tick, is_seen: Bool) {
  claim succeeds == may_change(old db, old tx, user, tick)
  claim if succeeds and is_seen {
    db.is_ticked(user.id, tick.student_id, tick.day, tick.fault_id)
  }

  // The only note that can be lost is the one whose box is unticked.
  claim every student_id: Text {
    every note: Note {
      if (old db).has_note(student_id, note) and not db.has_note(student_id, note) {
        not is_seen
          and note.observer_id == user.id
          and tick == Tick { student_id, fault_id: note.fault_id, day: note.day }
      }
    }
  }

  saved = find_note(db, tx, user, tick)
  if saved is some(note) and not is_seen { db.notes.remove((tick.student_id, note.id)) }
  if saved is none and is_seen {
    note = Note { id: tx.new_id(), fault_id: tick.fault_id, observer_id: user.id, day: tick.day }
    spec key = (tick.student_id, note.id)
    db.notes.insert((tick.student_id, note.id), Private(tick.student_id, note))
    prove db.notes.row(key) is some(stored) and not db.is_repeated_tick(key, stored)
  }
}

export mutation set_remark(
  user: User,
  edit db: State,
  edit tx: Tx,
  tick: Tick,
  change: Edit<Remark>,
) -> Remark {
  claim if succeeds { may_change(old db, old tx, user, tick) }

  var note = find_note(db, tx, user, tick) else fail calls.not_found("That note has been removed.")
  note.remark = change.over(note.remark)
  db.notes.put((tick.student_id, note.id), Private(tick.student_id, note))
  prove db.has_note(tick.student_id, note) and days.is_recent(note.day, tx.now)  // for the rules
  note.remark
}

// The rules would all hold if every tick were refused, so this says exactly when one is accepted.
spec fn may_change(db: State, tx: Tx, user: User, tick: Tick) -> Bool {
  access.may_observe(tx.members, user, tick.student_id)
    and db.faults.has(tick.fault_id)
    and days.is_recent(tick.day, tx.now)
}

// Returns the user's note for this box, if it's ticked. It fails unless they may change the box.
fn find_note(db: State, tx: Tx, user: User, tick: Tick) -> Note? {
  claim succeeds == may_change(db, tx, user, tick)
  claim if succeeds {
    (result is not none) == db.is_ticked(user.id, tick.student_id, tick.day, tick.fault_id)
  }

  claim if succeeds and result is some(note) {
    db.has_note(tick.student_id, note)
      and note.observer_id == user.id
      and note.day == tick.day
      and note.fault_id == tick.fault_id
  }

  access.check_may_observe(tx.members, user, tick.student_id)
  access.check_listed(db, tick.fault_id)
  check_recent(tick.day, tx.now)
  notes = access.own_notes(db, user, tick.student_id, tick.day)
  notes.first_where(note => note.fault_id == tick.fault_id)
}

fn check_recent(day: Date, now: Moment) {
  if not days.is_recent(day, now) {
    fail calls.invalid("You can only note today's practice or yesterday's.")
  }
}

export mutation set_watched(
  user: User,
  edit db: State,
  edit tx: Tx,
  box: MarkBox,
  is_watched: Bool,
) {
  claim succeeds
    == (access.may_observe((old tx).members, user, box.student_id)
      and days.is_recent(box.day, (old tx).now))

  // Nothing changes but this one mark, so no tick, resolution or correction does.
  claim identical(db, State { ..old db, marks: db.marks })
  claim db.marks.differs_only_at(old db.marks, (box.student_id, box.day, user.id))
  claim if succeeds {
    db.marks.has((box.student_id, box.day, user.id)) == is_watched
  }

  access.check_may_observe(tx.members, user, box.student_id)
  check_recent(box.day, tx.now)
  key = (copy box.student_id, box.day, copy user.id)
  if is_watched { db.marks.put(key, ()) } else { db.marks.remove(key) }
}
