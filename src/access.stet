// Who may see and do what. Queries and mutations get their rows from these functions, and don't
// test the user themselves. An export that takes `Staff` is only for the teacher, who sees
// everything.
import calls
import time { Date }
import server/backend { Staff, User }
import server/members { Member, Members }
import server/private_rows { Reader }
import ../share/fault { Fault, FaultId, ListedFault }
import ./record { Note, Record, Resolution }
import ./roles { Role }
import ./state { MarkKey, RecordKey, State }

// The teacher observes too.
fn check_observer(user: User) {
  claim succeeds == (user.role >= Role.senior.rank())

  if user.role < Role.senior.rank() {
    fail calls.forbidden("That's only for the teacher and senior members.")
  }
}

// ## Faults

// Every fault, in the order that the teacher listed them.
pub fn faults(db: State, user: User) -> List<ListedFault> {
  claim succeeds == (user.role >= Role.senior.rank())

  check_observer(user)
  db.faults.all().map(row => ListedFault { id: row.key(), fault: row.value() })
}

// This doesn't ask who the user is, so only pass it an id that they may see.
pub fn fault(db: State, id: FaultId) -> Fault {
  db.faults.get(id) else fail calls.not_found("That fault is no longer on the list.")
}

pub fn check_listed(db: State, id: FaultId) { _ = fault(db, id) }

// ## Students

// Senior members are students too, and so is someone who hasn't yet accepted their invitation.
fn is_student(member: Member) -> Bool {
  roles.with_rank(member.role) is :student | :senior and not member.disabled
}

// The ids of the students whose faults this user may note.
pub fn observable(everyone: Members, user: User) -> List<Text> {
  check_observer(user)
  students = everyone.list().items.filter(member => is_student(member) and member.id != user.id)
  students.map(member => copy member.id)
}

pub spec fn may_observe(everyone: Members, user: User, student_id: Str) -> Bool {
  user.role >= Role.senior.rank()
    and student_id != user.id
    and everyone.get(student_id) is some(member)
    and Role.student.rank() <= member.role < Role.teacher.rank()
    and not member.disabled
}

pub fn check_may_observe(everyone: Members, user: User, student_id: Str) {
  claim succeeds == may_observe(everyone, user, student_id)

  check_observer(user)
  if student_id == user.id {
    fail calls.forbidden("Someone else has to note your own faults.")
  }

  if everyone.get(student_id) is some(member) and is_student(member) { return }
  fail calls.not_found("That person isn't a student in the circle.")
}

// ## Records

// The teacher may read anyone's.
pub fn record(db: State, _teacher: Staff, student_id: Str) -> Record {
  claim db.record_fits(student_id) and identical(result, db.record_of(student_id))

  read_record(db, private_rows.read_as(student_id))
}

// The part of a record that its student may see. The notes and the pin stay in this file.
pub data Progress { correction: FaultId?, advice: Text, resolutions: List<Resolution> }

pub fn own_progress(db: State, user: User) -> Progress {
  claim db.record_fits(user.id)
  spec own_rows = db.record_of(user.id)
  claim result.correction == own_rows.correction(db.links)
  claim result.advice
    == if result.correction is some(id) { own_rows.advice.get(id) else "" } else { "" }
  claim result.resolutions == own_rows.resolutions

  own = read_record(db, private_rows.read_as(user.id))
  correction = own.correction(db.links)
  advice = if correction is some(id) { own.advice_on(id) } else { "" }
  Progress { correction, advice, resolutions: own.resolutions }
}

fn read_record(db: State, reader: Reader) -> Record {
  claim db.record_fits(reader.owner) and identical(result, db.record_of(reader.owner))

  notes = db.notes.all().under(reader.owner).to_list()
  proof state.walk_is_filter(notes, db.notes.entries(), reader.owner)
  resolutions = db.resolutions.all().under(reader.owner).to_list()
  proof state.walk_is_filter(resolutions, db.resolutions.entries(), reader.owner)
  Record {
    notes: notes.filter_map(row => copy row.1.read(reader)),
    resolutions: resolutions.filter_map(row => copy row.1.read(reader)),
    advice: if db.advice.get(reader.owner) is some(stored) {
      stored.read(reader) else Map()
    } else {
      Map()
    },
    pin: if db.pins.get(reader.owner) is some(stored) { copy stored.read(reader) } else { none },
  }
}

// What this user noted about a student on one day.
pub fn own_notes(db: State, user: User, student_id: Str, day: Date) -> List<Note> {
  claim every note in result {
    note.observer_id == user.id and note.day == day and db.has_note(student_id, note)
  }

  claim every fault_id: FaultId {
    if db.is_ticked(user.id, student_id, day, fault_id) {
      any note in result { note.fault_id == fault_id }
    }
  }

  reader = private_rows.read_as(student_id)
  rows = db.notes.all_with_key(it => it.sheet_row, (user.id, student_id, day)).to_list()
  prove every key: RecordKey {
    if db.notes.row(key) is some(stored)
        and stored.read(reader) is some(note)
        and note.observer_id == user.id
        and note.day == day {
      any row in rows { identical(row.1, stored) }
    }
  }

  rows.map(((key, stored)) => {
    note = stored.read(reader) else panic("the index only has this student's notes")
    if key != (student_id, note.id) { panic("the invariants keep a note under its own id") }
    copy note
  })
}

// ## Marks

// Everyone's marks about a student, with the earliest day first.
pub fn marks(db: State, _teacher: Staff, student_id: Str) -> List<MarkKey> {
  claim every key: MarkKey {
    result.has(key) == (db.marks.has(key) and key.0 == student_id)
  }

  db.marks.all().under(student_id).keys()
}

// Each day up to today on which anyone watched a student. Only a wrong clock gives a later one.
pub fn watched_days(db: State, teacher: Staff, student_id: Str, today: Date) -> List<Date> {
  claim every day: Date {
    result.has(day)
      == (day <= today and any observer_id: Text { db.marks.has((student_id, day, observer_id)) })
  }

  claim every j in 0..result.size {
    every i in 0..j { result[i] != result[j] }
  }

  Set.of(marks(db, teacher, student_id).map(key => key.1).filter(day => day <= today)).keys()
}

// Whether this user marked a student as watched on one day.
pub fn has_marked(db: State, user: User, student_id: Str, day: Date) -> Bool {
  db.marks.has((student_id, day, user.id))
}
