// The faults that look gone, which the teacher can resolve together.
import calls { Edit }
import time { Date }
import server/backend { Now, Staff, Tx, User }
import server/http
import server/private_rows { Private }
import ../share/chart { Chart }
import ../share/fault { FaultId }
import ./absence { Absence }
import ./access
import ./account
import ./days
import ./links
import ./record { Record, Resolution }
import ./state { database, State }
import ./students { Evidence }

pub type NeededPractices = absence.NeededPractices

pub data GoneFault { key id: FaultId, absence: Absence, evidence: Evidence }

// `open` is in the order that breaks a tie, so the page can tell what the correction would become.
pub data ReadyStudent { key id: Text, name: Text, open: List<FaultId>, gone: List<GoneFault> }

// The chart comes with the students, so that its links are those of the same moment.
pub data Ready { needed: NeededPractices, chart: Chart, students: List<ReadyStudent> }

export query list(teacher: Staff, request: http.Request, now: Now) -> Ready {
  ids = access.observable(database.members(), User.of_staff(teacher))
  database.read(request, db => Ready {
    needed: db.needed_practices,
    chart: links.chart(teacher, db),
    students: ids
      .map(id => ready_student(db, teacher, id, days.today(now)))
      .filter(student => not student.gone.is_empty()),
  })
}

fn ready_student(db: State, teacher: Staff, id: Str, today: Date) -> ReadyStudent {
  record = access.record(db, teacher, id)
  ReadyStudent {
    id,
    name: account.name_of(db, id),
    open: record.open_faults(),
    gone: gone_faults(id, record, access.watched_days(db, teacher, id, today), db.needed_practices),
  }
}

// They're in the order that the teacher listed them.
pub fn gone_faults(
  student_id: Str,
  record: Record,
  watched_days: [Date],
  needed: NeededPractices,
) -> List<GoneFault> {
  notes = record.open_notes()
  open = Set.of(notes.map(note => note.fault_id)).keys().sorted()
  faults = open.map(id => GoneFault {
    id,
    absence: absence.of(id, notes, watched_days, needed),
    evidence: students.evidence(student_id, id, notes),
  })

  faults.filter(fault => fault.absence.looks_gone)
}

// Only the selected faults are checked, so a note of any other doesn't stop her.
export mutation resolve(
  teacher: Staff,
  edit db: State,
  edit tx: Tx,
  student_id: Text,
  selected: List<Evidence>,
) {
  if selected.is_empty() { fail calls.invalid("Select at least one fault.") }
  today = days.today(tx.now)
  student = ready_student(db, teacher, student_id, today)
  for seen in selected { check_still_gone(db, student, seen) }

  // A fault that a request names twice is still resolved once.
  for fault in student.gone {
    if not selected.has(fault.evidence) { continue }
    resolution = Resolution { id: tx.new_id(), fault_id: fault.id, day: today }
    db.resolutions.insert((student_id, resolution.id), Private(student_id, resolution))
  }
}

fn check_still_gone(db: State, student: ReadyStudent, seen: Evidence) {
  if student.gone.any(fault => fault.evidence == seen) { return }
  refusal = if not student.open.has(seen.fault_id) {
    calls.invalid(`Nothing was resolved, because {name} is no longer open.`)
  } else if not student.gone.any(fault => fault.id == seen.fault_id) {
    calls.invalid(`Nothing was resolved, because {name} no longer looks gone.`)
  } else {
    calls.invalid(`Nothing was resolved, because the notes of {name} have changed.`)
  }

  fail refusal.with_value("name", access.fault(db, seen.fault_id).name)
}

export mutation set_needed(
  _: Staff,
  edit db: State,
  change: Edit<NeededPractices>,
) -> NeededPractices {
  // Nothing changes but the number, so no resolution or correction does.
  claim identical(db, State { ..old db, needed_practices: db.needed_practices })
  claim if succeeds { db.needed_practices == result }

  db.needed_practices = change.over(db.needed_practices)
  db.needed_practices
}
