// The faults that look gone, which the teacher can resolve together.
import calls { Edit }
import time { Date }
import server/backend { Now, Staff, Tx, User }
import server/http
import server/saved_state
import ../share/chart { Chart }
import ../share/correction
import ../share/fault { FaultId }
import ./absence { Absence }
import ./access
import ./account
import ./days
import ./links
import ./record { Record }
import ./resolutions
import ./state { database, State }
import ./students { Evidence }

pub type NeededPractices = absence.NeededPractices

pub data GoneFault { key id: FaultId, absence: Absence, evidence: Evidence }

// `open` is in the order that breaks a tie, so with `pin` the page can tell what the correction
// would become. `gone` is in the order that the teacher listed them.
pub data ReadyStudent {
  key id: Text,
  name: Text,
  open: List<FaultId>,
  pin: FaultId?,
  gone: List<GoneFault>,
}

// The chart comes with the students, so that its links are those of the same moment.
pub data Ready { needed: NeededPractices, chart: Chart, students: List<ReadyStudent> }

export query list(teacher: Staff, request: http.Request, now: Now) -> Ready {
  claim if succeeds {
    any saved_state.Database<State>.read<Ready>(_, _, _) returned ready { result == ready }
  }

  ids = access.observable(database.members(), User.of_staff(teacher))
  today = days.today(now)
  database.read(request, db => {
    claim if succeeds {
      result.chart.links == db.links and every row in result.students {
        db.record_fits(row.id)
          and row.is_true_of(
            db.record_of(row.id),
            access.watched_days(db, teacher, row.id, today),
            db.needed_practices,
          )
      }
    }

    rows = ids.map(id => ready_student(db, teacher, id, today))
    Ready {
      needed: db.needed_practices,
      chart: links.chart(teacher, db),
      students: rows.filter(row => not row.gone.is_empty()),
    }
  })
}

// Whether a row has this student's open faults and pin, and as `gone` just those that look so.
spec fn ReadyStudent.is_true_of(self, record: Record, watched_days: [Date], needed: Int) -> Bool {
  @open == record.open_faults()
    and @pin == record.pin
    and (every id: FaultId {
      (any fault in @gone { fault.id == id })
        == absence.looks_gone(record, id, watched_days, needed)
    })
    and every fault in @gone {
      fault.absence.is_true_of(record, fault.id, watched_days, needed)
        and fault.evidence.student_id == @id
        and fault.evidence.fault_id == fault.id
        and fault.evidence.note_ids == students.open_note_ids(record, fault.id)
    }
}

fn ready_student(db: State, teacher: Staff, id: Str, today: Date) -> ReadyStudent {
  claim result.id == id and db.record_fits(id)
  claim result.is_true_of(
    db.record_of(id),
    access.watched_days(db, teacher, id, today),
    db.needed_practices,
  )

  record = access.record(db, teacher, id)
  watched_days = access.watched_days(db, teacher, id, today)
  absences = absence.of_open_faults(record, watched_days, db.needed_practices)
  (open, notes) = (absences.map(it => it.id), record.open_notes())
  looking_gone = absences.filter(it => it.absence.looks_gone).sorted_by(it => it.id)
  prove every it in looking_gone { absences.has(it) and it.absence.looks_gone }
  prove every it in absences {
    if it.absence.looks_gone { looking_gone.has(it) }
  }

  gone = looking_gone.map(it => GoneFault {
    id: it.id,
    absence: it.absence,
    evidence: students.evidence(id, it.id, notes),
  })

  prove every it in looking_gone {
    any fault in gone { fault.id == it.id }
  }

  prove every fault_id: FaultId {
    (any fault in gone { fault.id == fault_id })
      == absence.looks_gone(record, fault_id, watched_days, db.needed_practices)
  }

  prove every fault in gone {
    fault.absence.is_true_of(record, fault.id, watched_days, db.needed_practices)
  }

  ReadyStudent { id, name: account.name_of(db, id), open, pin: record.pin, gone }
}

// Only the selected faults are checked, so a note of any other doesn't stop her.
export mutation resolve(
  teacher: Staff,
  edit db: State,
  edit tx: Tx,
  student_id: Text,
  selected: List<Evidence>,
) {
  spec before = (old db).record_of(student_id)
  spec watched_days = access.watched_days(old db, teacher, student_id, days.today((old tx).now))

  // It's accepted exactly if each looks gone, and the teacher saw just the notes that keep it open.
  claim succeeds
    == (selected.size > 0 and every seen in selected {
      seen.student_id == student_id
        and absence.looks_gone(before, seen.fault_id, watched_days, (old db).needed_practices)
        and seen.note_ids == students.open_note_ids(before, seen.fault_id)
    })

  claim if fails { identical(db, old db) }
  claim if succeeds {
    db.resolves_just(
      old db,
      student_id,
      selected.map(seen => seen.fault_id),
      days.today((old tx).now),
    ) and db.ends_pin(old db, student_id, selected.map(seen => seen.fault_id))
  }

  // The correction is then the one that her screen works out. The store promises the ids' order.
  claim if succeeds and db.record_fits(student_id) and db.adds_after_notes(old db, student_id) {
    db.record_of(student_id).correction(db.links) == correction.choose_without(
      (old db).links,
      before.open_faults(),
      before.pin,
      selected.map(seen => seen.fault_id),
    )
  }

  if selected.is_empty() { fail calls.invalid("Select at least one fault.") }
  today = days.today(tx.now)
  student = ready_student(db, teacher, student_id, today)
  for seen in selected { check_still_gone(db, student, seen) }

  // A fault that a request names twice is still resolved once.
  fault_ids = Set.of(selected.map(seen => seen.fault_id)).keys()
  resolutions.add(edit db, edit tx, student_id, student.pin, fault_ids)
  proof state.resolving_leaves_the_rest(
    old db,
    db,
    student_id,
    selected.map(seen => seen.fault_id),
    today,
  )
}

fn check_still_gone(db: State, student: ReadyStudent, seen: Evidence) {
  claim succeeds == any fault in student.gone { fault.evidence == seen }

  if student.gone.any(fault => fault.evidence == seen) { return }
  refusal = if not student.open.has(seen.fault_id) {
    calls.invalid(`Nothing was resolved, because {name} is no longer open.`)
  } else if not student.gone.any(fault => fault.id == seen.fault_id) {
    calls.invalid(`Nothing was resolved, because {name} no longer looks gone.`)
  } else {
    calls.invalid(`Nothing was resolved, because the notes of {name} have changed.`)
  }

  fail refusal.with_value("name", access.fault(db, seen.fault_id).name)
}

export mutation set_needed(
  _: Staff,
  edit db: State,
  change: Edit<NeededPractices>,
) -> NeededPractices {
  // Nothing changes but the number, so no resolution or correction does.
  claim identical(db, State { ..old db, needed_practices: db.needed_practices })
  claim if succeeds { db.needed_practices == result }

  db.needed_practices = change.over(db.needed_practices)
  db.needed_practices
}
