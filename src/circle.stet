// The whole circle at a glance, for the teacher.
import fields
import time { Date }
import server/backend { Now, Staff, User }
import server/http
import server/saved_state
import ./absence
import ./access
import ./account
import ./days
import ./state { database, State }
import ./roles
import ../share/fault { FaultId }

pub data StudentRow {
  key id: Text,
  name: Text,
  correction: Text?,
  open: Int,
  resolved: Int,
  last_noted: Date?,
  last_watched: Date?,
  correction_is_pinned: Bool,
  correction_looks_gone: Bool,
  is_ready: Bool,  // Whether any of their faults looks gone.
}

pub StudentRow is fields.Fields

// `waiting` counts the newcomers.
pub data Overview { today: Date, students: List<StudentRow>, waiting: Int }

export query overview(teacher: Staff, request: http.Request, now: Now) -> Overview {
  claim if succeeds {
    any saved_state.Database<State>.read<List<StudentRow>>(_, _, _) returned rows {
      result.students == rows
    }
  }

  everyone = database.members()
  ids = access.observable(everyone, User.of_staff(teacher))
  today = days.today(now)
  Overview {
    today,
    students: database.read(request, db => {
      claim if succeeds {
        result.map(row => row.id) == ids and every row in result {
          shows_correction(db, row) and shows_what_looks_gone(db, teacher, today, row)
        }
      }

      ids.map(id => student_row(db, teacher, id, today))
    }),
    waiting: everyone.list().items
      .count(member => roles.with_rank(member.role) is :newcomer and not member.disabled),
  }
}

// Whether a row has its student's name and the name of the fault that's chosen from their record,
// which it calls pinned just if they have a pin that isn't waiting.
spec fn shows_correction(db: State, row: StudentRow) -> Bool {
  db.record_fits(row.id)
    and row.name == (db.names.row(row.id) else "")
    and row.correction_is_pinned
      == (db.pin_of(row.id) is some(id) and db.record_of(row.id).can_be_chosen(db.links, id))
    and match db.record_of(row.id).correction(db.links) {
      none => row.correction is none
      some(chosen) => db.faults.row(chosen) is some(fault) and row.correction == fault.name
    }
}

spec fn shows_what_looks_gone(db: State, teacher: Staff, today: Date, row: StudentRow) -> Bool {
  (record, needed) = (db.record_of(row.id), db.needed_practices)
  watched_days = access.watched_days(db, teacher, row.id, today)
  db.record_fits(row.id)
    and row.is_ready == (any id: FaultId { absence.looks_gone(record, id, watched_days, needed) })
    and row.correction_looks_gone
      == (record.correction(db.links) is some(id)
        and absence.looks_gone(record, id, watched_days, needed))
}

fn student_row(db: State, teacher: Staff, id: Str, today: Date) -> StudentRow {
  claim if succeeds { result.id == id and shows_correction(db, result) }
  claim if succeeds { shows_what_looks_gone(db, teacher, today, result) }

  record = access.record(db, teacher, id)
  correction = record.correction(db.links)
  watched_days = access.watched_days(db, teacher, id, today)
  absences = absence.of_open_faults(record, watched_days, db.needed_practices)
  prove every fault: FaultId {
    absences.any(it => it.id == fault and it.absence.looks_gone)
      == absence.looks_gone(db.record_of(id), fault, watched_days, db.needed_practices)
  }

  is_ready = absences.any(it => it.absence.looks_gone)
  prove is_ready == any fault: FaultId {
    absence.looks_gone(db.record_of(id), fault, watched_days, db.needed_practices)
  }

  StudentRow {
    id,
    name: account.name_of(db, id),
    correction: correction.map(chosen => copy access.fault(db, chosen).name),
    open: absences.size,
    resolved: record.resolutions.size,
    last_noted: record.notes.map(note => note.day).max(),
    last_watched: watched_days.max(),
    correction_is_pinned: correction is some(chosen) and record.pin == chosen,
    correction_looks_gone: absences.any(it => it.id == correction and it.absence.looks_gone),
    is_ready,
  }
}
