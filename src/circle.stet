// The whole circle at a glance, for the teacher.
import fields
import time { Date }
import server/backend { Now, Staff, User }
import server/http
import ./access
import ./account
import ./days
import ./state { database, State }
import ./roles

pub data StudentRow {
  key id: Text,
  name: Text,
  correction: Text?,
  open: Int,
  resolved: Int,
  last_noted: Date?,
}

pub StudentRow is fields.Fields

// `waiting` counts the newcomers.
pub data Overview { today: Date, students: List<StudentRow>, waiting: Int }

export query overview(teacher: Staff, request: http.Request, now: Now) -> Overview {
  everyone = database.members()
  ids = access.observable(everyone, User.of_staff(teacher))
  Overview {
    today: days.today(now),
    students: database.read(request, db => ids.map(id => student_row(db, teacher, id))),
    waiting: everyone.list().items
      .count(member => roles.with_rank(member.role) is :newcomer and not member.disabled),
  }
}

fn student_row(db: State, teacher: Staff, id: Str) -> StudentRow {
  record = access.record(db, teacher, id)
  StudentRow {
    id,
    name: account.name_of(db, id),
    correction: record.correction(db.links).map(chosen => copy access.fault(db, chosen).name),
    open: record.open_faults().size,
    resolved: record.resolutions.size,
    last_noted: record.notes.map(note => note.day).max(),
  }
}
