// The faults that look gone, which the teacher can resolve together.
import calls { Edit }
import server/backend { Staff }
import ./absence
import ./state { State }

pub type NeededPractices = absence.NeededPractices

export mutation set_needed(
  _: Staff,
  edit db: State,
  change: Edit<NeededPractices>,
) -> NeededPractices {
  // Nothing changes but the number, so no resolution or correction does.
  claim identical(db, State { ..old db, needed_practices: db.needed_practices })
  claim if succeeds { db.needed_practices == result }

  db.needed_practices = change.over(db.needed_practices)
  db.needed_practices
}
