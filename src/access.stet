// Who may see and do what. Queries and mutations get their rows from these functions, and don't
// test the user themselves. An export that takes `Staff` is only for the teacher, who sees
// everything.
import calls
import server/backend { User }
import ../share/fault { Fault, FaultId, ListedFault }
import ./roles { Role }
import ./state { State }

// The teacher observes too.
fn check_observer(user: User) {
  claim succeeds == (user.role >= Role.senior.rank())

  if user.role < Role.senior.rank() {
    fail calls.forbidden("That's only for the teacher and senior members.")
  }
}

// Every fault, in the order that the teacher listed them.
pub fn faults(db: State, user: User) -> List<ListedFault> {
  check_observer(user)
  db.faults.all().map(row => ListedFault { id: row.key(), fault: row.value() })
}

// The caller has to be an observer, and have been checked already.
pub fn fault(db: State, id: FaultId) -> Fault {
  db.faults.get(id) else fail calls.not_found("That fault is no longer on the list.")
}
