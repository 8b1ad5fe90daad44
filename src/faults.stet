// The teacher's list of common faults.
import server/backend { User }
import ../share/fault { ListedFault }
import ./access
import ./state { State }

export query list(user: User, db: State) -> List<ListedFault> { access.faults(db, user) }
