// Which faults lead to which, in the teacher's experience.
import calls
import server/backend { Staff, User }
import ../share/cause_proofs { is_loop_free, leads_to }
import ../share/causes { Link }
import ../share/chart { Chart }
import ../share/fault { FaultId }
import ./access
import ./state { State }

export query chart(teacher: Staff, db: State) -> Chart {
  Chart { faults: access.faults(db, User.of_staff(teacher)), links: db.links }
}

export mutation add(teacher: Staff, edit db: State, cause: FaultId, effect: FaultId) {
  spec is_listed = (old db).faults.has(cause) and (old db).faults.has(effect)
  spec closes_loop = cause == effect or leads_to(old db.links, effect, cause)
  claim succeeds == (is_listed and not closes_loop)
  claim if succeeds {
    db.links.has(Link { cause, effect }) and is_loop_free(db.links)
  }

  claim every other: Link {
    if other != Link { cause, effect } { db.links.has(other) == (old db.links).has(other) }
  }

  name = access.fault(db, cause).name
  access.check_listed(db, effect)
  db.links = causes.with_link(db.links, Link { cause, effect }) else {
    way_back = chart(teacher, db).chain_text(effect, cause)
    fail calls.invalid(`That link would make a fault cause itself: {loop}.`)
      .with_value("loop", "{name} → {way_back}")
  }
}

export mutation remove(_: Staff, edit db: State, cause: FaultId, effect: FaultId) {
  claim every link: Link {
    db.links.has(link) == ((old db.links).has(link) and link != Link { cause, effect })
  }

  db.links = db.links.filter(link => link != Link { cause, effect })
}
