// All that a student is shown about themselves.
import time { Date }
import server/backend { Now, User }
import ../share/fault { BodyArea }
import ./access
import ./days
import ./state { State }

// It says nothing of what the fault explains or who saw it, which would give away other notes.
pub data Correction { name: Text, area: BodyArea, cue: Text, advice: Text }

pub data Resolved { name: Text, day: Date }

// The latest fault to be resolved is first.
pub data Morning { day: Date, correction: Correction?, resolved: List<Resolved> }

export query mine(user: User, db: State, now: Now) -> Morning {
  // These give the whole reply, so nothing else that's saved can show in it.
  spec own = db.record_of(user.id)
  claim if succeeds {
    result
      == Morning { day: days.today(now), correction: result.correction, resolved: result.resolved }
  }

  claim if succeeds {
    match own.correction(db.links) {
      none => result.correction is none
      some(id) => db.faults.row(id) is some(fault)
        and result.correction == Correction {
          name: fault.name,
          area: fault.area,
          cue: fault.cue,
          advice: own.advice.get(id) else "",
        }
    }
  }

  claim if succeeds {
    result.resolved.size == own.resolutions.size
      and every at, resolution in own.resolutions.reversed() {
        db.faults.row(resolution.fault_id) is some(fault)
          and result.resolved[at] == Resolved { name: fault.name, day: resolution.day }
      }
  }

  // A fault that was resolved today isn't the correction. Only a wrong clock could have dated a
  // note that's been saved since for any other day than today or yesterday.
  claim if succeeds {
    every resolution in own.resolutions {
      if resolution.day == result.day
          and (every note in own.notes {
            note.id < resolution.id or days.is_recent(note.day, now)
          }) {
        own.correction(db.links) != resolution.fault_id
      }
    }
  }

  // It's only refused if a fault that it would name isn't listed, which the invariants rule out.
  claim succeeds
    == ((if own.correction(db.links) is some(id) { db.faults.has(id) })
      and every resolution in own.resolutions { db.faults.has(resolution.fault_id) })

  progress = access.own_progress(db, user)
  Morning {
    day: days.today(now),
    correction: progress.correction.map(id => {
      fault = access.fault(db, id)
      Correction { name: fault.name, area: fault.area, cue: fault.cue, advice: progress.advice }
    }),
    resolved: progress.resolutions.reversed().map(resolution => Resolved {
      name: access.fault(db, resolution.fault_id).name,
      day: resolution.day,
    }),
  }
}
