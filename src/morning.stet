// All that a student is shown about themselves.
import time { Date }
import server/backend { Now, User }
import ../share/fault { BodyArea }
import ./access
import ./days
import ./state { State }

// It says nothing of what the fault explains or who saw it, which would give away other notes.
pub data Correction { name: Text, area: BodyArea, cue: Text, advice: Text }

pub data Resolved { name: Text, day: Date }

// The latest fault to be resolved is first.
pub data Morning { day: Date, correction: Correction?, resolved: List<Resolved> }

export query mine(user: User, db: State, now: Now) -> Morning {
  progress = access.own_progress(db, user)
  Morning {
    day: days.today(now),
    correction: progress.correction.map(id => {
      fault = access.fault(db, id)
      Correction { name: fault.name, area: fault.area, cue: fault.cue, advice: progress.advice }
    }),
    resolved: progress.resolutions.reversed().map(resolution => Resolved {
      name: access.fault(db, resolution.fault_id).name,
      day: resolution.day,
    }),
  }
}
