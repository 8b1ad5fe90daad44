// Whether an open fault looks gone. No new notes could just mean that nobody looked, so only the
// days on which someone watched the student's whole form count.
import time { Date }
import ../share/fault { FaultId }
import ./record { Note }

pub type NeededPractices = Int where 1 <= it <= 30, "Enter a whole number from 1 to 30."

pub data Absence { last_seen: Date, clear_practices: Int, looks_gone: Bool }

// `open_notes` are the student's notes that still count, and `watched_days` has each day once.
pub fn of(
  fault_id: FaultId,
  open_notes: [Note],
  watched_days: [Date],
  needed: NeededPractices,
) -> Absence {
  seen_days = open_notes.filter(note => note.fault_id == fault_id).map(note => note.day)
  last_seen = seen_days.max() else panic("an open fault has a note that counts")
  clear_practices = watched_days.count(day => day > last_seen)
  Absence { last_seen, clear_practices, looks_gone: clear_practices >= needed }
}
