// Whether an open fault looks gone. No new notes could just mean that nobody looked, so only the
// days on which someone watched the student's whole form count.
import time { Date }
import ../share/fault { FaultId }
import ./record { Record }

pub type NeededPractices = Int where 1 <= it <= 30, "Enter a whole number from 1 to 30."

pub data Absence { last_seen: Date, clear_practices: Int, looks_gone: Bool }
pub data FaultAbsence { id: FaultId, absence: Absence }

// The watched days that come after every note of the fault that still counts.
spec fn clear_practices(record: Record, fault_id: FaultId, watched_days: [Date]) -> Int {
  watched_days.count(day => every note in record.notes {
    if note.fault_id == fault_id and record.counts(note) { note.day < day }
  })
}

pub spec fn looks_gone(
  record: Record,
  fault_id: FaultId,
  watched_days: [Date],
  needed: Int,
) -> Bool {
  record.is_open(fault_id) and clear_practices(record, fault_id, watched_days) >= needed
}

// Whether all that this says of an open fault is so.
pub spec fn Absence.is_true_of(
  self,
  record: Record,
  fault_id: FaultId,
  watched_days: [Date],
  needed: Int,
) -> Bool {
  (any note in record.notes {
    note.fault_id == fault_id and record.counts(note) and note.day == @last_seen
  })
    and (every note in record.notes {
      if note.fault_id == fault_id and record.counts(note) { note.day <= @last_seen }
    })
    and @clear_practices == clear_practices(record, fault_id, watched_days)
    and @looks_gone == looks_gone(record, fault_id, watched_days, needed)
}

// Has every open fault, in the order that breaks a tie. `watched_days` has each day once.
pub fn of_open_faults(
  record: Record,
  watched_days: [Date],
  needed: NeededPractices,
) -> List<FaultAbsence> {
  claim result.map(it => it.id) == record.open_faults()
  claim every id: FaultId {
    (any it in result { it.id == id }) == record.is_open(id)
  }

  claim every id: FaultId {
    (any it in result { it.id == id and it.absence.looks_gone })
      == looks_gone(record, id, watched_days, needed)
  }

  claim every it in result { it.absence.is_true_of(record, it.id, watched_days, needed) }

  record.open_faults().map(id => FaultAbsence { id, absence: of(record, id, watched_days, needed) })
}

fn of(record: Record, fault_id: FaultId, watched_days: [Date], needed: NeededPractices) -> Absence {
  claim result.is_true_of(record, fault_id, watched_days, needed)

  last_seen = record.last_seen(fault_id) else panic("an open fault has a note that counts")
  count = watched_days.count(day => day > last_seen)
  Absence { last_seen, clear_practices: count, looks_gone: count >= needed }
}
