// What the book says about one student. Which faults are open, and which is the correction, are
// worked out from this whenever they're asked for, so they can't fall out of date.
part record_proofs

import time { Date }
import ../share/cause_proofs { leads_to }
import ../share/causes { Links }
import ../share/correction { explained }
import ../share/fault { FaultId, Guidance }

pub type Remark = Text where it.char_count() <= 200, "Keep the remark to 200 characters."

// One person saw one fault at one practice. Only they and the teacher read the remark.
pub data Note { id: Text, fault_id: FaultId, observer_id: Text, day: Date, remark: Remark = "" }

// The teacher found that a fault was gone. The ids of notes and resolutions sort in the order that
// they were saved.
pub data Resolution { id: Text, fault_id: FaultId, day: Date }

// The teacher's own word to this student about each fault.
pub type Advice = Map<FaultId, Guidance>

pub data Record {
  notes: List<Note> = [],
  resolutions: List<Resolution> = [],
  advice: Advice = Map(),
  pin: FaultId? = none,  // The fault that the teacher chose for them, even if that's waiting.
}

// A note counts if it was saved after each time that its fault was resolved, and isn't for that
// day or the day before.
pub spec fn Record.counts(self, note: Note) -> Bool {
  every resolution in @resolutions {
    if resolution.fault_id == note.fault_id {
      note.id >= resolution.id
        and note.day != resolution.day
        and note.day.day_number() != resolution.day.day_number() - 1
    }
  }
}

// Whether a fault is observed and unresolved.
pub spec fn Record.is_open(self, fault: FaultId) -> Bool {
  any note in @notes { note.fault_id == fault and @counts(note) }
}

// Whether a fault is open, and none of its causes is.
pub spec fn Record.can_be_chosen(self, links: Links, fault: FaultId) -> Bool {
  @is_open(fault) and every cause: FaultId {
    if leads_to(links, cause, fault) { not @is_open(cause) }
  }
}

// A tie goes to the fault that was first seen on the earlier day, and then to the one that the
// teacher listed first. Only the notes that still count are compared.
spec fn Record.wins_tie(self, winner: FaultId, loser: FaultId) -> Bool {
  any first in @notes {
    first.fault_id == winner and @counts(first) and every note in @notes {
      if note.fault_id == loser and @counts(note) {
        first.day < note.day or (first.day == note.day and winner < loser)
      }
    }
  }
}

// The teacher's verdict stands for its whole day, and for a late note about the day before. If one
// that was saved later has a still earlier day, the clock has been set back, and that mustn't hide
// what's been seen since.
fn settles(resolution: Resolution, note: Note) -> Bool {
  resolution.fault_id == note.fault_id
    and (note.id < resolution.id or 0 <= resolution.day.day_number() - note.day.day_number() <= 1)
}

fn Record.is_settled(self, note: Note) -> Bool {
  @resolutions.any(resolution => settles(resolution, note))
}

pub fn Record.open_notes(self) -> List<Note> {
  claim identical(result, @notes.filter(note => @counts(note)))

  @notes.filter(note => not @is_settled(note))
}

// The latest day for which a note of this fault still counts.
pub fn Record.last_seen(self, fault_id: FaultId) -> Date? {
  counting = @notes.filter(note => note.fault_id == fault_id and not @is_settled(note))
  counting.map(note => note.day).max()
}

// A note belongs to the first resolution that settled it.
pub fn Record.notes_settled_by(self, resolution: Resolution) -> List<Note> {
  @notes.filter(note => {
    settles(resolution, note)
      and @resolutions.first_where(it => settles(it, note))?.id == resolution.id
  })
}

// They're in the order that breaks a tie: by the day that each was first seen, and then as the
// teacher listed them.
pub fn Record.open_faults(self) -> List<FaultId> {
  claim every fault: FaultId { result.has(fault) == @is_open(fault) }
  claim every j in 0..result.size {
    every i in 0..j { result[i] != result[j] and @wins_tie(result[i], result[j]) }
  }

  oldest_first = @open_notes().sorted_by(note => (note.day, note.fault_id))
  faults = without_repeats(oldest_first.map(note => note.fault_id))
  prove every j in 0..faults.size {
    every i in 0..j { @wins_tie(faults[i], faults[j]) }
  } by {
    first_in_order_wins(self, oldest_first, faults[i], faults[j])
  }

  faults
}

fn without_repeats(ids: [FaultId]) -> List<FaultId> {
  claim every id: FaultId { result.has(id) == ids.has(id) }
  claim every j in 0..result.size {
    every i in 0..j { comes_first(ids, result[i], result[j]) }
  }

  Set.of(ids).keys()
}

pub fn Record.correction(self, links: Links) -> FaultId? {
  claim result
    == if @pin is some(id) and @can_be_chosen(links, id) {
      @pin
    } else {
      @unpinned_correction(links)
    }

  // Whatever is pinned, nobody is left with nothing to work on, a fault that's gone, or a symptom.
  claim (result is none) == every fault: FaultId { not @is_open(fault) }
  claim if result is some(chosen) { @can_be_chosen(links, chosen) }

  correction.choose_with_pin(links, @open_faults(), @pin)
}

// What the correction would be if there were no pin.
pub fn Record.unpinned_correction(self, links: Links) -> FaultId? {
  claim (result is none) == every fault: FaultId { not @is_open(fault) }
  claim if result is some(chosen) { @can_be_chosen(links, chosen) }
  claim if result is some(chosen) {
    every other: FaultId {
      if @is_open(other) {
        explained(links, @open_faults(), other) <= explained(links, @open_faults(), chosen)
      }
    }
  }

  claim if result is some(chosen) {
    every other: FaultId {
      if @is_open(other)
          and other != chosen
          and explained(links, @open_faults(), other) == explained(links, @open_faults(), chosen) {
        @wins_tie(chosen, other)
      }
    }
  }

  correction.choose(links, @open_faults())
}

pub fn Record.mentions(self, fault_id: FaultId) -> Bool {
  @notes.any(note => note.fault_id == fault_id)
    or @resolutions.any(resolution => resolution.fault_id == fault_id)
}

pub fn Record.advice_on(self, fault_id: FaultId) -> Guidance { @advice.get(fault_id) else "" }
