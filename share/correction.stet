// Reduces the faults that are open in one student to the one that they should practice next.
import ./cause_proofs { leads_to }
import ./causes { Links }
import ./fault { FaultId }

// Returns the open fault that explains the most others. Of several such, it's the first in `open`.
pub fn choose(links: Links, open: [FaultId]) -> FaultId? {
  claim (result is none) == open.is_empty()
  claim if result is some(chosen) {
    open.has(chosen) and every other in open {
      explained(links, open, other) <= explained(links, open, chosen)
    }
  }

  claim if result is some(chosen) {
    any at in 0..open.size {
      open[at] == chosen and every earlier in 0..at {
        explained(links, open, open[earlier]) < explained(links, open, chosen)
      }
    }
  }

  // Nobody is told to work on a symptom while its cause is still there.
  claim if result is some(chosen) {
    every other in open { not leads_to(links, other, chosen) }
  }

  chosen = try open.max_by(fault => explained_by(links, open, fault).size)
  prove every other in open { not leads_to(links, other, chosen) } by {
    if leads_to(links, other, chosen) { cause_explains_more(links, open, other, chosen) }
  }

  chosen
}

// The teacher's pin takes the place of the count and the tie-break, but not of the rule about
// causes. So it waits while its fault isn't open, or one of its causes is.
pub fn choose_with_pin(links: Links, open: [FaultId], pin: FaultId?) -> FaultId? {
  claim result
    == if pin is some(id)
        and open.has(id)
        and every other in open { not leads_to(links, other, id) } {
          pin
        } else {
          choose(links, open)
        }

  if pin is some(id) and open.has(id) and open_cause(links, open, id) is none { return pin }
  choose(links, open)
}

// The first open fault that leads to this one, directly or through others.
pub fn open_cause(links: Links, open: [FaultId], fault: FaultId) -> FaultId? {
  claim (result is none) == every other in open { not leads_to(links, other, fault) }
  claim if result is some(cause) { open.has(cause) and leads_to(links, cause, fault) }

  open.first_where(other => causes.effects_of(links, other).has(fault))
}

// What the correction would be once these faults were resolved.
pub fn choose_without(
  links: Links,
  open: [FaultId],
  pin: FaultId?,
  resolved: [FaultId],
) -> FaultId? {
  choose_with_pin(links, open.filter(fault => not resolved.has(fault)), pin)
}

// The open faults that this one leads to, even by way of faults that aren't open.
pub fn explained_by(links: Links, open: [FaultId], fault: FaultId) -> List<FaultId> {
  claim result.size == explained(links, open, fault)
  claim every other: FaultId {
    result.has(other) == (open.has(other) and leads_to(links, fault, other))
  }

  effects = causes.effects_of(links, fault)
  open.filter(other => effects.has(other))
}

// How many of the open faults this one leads to.
pub spec fn explained(links: Links, open: [FaultId], fault: FaultId) -> Int {
  open.count(other => leads_to(links, fault, other))
}

// A cause explains all that its effect does, and the effect too, which can't explain itself. That's
// why `choose` has no need to rule out faults that have an open cause.
proof fn cause_explains_more(links: Links, open: [FaultId], cause: FaultId, effect: FaultId) {
  require open.has(effect), leads_to(links, cause, effect)
  claim explained(links, open, effect) < explained(links, open, cause)

  cause_proofs.chains_join(links, cause, effect)
  cause_proofs.count_is_less(
    open,
    other => leads_to(links, effect, other),
    other => leads_to(links, cause, other),
  )
}
