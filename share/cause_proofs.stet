// What it means for one fault to lead to another, and the lemmas about that. None of this is built.
import ./causes { Link }
import ./fault { FaultId }

// Whether following one link or more gets from `cause` to `effect`. Every claim about causes rests
// on this definition, which shares nothing with the code.
pub spec fn leads_to(links: [Link], cause: FaultId, effect: FaultId) -> Bool {
  any steps: Steps { leads_within(links, cause, effect, steps.count) }
}

pub spec fn is_loop_free(links: [Link]) -> Bool {
  every fault: FaultId { not leads_to(links, fault, fault) }
}

// A plain Int would stop at 64 bits.
spec data Steps { count: Int }

spec fn leads_within(links: [Link], cause: FaultId, effect: FaultId, steps: Int) -> Bool {
  decreases max(steps, 0)

  steps > 0 and any link in links {
    link.effect == effect
      and (link.cause == cause or leads_within(links, cause, link.cause, steps - 1))
  }
}

proof fn chain_is_witness(links: [Link], cause: FaultId, effect: FaultId, steps: Steps) {
  require leads_within(links, cause, effect, steps.count)
  claim leads_to(links, cause, effect)
}

pub proof fn link_extends_chain(links: [Link], cause: FaultId, link: Link) {
  require links.has(link), link.cause == cause or leads_to(links, cause, link.cause)
  claim leads_to(links, cause, link.effect)

  if link.cause == cause {
    chain_is_witness(links, cause, link.effect, Steps { count: 1 })
  }

  prove every steps: Steps {
    if leads_within(links, cause, link.cause, steps.count) { leads_to(links, cause, link.effect) }
  } by {
    chain_is_witness(links, cause, link.effect, Steps { count: steps.count + 1 })
  }
}

// Whatever is true of a cause's direct effects, and is passed on by every link, is true of all that
// the cause leads to. The lemmas below are all cases of this induction.
proof fn holds_of_all_effects(links: [Link], cause: FaultId, holds: fn(FaultId) -> Bool) {
  require every link in links {
    if link.cause == cause or holds(link.cause) { holds(link.effect) }
  }

  claim every fault: FaultId {
    if leads_to(links, cause, fault) { holds(fault) }
  }

  prove every steps: Steps {
    every fault: FaultId {
      if leads_within(links, cause, fault, steps.count) { holds(fault) }
    }
  } by {
    holds_within(links, cause, holds, steps.count)
  }
}

proof fn holds_within(links: [Link], cause: FaultId, holds: fn(FaultId) -> Bool, steps: Int) {
  require every link in links {
    if link.cause == cause or holds(link.cause) { holds(link.effect) }
  }

  claim every fault: FaultId {
    if leads_within(links, cause, fault, steps) { holds(fault) }
  }

  decreases max(steps, 0)

  if steps > 0 { holds_within(links, cause, holds, steps - 1) }
}

pub proof fn closed_set_has_all_effects(links: [Link], cause: FaultId, found: Set<FaultId>) {
  require every link in links {
    if link.cause == cause or found.has(link.cause) { found.has(link.effect) }
  }

  claim every fault: FaultId {
    if leads_to(links, cause, fault) { found.has(fault) }
  }

  holds_of_all_effects(links, cause, fault => found.has(fault))
}

pub proof fn chains_join(links: [Link], first: FaultId, middle: FaultId) {
  require leads_to(links, first, middle)
  claim every last: FaultId {
    if leads_to(links, middle, last) { leads_to(links, first, last) }
  }

  prove every link in links {
    if link.cause == middle or leads_to(links, first, link.cause) {
      leads_to(links, first, link.effect)
    }
  } by {
    link_extends_chain(links, first, link)
  }

  holds_of_all_effects(links, middle, last => leads_to(links, first, last))
}

spec fn is_or_leads_to(links: [Link], cause: FaultId, effect: FaultId) -> Bool {
  cause == effect or leads_to(links, cause, effect)
}

// A chain in `linked` either avoids the new link, or gets to its cause and goes on from its effect.
spec fn leads_with(links: [Link], added: Link, cause: FaultId, effect: FaultId) -> Bool {
  leads_to(links, cause, effect)
    or (is_or_leads_to(links, cause, added.cause) and is_or_leads_to(links, added.effect, effect))
}

pub proof fn new_link_makes_no_loop(links: [Link], added: Link, linked: [Link]) {
  require is_loop_free(links)
  require not is_or_leads_to(links, added.effect, added.cause)
  require every link in linked { link == added or links.has(link) }
  claim every fault: FaultId { not leads_to(linked, fault, fault) } by {
    prove every link in linked {
      if link.cause == fault or leads_with(links, added, fault, link.cause) {
        leads_with(links, added, fault, link.effect)
      }
    } by {
      if link != added and is_or_leads_to(links, fault, link.cause) {
        link_extends_chain(links, fault, link)
      }

      if link != added and is_or_leads_to(links, added.effect, link.cause) {
        link_extends_chain(links, added.effect, link)
      }
    }

    holds_of_all_effects(linked, fault, effect => leads_with(links, added, fault, effect))
    if leads_to(links, added.effect, fault) { chains_join(links, added.effect, fault) }
  }
}

// A fault that has no cause, or no effect, isn't on a chain between two others.
pub proof fn removing_an_end_keeps_chains(links: [Link], end: FaultId, kept: [Link]) {
  require (every link in links { link.effect != end }) or every link in links { link.cause != end }
  require every link: Link {
    kept.has(link) == (links.has(link) and link.cause != end and link.effect != end)
  }

  claim every cause: FaultId {
    every effect: FaultId {
      if cause != end and effect != end {
        leads_to(kept, cause, effect) == leads_to(links, cause, effect)
      }
    }
  } by {
    if cause != end {
      prove every link in kept {
        if is_or_leads_to(links, cause, link.cause) { leads_to(links, cause, link.effect) }
      } by {
        if is_or_leads_to(links, cause, link.cause) { link_extends_chain(links, cause, link) }
      }

      holds_of_all_effects(kept, cause, fault => leads_to(links, cause, fault))

      prove every link in kept {
        if is_or_leads_to(kept, cause, link.cause) { leads_to(kept, cause, link.effect) }
      } by {
        if is_or_leads_to(kept, cause, link.cause) { link_extends_chain(kept, cause, link) }
      }

      holds_of_all_effects(links, cause, fault => {
        if fault == end {
          any link in links { link.effect == end }
        } else {
          leads_to(kept, cause, fault)
        }
      })
    }
  }
}

pub proof fn count_is_less<T: Exact>(items: [T], fewer: fn(T) -> Bool, more: fn(T) -> Bool) {
  require every item in items {
    if fewer(item) { more(item) }
  }

  claim items.count(fewer) <= items.count(more)
  claim if (any item in items { more(item) and not fewer(item) }) {
    items.count(fewer) < items.count(more)
  }

  if items.size > 0 { count_is_less(items[..items.size - 1], fewer, more) }
}
