// The teacher's links between faults, and what follows from them.
import json { Json }
import ./cause_proofs { is_loop_free, leads_to }
import ./fault { FaultId }

pub data Link { cause: FaultId, effect: FaultId }

pub Link is Json

// Links by which no fault causes itself.
pub type Links = List<Link> where has_no_loop(it)

// Every fault that this one leads to, directly or through others.
pub fn effects_of(links: [Link], cause: FaultId) -> Set<FaultId> {
  claim every fault: FaultId { result.has(fault) == leads_to(links, cause, fault) }

  var found = Set<FaultId>()
  loop {
    invariant every fault in found { leads_to(links, cause, fault) }
    decreases links.count(link => not found.has(link.effect))

    next = links.first_where(link => {
      (link.cause == cause or found.has(link.cause)) and not found.has(link.effect)
    })

    if next is not some(step) {
      proof cause_proofs.closed_set_has_all_effects(links, cause, found)
      return found
    }

    proof cause_proofs.link_extends_chain(links, cause, step)
    spec before = found
    found.add(step.effect)
    proof cause_proofs.count_is_less(
      links,
      link => not found.has(link.effect),
      link => not before.has(link.effect),
    )
  }
}

pub fn has_no_loop(links: [Link]) -> Bool {
  claim result == is_loop_free(links)

  links.all(link => not effects_of(links, link.effect).has(link.effect))
}

// Returns none if the new link would make a fault cause itself.
pub fn with_link(links: Links, link: Link) -> List<Link>? {
  claim (result is none) == (link.cause == link.effect or leads_to(links, link.effect, link.cause))
  claim if result is some(linked) {
    is_loop_free(linked)
      and every other: Link { linked.has(other) == (links.has(other) or other == link) }
  }

  if link.cause == link.effect or effects_of(links, link.effect).has(link.cause) { return none }
  if links.has(link) { return links }
  linked = links + [link]
  proof cause_proofs.new_link_makes_no_loop(links, link, linked)
  linked
}

// The faults along one chain of links from `cause` to `effect`, with both ends. If there's no such
// chain, that's just the cause.
pub fn chain(links: Links, cause: FaultId, effect: FaultId) -> List<FaultId> {
  var faults: List<FaultId> = [cause], last = cause
  while last != effect {
    step = links.first_where(link => {
      link.cause == last and (link.effect == effect or effects_of(links, link.effect).has(effect))
    }) else break

    last = step.effect
    faults.push(last)
  }

  faults
}
