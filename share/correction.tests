import ./causes { SmallId, accepted, links_of, slowly_leads_to }

test "there's no correction when nothing is open" { expect choose(links_of([(1, 2)]), []) is none }

test "the fault that explains the most others wins, and not the one with the most links" {
  // Fault 1 leads to three faults, of which one is open. Fault 5 has one link, and explains two.
  links = links_of([(1, 2), (1, 3), (1, 4), (5, 6), (6, 7)])
  expect choose(links, [1, 2, 7, 6, 5]) == 5
}

test "a cause wins over its effect, even by way of a fault that nobody saw" {
  expect choose(links_of([(1, 2), (2, 3)]), [3, 1]) == 1
}

test "a cause that isn't open is never chosen" {
  expect choose(links_of([(1, 2), (1, 3)]), [3, 2]) == 3
}

test "a fault that's reached by two chains is counted once" {
  links = links_of([(1, 2), (1, 3), (2, 4), (3, 4), (5, 6), (5, 7)])
  expect choose(links, [1, 4, 5, 6, 7]) == 5
}

test "a tie goes to the first" {
  links = links_of([(1, 3), (2, 3)])
  expect choose(links, [3, 2, 1]) == 2 and choose(links, [3, 1, 2]) == 1
}

test "a pin wins over the count and the tie-break" {
  expect choose_with_pin(links_of([(1, 2)]), [1, 2, 3], 3) == 3
  expect choose_with_pin([], [1, 2], 2) == 2
}

test "a pin does nothing while its fault isn't open" {
  expect choose_with_pin([], [1, 2], 3) == 1 and choose_with_pin([], [], 3) is none
}

test "a pin does nothing while a cause is open, even by way of a fault that nobody saw" {
  links = links_of([(1, 2), (2, 3), (4, 5), (4, 6)])
  expect choose_with_pin(links, [1, 3, 4, 5, 6], 3) == 4
  expect choose_with_pin(links, [3, 4, 5, 6], 3) == 3
}

test "the choice matches a slow model" (pairs: List<(SmallId, SmallId)>, seen: List<SmallId>) {
  (links, open) = (accepted(pairs), Set.of(seen.map(id => Int(id))).keys())
  var best: Int? = none, most = -1
  for fault in open {
    if open.any(other => slowly_leads_to(links, other, fault)) { continue }
    count = open.count(other => slowly_leads_to(links, fault, other))
    if count > most { (best, most) = (some(fault), count) }
  }

  expect choose(links, open) == best
}
