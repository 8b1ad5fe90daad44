// Few enough faults that generated links often meet.
pub type SmallId = Int where 1 <= it <= 6

pub fn links_of(pairs: [(Int, Int)]) -> Links {
  pairs.map(((cause, effect)) => Link { cause, effect })
}

// Tries each link in turn, as a teacher might, and keeps those that are accepted.
pub fn accepted(pairs: [(SmallId, SmallId)]) -> Links {
  var links: Links = []
  for (cause, effect) in pairs {
    links = with_link(links, Link { cause, effect }) else continue
  }

  links
}

// A slow model, which tries every chain. It only ends if there's no loop.
pub fn slowly_leads_to(links: [Link], cause: FaultId, effect: FaultId) -> Bool {
  links.any(link => {
    link.cause == cause and (link.effect == effect or slowly_leads_to(links, link.effect, effect))
  })
}

test "a fault's effects include those of its effects, in whatever order they were linked" {
  links = links_of([(3, 4), (2, 3), (1, 2), (5, 3)])
  expect effects_of(links, 1).keys().sorted() == [2, 3, 4]
  expect effects_of(links, 5).keys().sorted() == [3, 4]
  expect effects_of(links, 4).is_empty()
}

test "a link is refused if it closes a loop of any length, but not if it's a short cut" {
  links = links_of([(1, 2), (2, 3), (3, 4)])
  expect with_link(links, Link { cause: each(1, 2, 3, 4), effect: 1 }) is none
  expect with_link(links, Link { cause: 1, effect: 4 })?.size == 4
  expect with_link(links, Link { cause: 1, effect: 2 }) == links
}

test "links with a loop don't fit their type" {
  expect Links.of([Link { cause: 1, effect: 1 }]) is none
  expect Links.of([Link { cause: 1, effect: 2 }, Link { cause: 2, effect: 1 }]) is none
}

test "effects and chains match the slow model" (
  pairs: List<(SmallId, SmallId)>,
  cause: SmallId,
  effect: SmallId,
) {
  links = accepted(pairs)
  is_linked = slowly_leads_to(links, cause, effect)
  expect effects_of(links, cause).has(effect) == is_linked

  faults = chain(links, cause, effect)
  expect faults.first() == cause and faults.last() == if is_linked { effect } else { cause }
  for i in 1..faults.size {
    expect links.has(Link { cause: faults[i - 1], effect: faults[i] })
  }
}
