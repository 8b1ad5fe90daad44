// The lemmas behind the rules for ties, deleting a fault and resolving several. None of this is
// built.
part of record

spec fn comes_first(ids: [FaultId], one: FaultId, other: FaultId) -> Bool {
  ids.find(one) is some(earlier) and ids.find(other) is some(later) and earlier < later
}

// `sorted` has the notes that count, by day and then by fault.
proof fn first_in_order_wins(record: Record, sorted: [Note], winner: FaultId, loser: FaultId) {
  require every note in sorted { record.notes.has(note) and record.counts(note) }
  require every note in record.notes {
    if record.counts(note) { sorted.has(note) }
  }

  require every j in 0..sorted.size {
    every i in 0..j {
      (sorted[i].day, sorted[i].fault_id) <= (sorted[j].day, sorted[j].fault_id)
    }
  }

  require comes_first(sorted.map(note => note.fault_id), winner, loser)
  claim record.wins_tie(winner, loser)
}

// The links matter to a correction only by which open faults lead to which.
pub proof fn same_chains_same_correction(record: Record, links: Links, other_links: Links) {
  require every cause: FaultId {
    every effect: FaultId {
      if record.is_open(cause) and record.is_open(effect) {
        leads_to(links, cause, effect) == leads_to(other_links, cause, effect)
      }
    }
  }

  claim record.correction(links) == record.correction(other_links)

  open = record.open_faults()
  prove every fault in open {
    explained(links, open, fault) == explained(other_links, open, fault)
  }
}

// Settling all the notes of some faults leaves the other faults open, and in the same order.
pub proof fn settling_keeps_order(before: Record, after: Record, settled: [FaultId]) {
  require identical(after.notes, before.notes)
  require every note in before.notes {
    after.counts(note) == (before.counts(note) and not settled.has(note.fault_id))
  }

  claim identical(after.open_faults(), before.open_faults().filter(fault => not settled.has(fault)))

  (open, rest) = (after.open_faults(), before.open_faults().filter(fault => not settled.has(fault)))
  prove every fault: FaultId {
    after.is_open(fault) == (before.is_open(fault) and not settled.has(fault))
  }

  prove every j in 0..open.size {
    every i in 0..j { before.wins_tie(open[i], open[j]) }
  }

  prove every j in 0..rest.size {
    every i in 0..j { before.wins_tie(rest[i], rest[j]) }
  }

  prove every a: FaultId {
    every b: FaultId { not (before.wins_tie(a, b) and before.wins_tie(b, a)) }
  }

  same_members_sorted(open, rest, (a, b) => before.wins_tie(a, b))
}
