import ../share/causes { links_of }
import ./notes { march }

fn noted(id: Str, fault_id: FaultId, on: Int) -> Note {
  Note { id, fault_id, observer_id: "bo", day: march(on) }
}

test "a fault that's noted many times is open once, and the oldest comes first" {
  notes: List<Note> = [
    noted("a", 1, on: 2),
    noted("b", 1, on: 3),
    noted("c", 4, on: 2),
    noted("d", 2, on: 2),
    noted("e", 3, on: 1),
  ]

  record = Record { notes }
  expect record.open_faults() == [3, 1, 2, 4]
  expect record.correction([]) == 3
  expect record.correction(links_of([(4, 1)])) == 4
}

test "a resolution settles what was saved before it, and later notes for its day or the day before" {
  resolutions: List<Resolution> = [Resolution { id: "m", fault_id: 1, day: march(5) }]
  (note, is_open) = each(
    (noted("a", 1, on: 5), false),
    (noted("a", 1, on: 400), false),
    (noted("z", 1, on: 3), true),  // Only a clock that was set back gives this.
    (noted("z", 1, on: 4), false),
    (noted("z", 1, on: 5), false),
    (noted("z", 1, on: 6), true),
    (noted("a", 2, on: 4), true),
  )

  expect (Record { notes: [note], resolutions }.correction([]) is not none) == is_open
}

test "a fault that comes back doesn't win a tie by the notes that were settled" {
  notes: List<Note> = [noted("a", 1, on: 1), noted("b", 2, on: 2), noted("z", 1, on: 3)]
  resolutions: List<Resolution> = [Resolution { id: "m", fault_id: 1, day: march(2) }]
  expect Record { notes }.correction([]) == 1
  expect Record { notes, resolutions }.correction([]) == 2
}

test "a late note is listed under the resolution of its own day, and not the next day's" {
  notes: List<Note> = [noted("a", 1, on: 1), noted("c", 1, on: 2), noted("e", 1, on: 1)]
  resolutions: List<Resolution> = [
    Resolution { id: "b", fault_id: 1, day: march(1) },
    Resolution { id: "d", fault_id: 1, day: march(2) },
  ]

  record = Record { notes, resolutions }
  expect resolutions.map(it => record.notes_settled_by(it).map(note => copy note.id).join(" "))
    == ["a e", "c"]
}
