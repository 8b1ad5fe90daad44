// What each rule in `State.rules` checks, under the same headings. Each function returns whether a
// change from `before` to `after` keeps its rule.
part of state

fn is_teacher(tx: Tx) -> Bool { tx.role >= Role.teacher.rank() }

// ## People's names

fn teacher_names_others(before: State, after: State, tx: Tx) -> Bool {
  after.names.all_changes(before.names, (member_id, _, _) => member_id == tx.user_id)
    or is_teacher(tx)
}

// The circle knows whose record is whose by its name, so another name would hand it over.
fn teacher_renames(before: State, after: State, tx: Tx) -> Bool {
  after.names.all_old_rows(before.names, _ => is_teacher(tx))
}

// This and the next aren't invariants or types, since a book that has such names has to open.
fn names_differ(before: State, after: State, tx: Tx) -> Bool {
  after.names.all_changes(before.names, (member_id, _, saved) => {
    name = saved else return true
    not is_in_circle(tx.members, member_id) or namesake(after, tx.members, member_id, name) is none
  })
}

fn names_show(before: State, after: State) -> Bool {
  after.names.all_new_values(before.names, it => copy it, name => not shows_nothing(name))
}

// ## Faults and their links

fn teacher_lists(before: State, after: State, tx: Tx) -> Bool {
  after.faults.all_changes(before.faults, (_, _, _) => is_teacher(tx))
    and (is_teacher(tx) or after.links == before.links)
}

// A fault that nobody has can still be what lets one of their faults explain another.
fn chains_stay(before: State, after: State) -> Bool {
  after.faults.all_changes(before.faults, (id, _, saved) => {
    saved is not none or before.links.all(into => before.links.all(onward => {
      into.effect != id
        or onward.cause != id
        or causes.effects_of(after.links, into.cause).has(onward.effect)
    }))
  })
}

// As with people's names, an older book may already have those that this and the next refuse.
fn fault_names_differ(before: State, after: State) -> Bool {
  after.faults.all_changes(before.faults, (id, previous, saved) => {
    saved is not some(fault)
      or previous?.name == fault.name
      or not fault_has_namesake(after, id, fault.name)
  })
}

fn fault_names_show(before: State, after: State) -> Bool {
  after.faults.all_new_values(before.faults, it => copy it.name, name => not shows_nothing(name))
}

// ## Notes

fn observers_note(before: State, after: State, tx: Tx) -> Bool {
  after.notes.all_changes(before.notes, (key, _, saved) => {
    stored = saved else return true
    tx.role >= Role.senior.rank()
      and stored.owner == key.0
      and stored.owner != tx.user_id
      and inside(stored).observer_id == tx.user_id
  })
}

fn authors_edit(before: State, after: State, tx: Tx) -> Bool {
  after.notes.all_changes(before.notes, (_, previous, saved) => {
    stored = previous else return true
    inside(stored).observer_id == tx.user_id or (is_teacher(tx) and saved is none)
  })
}

// The teacher can remove a mistake however old it is.
fn notes_are_recent(before: State, after: State, tx: Tx) -> Bool {
  were_recent = after.notes.all_changes(before.notes, (_, previous, saved) => {
    stored = previous else return true
    days.is_recent(inside(stored).day, tx.now) or (is_teacher(tx) and saved is none)
  })

  were_recent
    and after.notes.all_new_values(
      before.notes,
      it => inside(it).day,
      day => days.is_recent(day, tx.now),
    )
}

// ## Marks and the number of clear practices

fn observers_mark(before: State, after: State, tx: Tx) -> Bool {
  after.marks.all_changes(before.marks, (key, _, saved) => {
    (student_id, day, observer_id) = key
    (is_teacher(tx) and saved is none)
      or (tx.role >= Role.senior.rank()
        and observer_id == tx.user_id
        and student_id != tx.user_id
        and days.is_recent(day, tx.now))
  })
}

fn teacher_sets_number(before: State, after: State, tx: Tx) -> Bool {
  is_teacher(tx) or after.needed_practices == before.needed_practices
}

// ## Resolutions and personal words

fn teacher_judges(before: State, after: State, tx: Tx) -> Bool {
  after.resolutions.all_changes(before.resolutions, (_, _, _) => is_teacher(tx))
    and after.advice.all_changes(before.advice, (_, _, _) => is_teacher(tx))
}

// ## Pins

fn teacher_pins(before: State, after: State, tx: Tx) -> Bool {
  after.pins.all_changes(before.pins, (_, _, _) => is_teacher(tx))
}

// A pin that was left would only wait, and take over again when its fault returned. One with
// another owner isn't this student's, and the invariants refuse it.
fn resolving_unpins(before: State, after: State) -> Bool {
  after.resolutions.all_changes(before.resolutions, (key, _, saved) => {
    stored = saved else return true
    after.pins.get(key.0) is not some(pin)
      or pin.owner != key.0
      or inside(pin) != inside(stored).fault_id
  })
}
