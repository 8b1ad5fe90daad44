// What the server saves, and the rules that it follows. Rows are held in memory, and each change is
// synced to a log on disk before the reply is sent.
part state_proofs, state_rules

import time { Date }
import unicode
import server/members
import server/private_rows { Private }
import server/saved_state { Tx }
import server/store
import ../share/causes { Links }
import ../share/fault { Fault, FaultId }
import ./absence { NeededPractices }
import ./days
import ./names { fault_has_namesake, is_in_circle, namesake, shows_nothing }
import ./record { Advice, Note, Record, Resolution }
import ./roles { Role }

pub type UserName = Text
  where not it.is_blank() and it.char_count() <= 100, "Enter a name of up to 100 characters."

// No two faults' names differ only in capitals or outer spaces. Every book has kept to that, so it
// can be a unique index, which covers all the saved rows. An index of `names.key_of` couldn't hold
// an older book's namesakes, so the rules compare by that, and only when a name is given.
pub data FaultIndexes { name: store.Index<Text> }

pub FaultIndexes is store.Indexes<FaultId, Fault> {
  fn add_keys(edit self, _id: FaultId, fault: Fault) {
    @name.add_unique(unicode.name_key(fault.name))
  }
}

// A row of a student's record has the student's id and its own as its key, and the student as its
// owner.
pub type RecordKey = (Text, Text)

pub data NoteIndexes { sheet_row: store.Index<(Text, Text, Date)> }  // by observer, student and day

pub NoteIndexes is store.Indexes<RecordKey, Private<Note>> {
  fn add_keys(edit self, _key: RecordKey, stored: Private<Note>) {
    note = stored.read_for_index(@sheet_row)
    @sheet_row.add((note.observer_id, stored.owner, note.day))
  }
}

// The student, the day and the observer who watched their whole form. That's all there is to a
// mark, so nobody's can be saved twice.
pub type MarkKey = (Text, Date, Text)

pub type State {
  // By user id. Show these to others, and not email addresses.
  pub names: store.Table<Text, UserName> = store.Table(),
  pub faults: store.Table<FaultId, Fault, store.InMemory, FaultIndexes> = store.Table(),
  pub last_fault_id: FaultId = 0,  // A deleted fault's id is never used again.

  // The links are one value, so that its type can rule out a loop.
  pub links: Links = [],

  pub notes: store.Table<RecordKey, Private<Note>, store.InMemory, NoteIndexes> = store.Table(),
  pub resolutions: store.Table<RecordKey, Private<Resolution>> = store.Table(),
  pub advice: store.Table<Text, Private<Advice>> = store.Table(),  // by student
  pub pins: store.Table<Text, Private<FaultId>> = store.Table(),   // by student
  pub marks: store.Table<MarkKey, ()> = store.Table(),
  pub needed_practices: NeededPractices = 5,  // The clear practices after which a fault looks gone.
}

pub State is store.Tables

pub const database = saved_state.Database<State>.new()

// Users sign in with an email address that they've shown is theirs. Their session is in a cookie.
pub const store_options: saved_state.Options = saved_state.Options {
  members: members.Options {
    token_transport: :cookie,
    names: :confirmed_emails,
    top_role: Role.teacher.rank(),  // So that a teacher who leaves can be removed by another.
  },
}

pub State is saved_state.Stored {
  keeps_members = true
  keeps_jobs = true
  staff_role = Role.teacher.rank()

  // This runs after every change, whichever mutation, job or sign-up made it. If a rule is broken,
  // nothing is saved. A `proved require` has it proved that no change breaks the rule above it, and
  // only does so in this function. What each rule checks is in state_rules.stet.
  fn rules(before: State, after: State, edit tx: Tx) {
    // A new table won't compile until it's listed here.
    State {
      names: _,
      faults: _,
      last_fault_id: _,
      links: _,
      notes: _,
      resolutions: _,
      advice: _,
      pins: _,
      marks: _,
      needed_practices: _,
    } = after

    // ## People's names

    tx.guard_rule(
      "only the teacher adds or removes someone else's name",
      teacher_names_others(before, after, tx),
    )

    kept_names = tx.keeps_rule(
      "only the teacher changes or removes a name",
      teacher_renames(before, after, tx),
    )
    proved require kept_names

    tx.guard_rule(
      "nobody in the circle is given a name like another's",
      names_differ(before, after, tx),
    )

    tx.guard_rule("nobody is given a blank name", names_show(before, after))

    // ## Faults and their links

    kept_list = tx.keeps_rule(
      "only the teacher changes the faults and their links",
      teacher_lists(before, after, tx),
    )
    proved require kept_list

    kept_chains =
      tx.keeps_rule("deleting a fault breaks no chain between others", chains_stay(before, after))
    proved require kept_chains

    tx.guard_rule("no fault is given a name like another's", fault_names_differ(before, after))

    tx.guard_rule("no fault is given a blank name", fault_names_show(before, after))

    // ## Notes

    kept_observers = tx.keeps_rule(
      "only observers note faults, in their own name and about others",
      observers_note(before, after, tx),
    )
    proved require kept_observers

    kept_authors = tx.keeps_rule(
      "only its author changes a note, or the teacher removes it",
      authors_edit(before, after, tx),
    )
    proved require kept_authors

    kept_recent = tx.keeps_rule(
      "a note is only made or changed on its day or the next",
      notes_are_recent(before, after, tx),
    )
    proved require kept_recent

    // ## Marks and the number of clear practices

    kept_marks =
      tx.keeps_rule("a mark is made and removed as a tick is", observers_mark(before, after, tx))
    proved require kept_marks

    kept_number = tx.keeps_rule(
      "only the teacher sets the number of clear practices",
      teacher_sets_number(before, after, tx),
    )
    proved require kept_number

    // ## Resolutions and personal words

    kept_judging = tx.keeps_rule(
      "only the teacher resolves a fault or writes advice",
      teacher_judges(before, after, tx),
    )
    proved require kept_judging

    // ## Pins

    kept_pinning = tx.keeps_rule("only the teacher pins or unpins", teacher_pins(before, after, tx))
    proved require kept_pinning

    kept_unpinning =
      tx.keeps_rule("resolving a fault ends its pin", resolving_unpins(before, after))
    proved require kept_unpinning
  }

  // These are tested on the saved rows too, when a new release starts.
  fn invariants(before: State, after: State, edit checks: saved_state.Checks) {
    State {
      names: _,
      faults,
      last_fault_id: _,
      links,
      notes,
      resolutions,
      advice,
      pins,
      marks: _,
      needed_practices: _,
    } = after

    ends_exist = links.all(link => faults.has(link.cause) and faults.has(link.effect))
    checks.guard_rule("a link joins two faults that are on the list", ends_exist)

    // A record is read by its keys, so a row under another's key would be left out of it.
    are_filed = notes.all_changes(before.notes, (key, _, saved) => {
      saved is not some(stored) or key == (stored.owner, inside(stored).id)
    })
      and resolutions.all_changes(before.resolutions, (key, _, saved) => {
        saved is not some(stored) or key == (stored.owner, inside(stored).id)
      })
      and advice.all_changes(before.advice, (key, _, saved) => {
        saved is not some(stored) or key == stored.owner
      })
      and pins.all_changes(before.pins, (key, _, saved) => {
        saved is not some(stored) or key == stored.owner
      })

    kept_filing = checks.keeps_rule("a row is filed under its student and its own id", are_filed)
    proved require kept_filing

    ticks_once = notes.all_changes(before.notes, (key, previous, saved) => {
      stored = saved else return true
      (previous is some(was) and is_same_tick(was, stored)) or not after.repeats_a_tick(key, stored)
    })

    kept_once = checks.keeps_rule("one person's tick counts once", ticks_once)
    proved require kept_once

    are_listed = notes.all_new_values(before.notes, it => inside(it).fault_id, id => faults.has(id))
      and resolutions.all_new_values(
        before.resolutions,
        it => inside(it).fault_id,
        id => faults.has(id),
      )
    checks.guard_rule("a note or a resolution is of a listed fault", are_listed)

    records_keep_faults = faults.all_changes(
      before.faults,
      (id, _, saved) => saved is not none or not after.is_in_a_record(id),
    )
    checks.guard_rule("a fault that's in a record isn't deleted", records_keep_faults)

    pins_are_listed = pins.all_new_values(before.pins, it => inside(it), id => faults.has(id))
      and faults.all_changes(before.faults, (id, _, saved) => {
        saved is not none or pins.all().values().all(pin => inside(pin) != id)
      })

    checks.guard_rule("a pin is of a listed fault", pins_are_listed)
  }
}

// This reads every student's rows, so the claim in main.stet lets only the rules call it.
fn inside<T>(stored: Private<T>) -> read T {
  from stored

  claim never panics

  stored.read(private_rows.read_as(stored.owner)) else panic("its owner can read it")
}

fn is_same_tick(one: Private<Note>, other: Private<Note>) -> Bool {
  (a, b) = (inside(one), inside(other))
  one.owner == other.owner
    and a.observer_id == b.observer_id
    and a.day == b.day
    and a.fault_id == b.fault_id
}

// Whether another note is of the same fault in the same student, by the same person on the same
// day.
fn State.repeats_a_tick(self, key: RecordKey, stored: Private<Note>) -> Bool {
  claim result == @is_repeated_tick(key, stored)

  sheet_row = (copy inside(stored).observer_id, copy stored.owner, inside(stored).day)
  rows = @notes.all_with_key(it => it.sheet_row, sheet_row).to_list()
  prove every other_key: RecordKey {
    if @notes.row(other_key) is some(other) and is_same_tick(stored, other) {
      any row in rows { row.0 == other_key and identical(row.1, other) }
    }
  }

  rows.any(((other_key, other)) => other_key != key and is_same_tick(stored, other))
}

fn State.is_in_a_record(self, fault_id: FaultId) -> Bool {
  @notes.all().values().any(stored => inside(stored).fault_id == fault_id)
    or @resolutions.all().values().any(stored => inside(stored).fault_id == fault_id)
}
