// What the server saves, and the rules that it follows. Rows are held in memory, and each change is
// synced to a log on disk before the reply is sent.
part state_proofs

import time { Date }
import unicode
import server/members
import server/private_rows { Private }
import server/saved_state
import server/store
import ../share/causes { Links }
import ../share/fault { Fault, FaultId }
import ./absence { NeededPractices }
import ./days
import ./names { has_twin_fault, is_in_circle, namesake, shows_nothing }
import ./record { Advice, Note, Record, Resolution }
import ./roles { Role }

pub type UserName = Text
  where not it.is_blank() and it.char_count() <= 100, "Enter a name of up to 100 characters."

// This holds in every book. The rules have a stricter test, for names that are given now.
pub data FaultIndexes { name: store.Index<Text> }

pub FaultIndexes is store.Indexes<FaultId, Fault> {
  fn add_keys(edit self, _id: FaultId, fault: Fault) {
    @name.add_unique(unicode.name_key(fault.name))
  }
}

// A row of a student's record has the student's id and its own as its key, and the student as its
// owner.
pub type RecordKey = (Text, Text)

pub data NoteIndexes { sheet_row: store.Index<(Text, Text, Date)> }  // by observer, student and day

pub NoteIndexes is store.Indexes<RecordKey, Private<Note>> {
  fn add_keys(edit self, _key: RecordKey, stored: Private<Note>) {
    note = stored.read_for_index(@sheet_row)
    @sheet_row.add((note.observer_id, stored.owner, note.day))
  }
}

// The student, the day and the observer who watched their whole form. That's all there is to a
// mark, so nobody's can be saved twice.
pub type MarkKey = (Text, Date, Text)

pub type State {
  // By user id. Show these to others, and not email addresses.
  pub names: store.Table<Text, UserName> = store.Table(),
  pub faults: store.Table<FaultId, Fault, store.InMemory, FaultIndexes> = store.Table(),
  pub last_fault_id: FaultId = 0,  // A deleted fault's id is never used again.

  // The links are one value, so that its type can rule out a loop.
  pub links: Links = [],

  pub notes: store.Table<RecordKey, Private<Note>, store.InMemory, NoteIndexes> = store.Table(),
  pub resolutions: store.Table<RecordKey, Private<Resolution>> = store.Table(),
  pub advice: store.Table<Text, Private<Advice>> = store.Table(),  // by student
  pub pins: store.Table<Text, Private<FaultId>> = store.Table(),   // by student
  pub marks: store.Table<MarkKey, ()> = store.Table(),
  pub needed_practices: NeededPractices = 5,  // The clear practices after which a fault looks gone.
}

pub State is store.Tables

pub const database = saved_state.Database<State>.new()

// Users sign in with an email address that they've shown is theirs. Their session is in a cookie.
pub const store_options: saved_state.Options = saved_state.Options {
  members: members.Options {
    token_transport: :cookie,
    names: :confirmed_emails,
    top_role: Role.teacher.rank(),  // So that a teacher who leaves can be removed by another.
  },
}

pub State is saved_state.Stored {
  keeps_members = true
  keeps_jobs = true
  staff_role = Role.teacher.rank()

  // This runs after every change, whichever mutation, job or sign-up made it. If a rule is broken,
  // nothing is saved. A `proved require` has it proved that no change breaks the rule above it.
  fn rules(before: State, after: State, edit tx: saved_state.Tx) {
    State {
      names,
      faults,
      last_fault_id: _,
      links,
      notes,
      resolutions,
      advice,
      pins,
      marks,
      needed_practices,
    } = after

    is_teacher = tx.role >= Role.teacher.rank()

    only_own_name = names.all_changes(before.names, (member_id, _, _) => member_id == tx.user_id)
    tx.guard_rule(
      "only the teacher adds or removes someone else's name",
      only_own_name or is_teacher,
    )

    // The circle knows whose record is whose by its name, so another name would hand it over.
    teacher_renames = names.all_old_rows(before.names, _ => is_teacher)
    kept_names = tx.keeps_rule("only the teacher changes or removes a name", teacher_renames)
    proved require kept_names

    // These three aren't invariants or types, since a book that already has such names has to open.
    names_differ = names.all_changes(before.names, (member_id, _, saved) => {
      name = saved else return true
      not is_in_circle(tx.members, member_id)
        or namesake(after, tx.members, member_id, name) is none
    })

    tx.guard_rule("nobody in the circle is given a name like another's", names_differ)

    faults_differ = faults.all_changes(before.faults, (id, previous, saved) => {
      saved is not some(fault)
        or previous?.name == fault.name
        or not has_twin_fault(after, id, fault.name)
    })

    tx.guard_rule("no fault is given a name like another's", faults_differ)

    names_show = names.all_new_values(before.names, it => copy it, name => not shows_nothing(name))
      and faults.all_new_values(before.faults, it => copy it.name, name => not shows_nothing(name))
    tx.guard_rule("nobody and no fault is given a blank name", names_show)

    teacher_lists = faults.all_changes(before.faults, (_, _, _) => is_teacher)
      and (is_teacher or links == before.links)
    kept_list = tx.keeps_rule("only the teacher changes the faults and their links", teacher_lists)
    proved require kept_list

    // A fault that nobody has can still be what lets one of their faults explain another.
    chains_stay = faults.all_changes(before.faults, (id, _, saved) => {
      saved is not none or before.links.all(into => before.links.all(onward => {
        into.effect != id
          or onward.cause != id
          or causes.effects_of(links, into.cause).has(onward.effect)
      }))
    })

    kept_chains = tx.keeps_rule("deleting a fault breaks no chain between others", chains_stay)
    proved require kept_chains

    teacher_judges = resolutions.all_changes(before.resolutions, (_, _, _) => is_teacher)
      and advice.all_changes(before.advice, (_, _, _) => is_teacher)
    kept_judging =
      tx.keeps_rule("only the teacher resolves a fault or writes advice", teacher_judges)
    proved require kept_judging

    teacher_pins = pins.all_changes(before.pins, (_, _, _) => is_teacher)
    kept_pinning = tx.keeps_rule("only the teacher pins or unpins", teacher_pins)
    proved require kept_pinning

    // A pin that was left would only wait, and take over again when its fault returned. One with
    // another owner isn't this student's, and the invariants refuse it.
    resolving_unpins = resolutions.all_changes(before.resolutions, (key, _, saved) => {
      stored = saved else return true
      pins.get(key.0) is not some(pin)
        or pin.owner != key.0
        or inside(pin) != inside(stored).fault_id
    })

    kept_unpinning = tx.keeps_rule("resolving a fault ends its pin", resolving_unpins)
    proved require kept_unpinning

    observers_note = notes.all_changes(before.notes, (key, _, saved) => {
      stored = saved else return true
      tx.role >= Role.senior.rank()
        and stored.owner == key.0
        and stored.owner != tx.user_id
        and inside(stored).observer_id == tx.user_id
    })

    kept_observers = tx.keeps_rule(
      "only observers note faults, in their own name and about others",
      observers_note,
    )
    proved require kept_observers

    authors_edit = notes.all_changes(before.notes, (_, previous, saved) => {
      stored = previous else return true
      inside(stored).observer_id == tx.user_id or (is_teacher and saved is none)
    })

    kept_authors =
      tx.keeps_rule("only its author changes a note, or the teacher removes it", authors_edit)
    proved require kept_authors

    // The teacher can remove a mistake however old it is.
    are_recent = notes.all_changes(before.notes, (_, previous, saved) => {
      stored = previous else return true
      days.is_recent(inside(stored).day, tx.now) or (is_teacher and saved is none)
    })
      and notes.all_new_values(
        before.notes,
        it => inside(it).day,
        day => days.is_recent(day, tx.now),
      )

    kept_recent = tx.keeps_rule("a note is only made or changed on its day or the next", are_recent)
    proved require kept_recent

    observers_mark = marks.all_changes(before.marks, (key, _, saved) => {
      (student_id, day, observer_id) = key
      (is_teacher and saved is none)
        or (tx.role >= Role.senior.rank()
          and observer_id == tx.user_id
          and student_id != tx.user_id
          and days.is_recent(day, tx.now))
    })

    kept_marks = tx.keeps_rule("a mark is made and removed as a tick is", observers_mark)
    proved require kept_marks

    teacher_sets = is_teacher or needed_practices == before.needed_practices
    kept_number = tx.keeps_rule("only the teacher sets the number of clear practices", teacher_sets)
    proved require kept_number
  }

  // These are tested on the saved rows too, when a new release starts.
  fn invariants(before: State, after: State, edit checks: saved_state.Checks) {
    State {
      names: _,
      faults,
      last_fault_id: _,
      links,
      notes,
      resolutions,
      advice,
      pins,
      marks: _,
      needed_practices: _,
    } = after

    ends_exist = links.all(link => faults.has(link.cause) and faults.has(link.effect))
    checks.guard_rule("a link joins two faults that are on the list", ends_exist)

    // A record is read by its keys, so a row under another's key would be left out of it.
    are_filed = notes.all_changes(before.notes, (key, _, saved) => {
      saved is not some(stored) or key == (stored.owner, inside(stored).id)
    })
      and resolutions.all_changes(before.resolutions, (key, _, saved) => {
        saved is not some(stored) or key == (stored.owner, inside(stored).id)
      })
      and advice.all_changes(before.advice, (key, _, saved) => {
        saved is not some(stored) or key == stored.owner
      })
      and pins.all_changes(before.pins, (key, _, saved) => {
        saved is not some(stored) or key == stored.owner
      })

    kept_filing = checks.keeps_rule("a row is filed under its student and its own id", are_filed)
    proved require kept_filing

    ticks_once = notes.all_changes(before.notes, (key, previous, saved) => {
      stored = saved else return true
      (previous is some(was) and is_same_tick(was, stored)) or not after.has_twin(key, stored)
    })

    kept_once = checks.keeps_rule("one person's tick counts once", ticks_once)
    proved require kept_once

    are_listed = notes.all_new_values(before.notes, it => inside(it).fault_id, id => faults.has(id))
      and resolutions.all_new_values(
        before.resolutions,
        it => inside(it).fault_id,
        id => faults.has(id),
      )
    checks.guard_rule("a note or a resolution is of a listed fault", are_listed)

    records_keep_faults = faults.all_changes(
      before.faults,
      (id, _, saved) => saved is not none or not after.is_in_a_record(id),
    )
    checks.guard_rule("a fault that's in a record isn't deleted", records_keep_faults)

    pins_are_listed = pins.all_new_values(before.pins, it => inside(it), id => faults.has(id))
      and faults.all_changes(before.faults, (id, _, saved) => {
        saved is not none or pins.all().values().all(pin => inside(pin) != id)
      })

    checks.guard_rule("a pin is of a listed fault", pins_are_listed)
  }
}

// This reads every student's rows, so the claim in main.stet lets only the rules call it.
fn inside<T>(stored: Private<T>) -> read T {
  from stored

  claim never panics

  stored.read(private_rows.read_as(stored.owner)) else panic("its owner can read it")
}

fn is_same_tick(one: Private<Note>, other: Private<Note>) -> Bool {
  (a, b) = (inside(one), inside(other))
  one.owner == other.owner
    and a.observer_id == b.observer_id
    and a.day == b.day
    and a.fault_id == b.fault_id
}

// Whether another note is of the same fault in the same student, by the same person on the same
// day.
fn State.has_twin(self, key: RecordKey, stored: Private<Note>) -> Bool {
  claim result == @is_twinned(key, stored)

  sheet_row = (copy inside(stored).observer_id, copy stored.owner, inside(stored).day)
  rows = @notes.all_with_key(it => it.sheet_row, sheet_row).to_list()
  prove every other_key: RecordKey {
    if @notes.row(other_key) is some(other) and is_same_tick(stored, other) {
      any row in rows { row.0 == other_key and identical(row.1, other) }
    }
  }

  rows.any(((other_key, other)) => other_key != key and is_same_tick(stored, other))
}

fn State.is_in_a_record(self, fault_id: FaultId) -> Bool {
  @notes.all().values().any(stored => inside(stored).fault_id == fault_id)
    or @resolutions.all().values().any(stored => inside(stored).fault_id == fault_id)
}
