// A book from before names that are alike or blank were refused.
import test_tabs
import server/members
import server/private_rows { Private }
import server/rules
import server/saved_state
import server/scenarios
import server/store
import ../share/causes { Link, Links }
import ../share/fault { Fault, FaultId }
import ./account { signed_in }
import ./faults
import ./main { play_on }
import ./morning { seen_by }
import ./names { fault_is_taken, rename_fault }
import ./notes { march, noting }
import ./people { id_of, renaming }
import ./record { Note }
import ./roles { Role }
import ./state { RecordKey, UserName }
import ./students { resolving }

with scenarios

// Some of State's tables, without the rules that would refuse these rows.
type OldBook {
  names: store.Table<Text, UserName> = store.Table(),
  faults: store.Table<FaultId, Fault> = store.Table(),
  last_fault_id: FaultId = 0,
  links: Links = [],
  notes: store.Table<RecordKey, Private<Note>> = store.Table(),
}

OldBook is store.Tables

OldBook is saved_state.Stored {
  keeps_members = true

  fn rules(_before: OldBook, _after: OldBook, edit _tx: saved_state.Tx) {}
}

const old_faults: List<Text> = [
  "Narrow stance",
  "Tense shoulders",
  "Raised elbows",
  "Narrow  stance",
  "\u{3164}",
  "\u{200b}",
]

const namesake = 4

// The first three faults are a chain. Ed's name is blank, and he has the stance's namesake and the
// other two.
pub fn write_old_names() {
  database = saved_state.Database<OldBook>.new()
  with saved_state.Store = database.open(state.store_options) {
    database.upkeep().run(() => {
      password = members.hash_password("a-password", database)
      database.change(rules.no_caller(), (book, tx) => {
        for name in old_faults {
          book.last_fault_id += 1
          book.faults.insert(book.last_fault_id, Fault { name, sign: "", cue: "" })
        }

        book.links = [Link { cause: 1, effect: 2 }, Link { cause: 2, effect: 3 }]
        ed = copy members.add_account(edit tx, "ed@example.com", password, database).id
        members.set_role(edit tx, ed, Role.student.rank(), members.allowed_by_app(), database)
        book.names.insert(ed, "\u{3164}")
        for fault_id in [2, 3, namesake] {
          note = Note { id: tx.new_id(), fault_id, observer_id: "bo", day: march(1) }
          book.notes.insert((ed, note.id), Private(ed, note))
        }
      })
    })
  }
}

test "a book that already has namesakes and blank names works, and they can be mended"
    with test_tabs {
  play_on(:old_names, () => {
    (teacher, ed) = (signed_in("teacher"), signed_in("ed"))
    expect seen_by(ed) == "Tense shoulders"

    (ed_id, tab) = (id_of(teacher, "ed"), teacher.open_tab("/faults"))
    for id in 1..=old_faults.size {
      tab.visit("/faults/{id}")
      tab.click("Edit")
      tab.type("How to practice", "Step wider.")
      tab.click("Save")
      expect teacher.send(Server.faults.one(id)).fault
        == Fault { name: old_faults[id - 1], sign: "", cue: "Step wider." }
      teacher.send(noting(ed_id, id))
      teacher.send(resolving(teacher, ed_id, id))
    }

    expect ed.send(Server.morning.mine()).resolved.size == old_faults.size
    teacher.send(Server.people.set_role(ed_id, :senior))
    expect rename_fault(teacher, namesake, "Narrow  Stance") fails e and e.message == fault_is_taken
    rename_fault(teacher, namesake, "Crossed feet")
    _ = teacher.send(renaming(teacher, ed_id, "Ed"))
    expect ed.send(Server.account.me()) == account.Me { name: "Ed", role: :senior }
    expect teacher.send(Server.faults.one(namesake)).fault.name == "Crossed feet"
  })
}
