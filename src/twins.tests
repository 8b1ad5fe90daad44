// No change makes two faults' names alike, or any name blank.
import calls { Edit }
import test_tabs { css }
import server/members
import server/private_rows { Private }
import server/rules
import server/saved_state
import server/scenarios { TestClient, anonymous, checkpoint, consistently }
import server/store
import ../share/causes { Link, Links }
import ../share/fault { Fault, FaultId }
import ./account { signed_in }
import ./common_faults { leaning, stance }
import ./faults { add_fault }
import ./main { play, play_on }
import ./morning { seen_by }
import ./notes { march, noting }
import ./people { id_of, renaming }
import ./record { Note }
import ./roles { Role }
import ./small_circle { new_circle }
import ./state { RecordKey, UserName }
import ./students { resolving }

with scenarios

const is_taken = "Another fault already has that name."

fn rename_fault(teacher: TestClient, id: FaultId, name: Str) {
  fault = teacher.send(Server.faults.one(id)).fault
  _ = teacher.send(Server.faults.update(id, Edit.of(fault, Fault { ..fault, name })))
}

test "no fault is added or renamed as another's twin, though one can be respelled" {
  play(() => {
    teacher = new_circle().teacher
    listed = teacher.send(Server.faults.list())
    for name in [
      "Narrow  stance",
      "Narrowstance",
      "Narrow\u{200b} stance",
      "\u{ff2e}arrow stance",
    ] {
      expect add_fault(teacher, name) fails e and e.message == is_taken
      expect rename_fault(teacher, leaning, name) fails e and e.message == is_taken
    }

    expect teacher.send(Server.faults.list()) == listed
    rename_fault(teacher, stance, "Narrow Stance")
    expect teacher.send(Server.faults.one(stance)).fault.name == "Narrow Stance"
  })
}

test "a name that shows as nothing is refused wherever one is entered, and no mail goes" {
  blank = each("\u{3164}", "\u{2800}")
  play(() => {
    circle = new_circle()
    (teacher, since) = (copy circle.teacher, checkpoint())
    for_fault = "Enter a name of up to 60 characters."
    expect add_fault(teacher, blank) fails e and e.message == for_fault
    expect rename_fault(teacher, leaning, blank) fails e and e.message == for_fault

    for_person = "Enter a name of up to 100 characters."
    expect anonymous()
        .send(Server.account.join(blank, "di@example.com", "a-password", none)) fails e
      and e.message == for_person
    expect teacher.send(Server.people.invite(blank, "di@example.com", :student)) fails e
      and e.message == for_person
    expect teacher.send(renaming(teacher, circle.ann_id, blank)) fails e and e.message == for_person
    expect teacher.send(Server.account.rename(Edit.of("Teacher", blank))) fails e
      and e.message == for_person
    expect consistently(20s, () => since.outgoing_calls("MAIL").is_empty())
  })
}

test "the forms say why a name that shows as nothing is refused" with test_tabs {
  play(() => {
    tab = new_circle().teacher.open_tab("/people")
    if each(true, false) {
      tab.click("Invite someone")
      tab.type("Their email", "di@example.com")
    } else {
      tab.click("Change Ann")
      tab.click("Rename")
    }

    tab.type("Their name", "\u{3164}")
    tab.press_in("Their name", "enter")
    expect tab.has_text(css("dialog form"), "Enter a name of up to 100 characters.")
  })
}

// ## An older book

// Some of State's tables, without the rules that would refuse these rows.
type OldBook {
  names: store.Table<Text, UserName> = store.Table(),
  faults: store.Table<FaultId, Fault> = store.Table(),
  last_fault_id: FaultId = 0,
  links: Links = [],
  notes: store.Table<RecordKey, Private<Note>> = store.Table(),
}

OldBook is store.Tables

OldBook is saved_state.Stored {
  keeps_members = true

  fn rules(_before: OldBook, _after: OldBook, edit _tx: saved_state.Tx) {}
}

const old_faults: List<Text> = [
  "Narrow stance",
  "Tense shoulders",
  "Raised elbows",
  "Narrow  stance",
  "\u{3164}",
  "\u{200b}",
]

const twin = 4

// The first three faults are a chain. Ed's name is blank, and he has the twin and the other two.
pub fn write_book_with_twins() {
  database = saved_state.Database<OldBook>.new()
  with saved_state.Store = database.open(state.store_options) {
    database.upkeep().run(() => {
      password = members.hash_password("a-password", database)
      database.change(rules.no_caller(), (book, tx) => {
        for name in old_faults {
          book.last_fault_id += 1
          book.faults.insert(book.last_fault_id, Fault { name, sign: "", cue: "" })
        }

        book.links = [Link { cause: 1, effect: 2 }, Link { cause: 2, effect: 3 }]
        ed = copy members.add_account(edit tx, "ed@example.com", password, database).id
        members.set_role(edit tx, ed, Role.student.rank(), members.allowed_by_app(), database)
        book.names.insert(ed, "\u{3164}")
        for fault_id in [2, 3, twin] {
          note = Note { id: tx.new_id(), fault_id, observer_id: "bo", day: march(1) }
          book.notes.insert((ed, note.id), Private(ed, note))
        }
      })
    })
  }
}

test "a book that already has twins and blank names works, and they can be mended" with test_tabs {
  play_on(:old_names, () => {
    (teacher, ed) = (signed_in("teacher"), signed_in("ed"))
    expect seen_by(ed) == "Tense shoulders"

    (ed_id, tab) = (id_of(teacher, "ed"), teacher.open_tab("/faults"))
    for id in 1..=old_faults.size {
      tab.visit("/faults/{id}")
      tab.click("Edit")
      tab.type("How to practice", "Step wider.")
      tab.click("Save")
      expect teacher.send(Server.faults.one(id)).fault
        == Fault { name: old_faults[id - 1], sign: "", cue: "Step wider." }
      teacher.send(noting(ed_id, id))
      teacher.send(resolving(teacher, ed_id, id))
    }

    expect ed.send(Server.morning.mine()).resolved.size == old_faults.size
    teacher.send(Server.people.set_role(ed_id, :senior))
    expect rename_fault(teacher, twin, "Narrow  Stance") fails e and e.message == is_taken
    rename_fault(teacher, twin, "Crossed feet")
    _ = teacher.send(renaming(teacher, ed_id, "Ed"))
    expect ed.send(Server.account.me()) == account.Me { name: "Ed", role: :senior }
    expect teacher.send(Server.faults.one(twin)).fault.name == "Crossed feet"
  })
}
