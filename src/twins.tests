// No change makes two faults' names alike, or any name blank.
import calls { Edit }
import server/scenarios { TestClient, anonymous, checkpoint, consistently }
import ../share/fault { Fault, FaultId }
import ./account
import ./faults { add_fault }
import ./main { play }
import ./people { renaming }
import ./remarks { new_circle }

with scenarios

const stance = 1
const leaning = 6
const is_taken = "Another fault already has that name."

fn rename_fault(teacher: TestClient, id: FaultId, name: Str) {
  fault = teacher.send(Server.faults.one(id)).fault
  _ = teacher.send(Server.faults.update(id, Edit.of(fault, Fault { ..fault, name })))
}

test "no fault is added or renamed as another's twin, though one can be respelled" {
  play(() => {
    teacher = new_circle().teacher
    listed = teacher.send(Server.faults.list())
    for twin in [
      "Narrow  stance",
      "Narrowstance",
      "Narrow\u{200b} stance",
      "\u{ff2e}arrow stance",
    ] {
      expect add_fault(teacher, twin) fails e and e.message == is_taken
      expect rename_fault(teacher, leaning, twin) fails e and e.message == is_taken
    }

    expect teacher.send(Server.faults.list()) == listed
    rename_fault(teacher, stance, "Narrow Stance")
    expect teacher.send(Server.faults.one(stance)).fault.name == "Narrow Stance"
  })
}

test "a name that shows as nothing is refused wherever one is entered, and no mail goes" {
  blank = each("\u{3164}", "\u{2800}")
  play(() => {
    circle = new_circle()
    (teacher, since) = (copy circle.teacher, checkpoint())
    for_fault = "Enter a name of up to 60 characters."
    expect add_fault(teacher, blank) fails e and e.message == for_fault
    expect rename_fault(teacher, leaning, blank) fails e and e.message == for_fault

    for_person = "Enter a name of up to 100 characters."
    expect anonymous()
        .send(Server.account.join(blank, "di@example.com", "a-password", none)) fails e
      and e.message == for_person
    expect teacher.send(Server.people.invite(blank, "di@example.com", :student)) fails e
      and e.message == for_person
    expect teacher.send(renaming(teacher, circle.ann_id, blank)) fails e and e.message == for_person
    expect teacher.send(Server.account.rename(Edit.of("Teacher", blank))) fails e
      and e.message == for_person
    expect consistently(20s, () => since.outgoing_calls("MAIL").is_empty())
  })
}
