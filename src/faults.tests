import calls { ExportCall }
import test_tabs { css }
import server/scenarios { TestClient }
import ./account { signed_in }
import ./common_faults { bobbing, double_weight, looking_down, rushing }
import ./links
import ./main { play }
import ./morning { seen_by }
import ./notes { noting }
import ./people { invited }
import ./small_circle { Circle, new_circle }

with scenarios

pub fn add_fault(teacher: TestClient, name: Str) -> FaultId {
  teacher.send(Server.faults.add(Fault { name, sign: "", cue: "Practice for {name}." }))
}

// The call that the teacher's screen would make, if she opened it now.
pub fn deleting(teacher: TestClient, id: FaultId) -> ExportCall<()> {
  Server.faults.delete(Seen.of(teacher.send(Server.faults.one(id))))
}

test "the teacher adds a fault, edits it and deletes it" with test_tabs {
  play(() => {
    tab = signed_in("teacher").open_tab("/faults")
    tab.click("Add a fault")
    tab.type("Fault name", "Tense sholders")
    tab.type("Part of the body", "arms")
    tab.type("How to practice", "Let the elbows hang.")
    tab.click("Save")
    expect tab.texts(css("hgroup > *")) == ["Tense sholders", "Shoulders and arms"]
    expect tab.is_visible("Let the elbows hang.")

    tab.click("Edit")
    tab.type("Fault name", "Tense shoulders")
    tab.click("Save")
    tab.click("All faults")
    expect tab.texts(css(".areas h2, .areas a")) == ["Shoulders and arms", "Tense shoulders"]

    tab.click("Tense shoulders")
    tab.click("Delete")
    tab.click("Delete it")
    expect tab.address() == "/faults" and tab.count(css(".areas a")) == 0
  })
}

test "a name that's blank or taken is explained, and what was typed stays" with test_tabs {
  play(() => {
    teacher = signed_in("teacher")
    _ = add_fault(teacher, "Narrow stance")
    tab = teacher.open_tab("/faults")
    tab.click("Add a fault")
    tab.type("What to look for", "Feet on one line")
    tab.type("Fault name", "\u{3000}")  // This is the wide space that a Chinese keyboard types.
    tab.click("Save")
    expect tab.is_visible("Enter a name of up to 60 characters.")
    tab.type("Fault name", "narrow STANCE ")
    tab.click("Save")
    expect tab.is_visible("Another fault already has that name.")
    expect tab.value("What to look for") == "Feet on one line"
  })
}

test "a fault can't be given a name that has only zero-width characters" {
  play(() => {
    teacher = signed_in("teacher")
    ListedFault { id, fault } = teacher.send(Server.faults.one(add_fault(teacher, "Rushing")))
    blank = Fault { ..fault, name: each("\u{200b}", " \u{2060}") }
    expect teacher.send(Server.faults.add(blank)) fails e and e.field == "name"
    expect teacher.send(Server.faults.update(id, Edit.of(fault, blank))) fails e
      and e.field == "name"
  })
}

test "a fault is added once, whatever the network does" with test_tabs {
  play(() => {
    teacher = signed_in("teacher")
    tab = teacher.open_tab("/faults")
    tab.click("Add a fault")
    tab.type("Fault name", "Rushing")
    tab.set_network(each(:lost_request(1), :lost_reply(1)))
    tab.click("Save")
    scenarios.wait(45s)
    expect tab.address() == "/faults/1" and teacher.send(Server.faults.list()).size == 1
  })
}

test "a screen that's out of date can't overwrite a fault or delete it" {
  play(() => {
    teacher = signed_in("teacher")
    id = add_fault(teacher, "Rushing")
    seen = teacher.send(Server.faults.one(id))
    renaming = Edit.of(seen.fault, Fault { ..seen.fault, name: "Hurrying" })
    _ = teacher.send(Server.faults.update(id, renaming))
    stale = Edit.of(seen.fault, Fault { ..seen.fault, name: "Racing" })
    expect teacher.send(Server.faults.update(id, stale)) fails e and e.code == "changed_elsewhere"
    expect teacher.send(Server.faults.delete(Seen.of(seen))) fails e
      and e.code == "changed_elsewhere"
  })
}

test "a senior member can read the list and can't change it, and a student can do neither" {
  play(() => {
    _ = add_fault(signed_in("teacher"), "Rushing")
    (senior, student) = (invited("bo", :senior).0, invited("ann").0)
    expect senior.send(Server.faults.list()).map(it => copy it.fault.name) == ["Rushing"]
    expect student.send(Server.faults.list()) fails e and e.kind is :forbidden
    expect add_fault(each(copy senior, copy student), "Slump") fails e and e.kind is :forbidden
  })
}

test "a fault between two others isn't deleted until the teacher has changed its links"
    with test_tabs {
  play(() => {
    Circle { teacher, ann, bo, ann_id, .. } = new_circle()
    for fault in [rushing, bobbing] { bo.send(noting(ann_id, fault)) }
    tab = teacher.open_tab("/faults/{double_weight}")
    tab.click("Delete")
    tab.click("Delete it")
    expect seen_by(ann) == "Rushing"
    expect tab.has_text(
      css("body"),
      "That fault has both a cause and an effect. Change its links before you delete it.",
    )

    for change in [
      deleting(teacher, looking_down),
      Server.links.add(rushing, bobbing),
      Server.links.remove(double_weight, bobbing),
      deleting(teacher, double_weight),
    ] {
      teacher.send(change)
      expect seen_by(ann) == "Rushing"
    }

    expect teacher.send(Server.faults.list()).size == 11
  })
}
