// A remark is only lost if its author agrees to that.
import test_tabs { BrowserTab, css }
import server/scenarios { TestClient, wait }
import ./account { signed_in }
import ./common_faults
import ./main { play }
import ./notes { Tick, march, noting }
import ./people { invited }
import ./students

with scenarios, test_tabs

data Circle { teacher: TestClient, bo: TestClient, ann_id: Text, cy_id: Text }

fn new_circle() -> Circle {
  teacher = signed_in("teacher")
  teacher.send(Server.common_faults.load(:english))
  Circle { teacher, bo: invited("Bo", :senior).0, ann_id: invited("Ann").1, cy_id: invited("Cy").1 }
}

// The remark on each of a student's notes, as the teacher sees them, in the order of their faults.
fn Circle.remarks(self, student_id: Str) -> List<Text> {
  open = @teacher.send(Server.students.page(student_id)).open.sorted_by(fault => fault.id)
  open.flat_map(fault => fault.notes.map(note => copy note.remark))
}

fn tick_and_type(tab: BrowserTab, fault: Str, remark: Str) {
  tab.click(fault)
  tab.click("Remark on {fault}")
  tab.type("Remark on {fault}", remark)
}

test "Next, Finish and All students save every remark that's being typed" {
  play(() => {
    circle = new_circle()
    (id, way_out, heading) = each(
      (copy circle.ann_id, "Next: Cy", "Cy"),
      (copy circle.ann_id, "All students", "Practice notes"),
      (copy circle.cy_id, "Finish", "Practice notes"),
    )

    tab = circle.bo.open_tab("/notes/{id}")
    tick_and_type(tab, "Rushing", "In Cloud Hands")
    tick_and_type(tab, "Leaning", "To the left")
    tab.click(way_out)
    expect tab.texts(css("h1")) == [heading]
    expect circle.remarks(id) == ["To the left", "In Cloud Hands"]
  })
}

test "a remark that's too long keeps him on the checklist, with his text and the reason" {
  play(() => {
    circle = new_circle()
    tab = circle.bo.open_tab("/notes/{circle.ann_id}")
    tick_and_type(tab, "Rushing", "長".repeat(201))
    tick_and_type(tab, "Leaning", "To the left")
    for way_out in ["Next: Cy", "All students"] {
      tab.click(way_out)
      expect tab.texts(css("h1")) == ["Ann"] and tab.value("Remark on Rushing") == "長".repeat(201)
      expect tab.is_visible("Keep the remark to 200 characters.")
    }

    // Saving it doesn't then make the move that was stopped.
    tab.type("Remark on Rushing", "長".repeat(200))
    tab.click("Save")
    expect tab.texts(css("h1")) == ["Ann"]
    expect circle.remarks(circle.ann_id) == ["To the left", "長".repeat(200)]
  })
}

test "unticking a box that has a remark asks first, whether that's saved or being typed" {
  is_saved = each(true, false)
  play(() => {
    circle = new_circle()
    tab = circle.bo.open_tab("/notes/{circle.ann_id}")
    tick_and_type(tab, "Rushing", "In Cloud Hands")
    if is_saved { tab.click("Save") }
    tab.click("Rushing")
    expect tab.is_visible("Untick Rushing and delete its remark?")
    tab.click("Cancel")
    expect tab.is_checked("Rushing")
    if not is_saved { expect tab.value("Remark on Rushing") == "In Cloud Hands" }
    expect circle.remarks(circle.ann_id) == [if is_saved { "In Cloud Hands" } else { "" }]

    tab.click("Rushing")
    tab.click("Untick it")
    expect not tab.is_checked("Rushing") and not tab.has_text(css("body"), "In Cloud Hands")
    expect circle.remarks(circle.ann_id).is_empty()
  })
}
