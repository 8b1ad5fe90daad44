// A remark is only lost if its author agrees to that.
import calls { Edit }
import test_tabs { BrowserTab, css }
import server/scenarios { wait }
import ./checklist { WayOut, on_anns_checklist, open_anns_checklist, take_way_out }
import ./common_faults { rushing }
import ./main { play }
import ./notes { Tick, march, noting }
import ./small_circle { Circle, new_circle }
import ./students

with scenarios, test_tabs

// The remark on each of a student's notes, as the teacher sees them, in the order of their faults.
fn Circle.remarks(self, student_id: Str) -> List<Text> {
  open = @page(student_id).open.sorted_by(fault => fault.id)
  open.flat_map(fault => fault.notes.map(note => copy note.remark))
}

fn tick_and_type(tab: BrowserTab, fault: Str, remark: Str) {
  tab.click(fault)
  tab.click("Remark on {fault}")
  tab.type("Remark on {fault}", remark)
}

test "Next, Finish and All students save every remark that's being typed" {
  play(() => {
    circle = new_circle()
    (id, way_out, heading) = each(
      (copy circle.ann_id, "Next: Cy", "Cy"),
      (copy circle.ann_id, "All students", "Practice notes"),
      (copy circle.cy_id, "Finish", "Practice notes"),
    )

    tab = circle.bo.open_tab("/notes/{id}")
    tick_and_type(tab, "Rushing", "In Cloud Hands")
    tick_and_type(tab, "Leaning", "To the left")
    tab.click(way_out)
    expect tab.texts(css("h1")) == [heading]
    expect circle.remarks(id) == ["To the left", "In Cloud Hands"]
  })
}

test "a remark that's too long keeps him on the checklist, with his text and the reason" {
  play(() => {
    circle = new_circle()
    tab = circle.bo.open_tab("/notes/{circle.ann_id}")
    tick_and_type(tab, "Rushing", "長".repeat(201))
    tick_and_type(tab, "Leaning", "To the left")
    for way_out in ["Next: Cy", "All students"] {
      tab.click(way_out)
      expect tab.texts(css("h1")) == ["Ann"] and tab.value("Remark on Rushing") == "長".repeat(201)
      expect tab.is_visible("Keep the remark to 200 characters.")
    }

    // Saving it doesn't then make the move that was stopped.
    tab.type("Remark on Rushing", "長".repeat(200))
    tab.click("Save")
    expect tab.texts(css("h1")) == ["Ann"]
    expect circle.remarks(circle.ann_id) == ["To the left", "長".repeat(200)]
  })
}

test "on a phone, the reason is brought into sight" {
  test_tabs.browser_only()
  play(() => {
    circle = new_circle()
    tab = circle.bo.open_tab("/notes/{circle.ann_id}")
    tab.resize(390, 800)
    tick_and_type(tab, "Rushing", "x".repeat(201))
    tab.click("All students")
    reason = tab.bounding_box(css(".field-error"))
    expect 0.0 < reason.y and reason.y + reason.height <= tab.bounding_box(css(".next-bar")).y
  })
}

test "he stays with his text while the server can't be reached, and then gets away" {
  play(() => {
    circle = new_circle()
    tab = circle.bo.open_tab("/notes/{circle.ann_id}")
    tick_and_type(tab, "Rushing", "In Cloud Hands")
    tab.set_network(:offline)
    tab.click("Next: Cy")
    wait(1m)
    expect tab.has_text(css(".fault-box form"), "The server can't be reached.")
    tab.set_network(:ok)
    wait(1m)
    expect tab.texts(css("h1")) == ["Ann"] and tab.value("Remark on Rushing") == "In Cloud Hands"
    tab.click("Next: Cy")
    expect tab.texts(css("h1")) == ["Cy"] and circle.remarks(circle.ann_id) == ["In Cloud Hands"]
  })
}

test "a slow save is waited for, even if it began with Save or Next is tapped again" {
  play(() => {
    circle = new_circle()
    tab = circle.bo.open_tab("/notes/{circle.ann_id}")
    tick_and_type(tab, "Rushing", "In Cloud Hands")
    tab.set_network(:late_request(3s))
    tab.click(each("Save", "Next: Cy"))
    wait(1s)
    tab.click("Next: Cy")
    wait(1m)
    expect tab.texts(css("h1")) == ["Cy"] and circle.remarks(circle.ann_id) == ["In Cloud Hands"]
  })
}

test "if he types again while he's waiting to leave, he stays until the next tap" {
  play(() => {
    circle = new_circle()
    tab = circle.bo.open_tab("/notes/{circle.ann_id}")
    tick_and_type(tab, "Leaning", "")
    tick_and_type(tab, "Rushing", "In Cloud Hands")
    tab.set_network(:late_request(3s))
    tab.click("Next: Cy")
    tab.type("Remark on Leaning", "To the left")
    tab.set_network(:ok)
    wait(10s)
    expect tab.value("Remark on Leaning") == "To the left"
    tab.click("Next: Cy")
    expect tab.texts(css("h1")) == ["Cy"]
    expect circle.remarks(circle.ann_id) == ["To the left", "In Cloud Hands"]
  })
}

test "a remark that he can begin while the next screen loads is saved, or stays in its field" {
  way_out = each("Next: Cy", "All students")
  play(() => {
    circle = new_circle()
    tab = circle.bo.open_tab("/notes/{circle.ann_id}")
    tab.click("Rushing")
    tab.set_network(:late_request(4s), only: "/_calls/notes/sheet")
    tab.click(way_out)
    wait(1s)
    expect tab.texts(css("h1")) == ["Ann"]
    can_type = tab.is_enabled("Remark on Rushing")
    if can_type {
      tab.click("Remark on Rushing")
      tab.type("Remark on Rushing", "In Cloud Hands")
    }

    wait(1m)
    has_stayed = tab.texts(css("h1")) == ["Ann"]
    kept = if has_stayed { [tab.value("Remark on Rushing")] } else { circle.remarks(circle.ann_id) }
    expect kept == [if can_type { "In Cloud Hands" } else { "" }] and (can_type or not has_stayed)
    expect circle.remarks(circle.cy_id).is_empty()
  })
}

test "the browser asks if Back would leave the app with a remark or a tick unsaved" {
  play(() => {
    circle = new_circle()
    tab = circle.bo.open_tab("/")
    tab.visit("/notes/{circle.ann_id}")
    if each(true, false) {
      tick_and_type(tab, "Rushing", "In Cloud Hands")
    } else {
      tab.set_network(:late_request(1s))
      tab.click("Rushing")
    }

    tab.back()
    wait(2s)
    expect tab.browser_messages() == ["Leave site?"]
  })
}

test "a remark is saved and he moves on, even if the reply is lost" {
  play(() => {
    circle = new_circle()
    tab = circle.bo.open_tab("/notes/{circle.ann_id}")
    tick_and_type(tab, "Rushing", "In Cloud Hands")
    tab.set_network(:lost_reply(1))
    tab.click("Next: Cy")
    wait(1m)
    expect tab.texts(css("h1")) == ["Cy"] and circle.remarks(circle.ann_id) == ["In Cloud Hands"]
  })
}

test "if the teacher removes the note as he leaves, he stays, and is shown why and his text" {
  play(() => {
    circle = new_circle()
    tab = circle.bo.open_tab("/notes/{circle.ann_id}")
    tick_and_type(tab, "Rushing", "In Cloud Hands")
    note_id = circle.page(circle.ann_id).open[0].notes[0].id
    tab.set_network(:late_request(2s))
    tab.click("Next: Cy")
    circle.teacher.send(Server.students.remove_note(circle.ann_id, note_id))
    wait(20s)
    expect tab.texts(css("h1")) == ["Ann"]
    expect tab.has_text(css("body"), "That note has been removed.")
    expect tab.has_text(css("body"), "In Cloud Hands")
  })
}

test "leaving doesn't save over a remark from his other device without asking" {
  play(() => {
    circle = new_circle()
    tab = circle.bo.open_tab("/notes/{circle.ann_id}")
    tick_and_type(tab, "Rushing", "In Cloud Hands")
    tick = Tick { student_id: circle.ann_id, fault_id: rushing, day: march(1) }
    _ = circle.bo.send(Server.notes.set_remark(tick, Edit.of("", "In the turns")))
    wait(each(0s, 5s))
    tab.click("Next: Cy")
    wait(5s)
    expect tab.texts(css("h1")) == ["Ann"] and circle.remarks(circle.ann_id) == ["In the turns"]
    tab.click("Keep mine")
    tab.click("Next: Cy")
    expect tab.texts(css("h1")) == ["Cy"] and circle.remarks(circle.ann_id) == ["In Cloud Hands"]
  })
}

test "switching to Chinese saves a remark, and he's asked in Chinese before it's deleted" {
  play(() => {
    circle = new_circle()
    tab = circle.bo.open_tab("/notes/{circle.ann_id}")
    tick_and_type(tab, "Rushing", "In Cloud Hands")
    tab.click("中文")
    expect circle.remarks(circle.ann_id) == ["In Cloud Hands"]
    tab.click("Rushing")
    expect tab.is_visible("要取消勾選「Rushing」，並刪除它的備註嗎？")
  })
}

test "unticking a box that has a remark asks first, whether that's saved or being typed" {
  is_saved = each(true, false)
  play(() => {
    circle = new_circle()
    tab = circle.bo.open_tab("/notes/{circle.ann_id}")
    tick_and_type(tab, "Rushing", "In Cloud Hands")
    if is_saved { tab.click("Save") }
    tab.click("Rushing")
    expect tab.is_visible("Untick Rushing and delete its remark?")
    tab.click("Cancel")
    expect tab.is_checked("Rushing")
    if not is_saved { expect tab.value("Remark on Rushing") == "In Cloud Hands" }
    expect circle.remarks(circle.ann_id) == [if is_saved { "In Cloud Hands" } else { "" }]

    tab.click("Rushing")
    tab.click("Untick it")
    expect not tab.is_checked("Rushing") and not tab.has_text(css("body"), "In Cloud Hands")
    expect circle.remarks(circle.ann_id).is_empty()
  })
}

test "agreeing after midnight doesn't untick the box of another day" {
  play(() => {
    circle = new_circle()
    circle.bo.send(noting(circle.ann_id, rushing))
    wait(6h + 59m)
    tab = circle.bo.open_tab("/notes/{circle.ann_id}?practice=yesterday")
    tick_and_type(tab, "Rushing", "In Cloud Hands")
    tab.click("Save")
    tab.click("Rushing")
    wait(3m)
    expect tab.has_text(css("hgroup"), "Monday, March 1, 2027")
    tab.click("Untick it")
    expect circle.remarks(circle.ann_id) == ["", "In Cloud Hands"]
  })
}

// ## Against a plain model

table Box | label: Str {
  leaning | "Leaning"
  rushing | "Rushing"
}

type Words = nothing | left | right | too_long
type Step = tap(Box, agrees: Bool) | write(Box, Words) | save(Box) | leave(WayOut)
type Steps = List<Step> where 6 <= it.size <= 16

// `typed` is none while the box has no field.
data ModelBox { is_ticked: Bool = false, saved: Text = "", typed: Text? = none }

table text_of(words: Words) -> Text {
  :nothing  => ""
  :left     => "To the left"
  :right    => "To the right"
  :too_long => "x".repeat(201)
}

fn ModelBox.save(edit self) {
  if @typed is some(text) and text.size <= 200 { (@saved, @typed) = (copy text, none) }
}

fn tap(tab: BrowserTab, edit model: ModelBox, box: Box, agrees: Bool) {
  has_remark = model.saved != "" or (model.typed else "") != ""
  tab.click(box.label)
  expect tab.is_visible("Untick it") == has_remark
  if has_remark {
    tab.click(if agrees { "Untick it" } else { "Cancel" })
  }

  if agrees or not has_remark { model = ModelBox { is_ticked: not model.is_ticked } }
}

fn write(tab: BrowserTab, edit model: ModelBox, box: Box, words: Words) {
  if not model.is_ticked { tap(tab, edit model, box, agrees: true) }
  if model.typed is none { tab.click("Remark on {box.label}") }
  model.typed = text_of(words)
  tab.type("Remark on {box.label}", text_of(words))
}

// If he gets away, this brings him back.
fn leave(tab: BrowserTab, edit model: List<ModelBox>, way_out: WayOut) {
  take_way_out(tab, way_out)
  stays = model.any(box => (box.typed else "").size > 200)
  expect (tab.texts(css("h1")) == ["Ann"]) == stays
  for edit box in model {
    if not stays or box.typed != box.saved { box.save() }
  }

  if not stays { open_anns_checklist(tab) }
}

test "whatever he does on a checklist, a remark is in its field or saved, unless he let it go" (
  steps: Steps,
) {
  set_time_limit(5m)
  play(() => {
    circle = new_circle()
    tab = on_anns_checklist(circle)
    var model = Box.all.map(_ => ModelBox {})
    for step in steps {
      match step {
        :tap(box, agrees) => tap(tab, edit model[Int(box)], box, agrees)
        :write(box, words) => write(tab, edit model[Int(box)], box, words)
        :save(box) => if model[Int(box)].typed is not none {
          tab.press_in("Remark on {box.label}", "enter")
          model[Int(box)].save()
        }
        :leave(way_out) => leave(tab, edit model, way_out)
      }

      expect circle.remarks(circle.ann_id)
        == model.filter(box => box.is_ticked).map(box => copy box.saved)
      for box in Box.all {
        expect tab.is_checked(box.label) == model[Int(box)].is_ticked
        if model[Int(box)].typed is some(text) { expect tab.value("Remark on {box.label}") == text }
      }
    }
  })
}
