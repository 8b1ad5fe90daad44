// A tick or a mark is saved for its student, or its author is told so before they leave.
import calls { Edit }
import test_server
import test_tabs { BrowserTab, css }
import server/scenarios { move_clock, wait }
import ./account { sign_in_by_form }
import ./checklist { WayOut, on_anns_checklist, take_way_out }
import ./common_faults { leaning, looking_down, rushing, stance }
import ./faults { deleting }
import ./main { play }
import ./morning { seen_by }
import ./notes { SheetRow, march, marked, marking, noting }
import ./ready
import ./small_circle { Circle, new_circle }

with scenarios, test_tabs

const watched = "I watched their whole form"
const three_faults: List<Text> = ["Narrow stance", "Leaning", "Rushing"]

fn open_faults(circle: Circle, student_id: Str) -> List<Int> {
  circle.page(student_id).open.map(it => it.id).sorted()
}

fn is_told_unsaved(tab: BrowserTab, box: Str) -> Bool {
  tab.has_text(css("body"), "Your change to “{box}” wasn't saved for Ann.")
}

test "with no signal for a minute, he stays on Ann's checklist, and ticks her faults again" {
  play(() => {
    circle = new_circle()
    tab = on_anns_checklist(circle)
    tab.set_network(:offline)
    for fault in three_faults { tab.click(fault) }
    tab.click("Next: Cy")
    wait(1m)
    tab.set_network(:ok)
    wait(10s)
    expect tab.texts(css("h1")) == ["Ann"] and open_faults(circle, circle.ann_id).is_empty()
    for fault in three_faults {
      expect not tab.is_checked(fault) and is_told_unsaved(tab, fault)
    }

    for fault in three_faults { tab.click(fault) }
    tab.click("Next: Cy")
    expect tab.texts(css("h1")) == ["Cy"] and not tab.has_text(css("body"), "wasn't saved")
    expect seen_by(circle.ann) == "Narrow stance"
    expect open_faults(circle, circle.cy_id).is_empty()
  })
}

test "if the signal is back after ten seconds, his ticks are saved and he goes on" {
  play(() => {
    circle = new_circle()
    tab = on_anns_checklist(circle)
    tab.set_network(:offline)
    for fault in three_faults { tab.click(fault) }
    tab.click("Next: Cy")
    wait(10s)
    tab.set_network(:ok)
    wait(10s)
    expect tab.texts(css("h1")) == ["Cy"] and tab.count(test_tabs.role(:alert)) == 0
    expect open_faults(circle, circle.ann_id) == [stance, leaning, rushing]
  })
}

test "a fault that he saw today doesn't look gone for a tick that was lost after his mark" {
  play(() => {
    circle = new_circle()
    _ = circle.teacher.send(Server.ready.set_needed(Edit.of(5, 1)))
    circle.bo.send(noting(circle.ann_id, rushing))
    move_clock(24h)
    tab = on_anns_checklist(circle)
    tab.click(watched)
    tab.set_network(:offline)
    tab.click("Rushing")
    tab.click("All students")
    wait(1m)
    expect tab.texts(css("h1")) == ["Ann"] and is_told_unsaved(tab, "Rushing")

    tab.set_network(:ok)
    tab.click("Rushing")
    absence = circle.page(circle.ann_id).open[0].absence
    expect absence.last_seen == march(2) and not absence.looks_gone
  })
}

test "an untick or a change of the mark that isn't saved keeps him there until his next tap" {
  (box, was_marked) = each(("Rushing", true), (watched, true), (watched, false))
  play(() => {
    circle = new_circle()
    circle.bo.send(noting(circle.ann_id, rushing))
    circle.bo.send(marking(circle.ann_id, is_watched: was_marked))
    tab = on_anns_checklist(circle)
    tab.set_network(:offline)
    tab.click(box)
    tab.click("All students")
    wait(1m)
    expect tab.texts(css("h1")) == ["Ann"] and is_told_unsaved(tab, box)
    expect tab.is_checked("Rushing") and tab.is_checked(watched) == was_marked

    if each(true, false) { tab.set_network(:ok) }
    tab.click("All students")
    wait(10s)
    expect tab.texts(css("h1")) == ["Practice notes"]
    expect marked(circle.bo).has("Ann") == was_marked
  })
}

test "he's told whose tick wasn't saved even if he wasn't leaving, and in Chinese too" {
  (is_chinese, told) = each(
    (false, "Your change to “Rushing” wasn't saved for Ann. The server can't be reached."),
    (true, "您對Ann的「Rushing」所做的變更未儲存。連不上伺服器"),
  )

  play(() => {
    tab = on_anns_checklist(new_circle())
    if is_chinese { tab.click("中文") }
    tab.set_network(:offline)
    tab.click("Rushing")
    wait(1m)
    expect tab.has_text(css(".next-bar"), told)

    // The notice follows him, and Cy's box doesn't answer it.
    tab.set_network(:ok)
    tab.click(css(".next-bar a"))
    tab.click("Rushing")
    expect tab.texts(css("h1")) == ["Cy"] and tab.has_text(css(".next-bar"), told)
  })
}

test "if the page can't tell whether a tick was saved, he stays, and isn't told that it wasn't" {
  play(() => {
    tab = on_anns_checklist(new_circle())
    tab.set_network(:lost_reply(test_server.every_time))
    tab.click("Rushing")
    tab.click("Next: Cy")
    wait(2m)
    expect tab.texts(css("h1")) == ["Ann"] and tab.is_checked("Rushing")
    expect tab.is_visible("Your change to “Rushing” may not have been saved for Ann. Please check.")
  })
}

test "a tick that's refused keeps him there with the reason, even if its box has gone" {
  play(() => {
    circle = new_circle()
    tab = on_anns_checklist(circle)
    tab.set_network(:late_request(1s))
    tab.click("Looking down")
    tab.click("Next: Cy")
    circle.teacher.send(deleting(circle.teacher, looking_down))
    wait(10s)
    expect tab.texts(css("h1")) == ["Ann"] and is_told_unsaved(tab, "Looking down")
    expect tab.has_text(css(".next-bar"), "That fault is no longer on the list.")
  })
}

test "if his session ends with a tick on its way, the notice still names Ann once he's signed in" {
  play(() => {
    circle = new_circle()
    tab = on_anns_checklist(circle)
    tab.set_network(:late_request(1s))
    tab.click("Rushing")
    if each(true, false) { tab.click("Next: Cy") }
    _ = circle.bo.post("/_calls/sign_out", "")
    wait(10s)
    sign_in_by_form(tab, "bo", "a-password")
    wait(5s)
    expect tab.texts(css("h1")) == ["Ann"] and not tab.is_checked("Rushing")
    expect is_told_unsaved(tab, "Rushing")
  })
}

test "on a phone, three notices are in sight, and cover no box" {
  test_tabs.browser_only()
  play(() => {
    tab = on_anns_checklist(new_circle())
    tab.resize(360, 720)
    tab.set_network(:offline)
    for fault in three_faults { tab.click(fault) }
    wait(1m)
    last = tab.bounding_boxes(css(".unsaved span"))[2]
    area = tab.bounding_box(css(".unsaved"))
    expect last.y + last.height <= area.y + area.height
    expect not tab.overflows_horizontally(css("html"))

    tab.set_network(:ok)
    wait(20s)
    for box in three_faults + [watched] {
      wait(1s)  // Scrolling takes a person time, without which this would be a double tap.
      tab.tap(box)
    }

    expect tab.count(css(".unsaved")) == 0
  })
}

// ## On any line

table Box | label: Str | fault_id: Int? {
  leaning | "Leaning"  | leaning
  rushing | "Rushing"  | rushing
  mark    | watched    | none
}

type Line = good | dead | slow | losing_requests | losing_replies

table Pause | time: Duration {
  instant   | 0s
  short     | 4s
  long      | 20s
  too_long  | 50s
}

data Tap { line: Line, box: Box, then: Pause }
type Taps = List<Tap> where 1 <= it.size <= 5

fn set_line(tab: BrowserTab, line: Line) {
  match line {
    :good => tab.set_network(:ok)
    :dead => tab.set_network(:offline, optional: true)
    :slow => tab.set_network(:late_request(5s), optional: true)
    :losing_requests => tab.set_network(:lost_request(test_server.every_time), optional: true)
    :losing_replies => tab.set_network(:lost_reply(test_server.every_time), optional: true)
  }
}

fn saved_row(circle: Circle, name: Str) -> SheetRow {
  sheet = circle.bo.send(Server.notes.sheet(:today))
  copy sheet.students.first_where(it => it.name == name) else panic("not listed")
}

fn saved_boxes(circle: Circle, name: Str) -> List<Box> {
  row = saved_row(circle, name)
  Box.all.filter(box => {
    if box is :mark { row.is_watched } else { row.notes.any(it => it.fault_id == box.fault_id) }
  })
}

// The boxes that a notice names, together with Ann.
fn warned_of(tab: BrowserTab) -> List<Box> {
  told = tab.texts(test_tabs.role(:alert))
  Box.all.filter(box => told.any(text => text.contains(box.label) and text.contains("Ann")))
}

test "whatever the line does, he only leaves with each box as he set it, or knowing that it isn't" (
  taps: Taps,
  way_out: WayOut,
  until_good: Pause,
) {
  set_time_limit(5m)
  play(() => {
    circle = new_circle()
    circle.bo.send(noting(circle.ann_id, rushing))
    tab = on_anns_checklist(circle)
    var wanted = Box.all.map(box => box is :rushing)
    for tap in taps {
      set_line(tab, tap.line)
      wanted[Int(tap.box)] = not tab.is_checked(tap.box.label)
      tab.click(tap.box.label)
      wait(tap.then.time)
    }

    warned_before = warned_of(tab)
    take_way_out(tab, way_out)
    wait(until_good.time)
    set_line(tab, :good)
    wait(1m)

    saved = saved_boxes(circle, "Ann")
    lost = Box.all.filter(box => saved.has(box) != wanted[Int(box)])
    if tab.texts(css("h1")) == ["Ann"] {
      expect not warned_of(tab).is_empty() and lost.all(box => warned_of(tab).has(box))
      expect Box.all.filter(box => tab.is_checked(box.label)) == saved
      take_way_out(tab, way_out)
      expect tab.texts(css("h1")) != ["Ann"]
    } else {
      expect lost.all(box => warned_before.has(box))
    }

    expect saved_boxes(circle, "Cy").is_empty()
  })
}

type Entry = tap(Box) | type_in_open_field | begin_remark
type Entries = List<Entry> where 1 <= it.size <= 3

// The box whose control it takes, and that control.
table control_of(entry: Entry) -> (Box, Text) {
  :tap(box)           => (box, box.label)
  :type_in_open_field => (:leaning, "Remark on Leaning")
  :begin_remark       => (:rushing, "Remark on Rushing")
}

test "whatever the page takes while the next screen loads is saved for Ann, or he stays with it" (
  entries: Entries,
  way_out: WayOut,
  line: Line,
) {
  set_time_limit(5m)
  play(() => {
    circle = new_circle()
    tab = on_anns_checklist(circle)
    for control in ["Leaning", "Rushing", "Remark on Leaning"] { tab.click(control) }
    query = if way_out is :my_correction { "/_calls/morning/mine" } else { "/_calls/notes/sheet" }
    tab.set_network(:late_request(4s), only: query)
    take_way_out(tab, way_out)
    wait(1s)
    expect tab.texts(css("h1")) == ["Ann"]

    set_line(tab, line)
    var wanted = Box.all.map(box => box is not :mark), remarks = Box.all.map(_ => Text())
    for entry in entries {
      (box, control) = control_of(entry)
      if not tab.is_visible(control) or not tab.is_enabled(control) { continue }
      if entry is :tap(_) and remarks[Int(box)] != "" { continue }  // That would ask first.
      tab.click(control)
      if entry is :tap(_) {
        wanted[Int(box)] = not wanted[Int(box)]
      } else {
        remarks[Int(box)] = "In Cloud Hands"
        tab.type(control, remarks[Int(box)])
      }
    }

    wait(1m)
    set_line(tab, :good)
    wait(1m)
    (saved, has_stayed) = (saved_boxes(circle, "Ann"), tab.texts(css("h1")) == ["Ann"])
    for box in Box.all {
      expect saved.has(box) == wanted[Int(box)] or (has_stayed and warned_of(tab).has(box))
      note = saved_row(circle, "Ann").notes.first_where(it => it.fault_id == box.fault_id)
      expect (note?.remark else "") == remarks[Int(box)]
        or (has_stayed and tab.value("Remark on {box.label}") == remarks[Int(box)])
    }

    expect saved_boxes(circle, "Cy").is_empty()
  })
}
