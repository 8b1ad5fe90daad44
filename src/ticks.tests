// A tick or a mark is saved for its student, or its author is told so before they leave.
import calls { Edit }
import test_tabs { BrowserTab, css }
import server/scenarios { move_clock, wait }
import ./account { signed_in }
import ./main { play }
import ./morning
import ./notes { march, marked, marking, noting }
import ./ready
import ./remarks { Circle, new_circle, open_anns_checklist }
import ./students

with scenarios, test_tabs

const rushing = 12
const watched = "I watched their whole form"
const three_faults: List<Text> = ["Narrow stance", "Leaning", "Rushing"]

fn on_anns_checklist(circle: Circle) -> BrowserTab {
  tab = circle.bo.open_tab("/")
  open_anns_checklist(tab)
  tab
}

fn open_faults(circle: Circle, student_id: Str) -> List<Int> {
  circle.teacher.send(Server.students.page(student_id)).open.map(it => it.id).sorted()
}

fn is_told_unsaved(tab: BrowserTab, box: Str) -> Bool {
  tab.has_text(css("body"), "Your change to “{box}” wasn't saved for Ann.")
}

test "with no signal for a minute, he stays on Ann's checklist, and ticks her faults again" {
  play(() => {
    circle = new_circle()
    tab = on_anns_checklist(circle)
    tab.set_network(:offline)
    for fault in three_faults { tab.click(fault) }
    tab.click("Next: Cy")
    wait(1m)
    tab.set_network(:ok)
    wait(10s)
    expect tab.texts(css("h1")) == ["Ann"] and open_faults(circle, circle.ann_id).is_empty()
    for fault in three_faults {
      expect not tab.is_checked(fault) and is_told_unsaved(tab, fault)
    }

    for fault in three_faults { tab.click(fault) }
    tab.click("Next: Cy")
    expect tab.texts(css("h1")) == ["Cy"] and not tab.has_text(css("body"), "wasn't saved")
    expect signed_in("ann").send(Server.morning.mine()).correction?.name == "Narrow stance"
    expect open_faults(circle, circle.cy_id).is_empty()
  })
}

test "if the signal is back after ten seconds, his ticks are saved and he goes on" {
  play(() => {
    circle = new_circle()
    tab = on_anns_checklist(circle)
    tab.set_network(:offline)
    for fault in three_faults { tab.click(fault) }
    tab.click("Next: Cy")
    wait(10s)
    tab.set_network(:ok)
    wait(10s)
    expect tab.texts(css("h1")) == ["Cy"] and tab.count(test_tabs.role(:alert)) == 0
    expect open_faults(circle, circle.ann_id) == [1, 6, rushing]
  })
}

test "a fault that he saw today doesn't look gone for a tick that was lost after his mark" {
  play(() => {
    circle = new_circle()
    _ = circle.teacher.send(Server.ready.set_needed(Edit.of(5, 1)))
    circle.bo.send(noting(circle.ann_id, rushing))
    move_clock(24h)
    tab = on_anns_checklist(circle)
    tab.click(watched)
    tab.set_network(:offline)
    tab.click("Rushing")
    tab.click("All students")
    wait(1m)
    expect tab.texts(css("h1")) == ["Ann"] and is_told_unsaved(tab, "Rushing")

    tab.set_network(:ok)
    tab.click("Rushing")
    absence = circle.teacher.send(Server.students.page(circle.ann_id)).open[0].absence
    expect absence.last_seen == march(2) and not absence.looks_gone
  })
}

test "an untick or a change of the mark that isn't saved keeps him there until his next tap" {
  (box, was_marked) = each(("Rushing", true), (watched, true), (watched, false))
  play(() => {
    circle = new_circle()
    circle.bo.send(noting(circle.ann_id, rushing))
    circle.bo.send(marking(circle.ann_id, is_watched: was_marked))
    tab = on_anns_checklist(circle)
    tab.set_network(:offline)
    tab.click(box)
    tab.click("All students")
    wait(1m)
    expect tab.texts(css("h1")) == ["Ann"] and is_told_unsaved(tab, box)
    expect tab.is_checked("Rushing") and tab.is_checked(watched) == was_marked

    if each(true, false) { tab.set_network(:ok) }
    tab.click("All students")
    wait(10s)
    expect tab.texts(css("h1")) == ["Practice notes"]
    expect marked(circle.bo).has("Ann") == was_marked
  })
}
