// A resolution moves the next Resolve button under the teacher's finger.
import calls { Edit }
import test_tabs { BrowserTab, css }
import server/scenarios { wait }
import ./common_faults { looking_down, rushing }
import ./main { play }
import ./notes { marking, noting }
import ./pins
import ./ready
import ./small_circle { Circle, new_circle }
import ./students { resolving }

with scenarios, test_tabs

fn on_cys_page(circle: Circle) -> BrowserTab {
  for fault in [looking_down, rushing] { circle.bo.send(noting(circle.cy_id, fault)) }
  circle.teacher.send(Server.pins.pin(circle.cy_id, rushing))
  circle.teacher.open_tab("/students/{circle.cy_id}")
}

// Rushing looks gone in Ann and in Cy.
fn on_ready_to_resolve(circle: Circle) -> BrowserTab {
  _ = circle.teacher.send(Server.ready.set_needed(Edit.of(5, 1)))
  for id in [copy circle.ann_id, copy circle.cy_id] {
    circle.bo.send(noting(id, rushing, on: 0))
    circle.bo.send(marking(id))
  }

  circle.teacher.open_tab("/students/ready")
}

type Screen = students_page | ready_to_resolve

// Also returns a button to press, and the one that then takes its place, which is for Cy's Rushing.
fn open(circle: Circle, screen: Screen) -> (BrowserTab, Text, Text) {
  match screen {
    :students_page => (on_cys_page(circle), "Resolve Looking down", "Resolve Rushing")
    :ready_to_resolve =>
      (on_ready_to_resolve(circle), "Resolve 1 fault for Ann", "Resolve 1 fault for Cy")
  }
}

fn resolved(circle: Circle, student_id: Str) -> List<Int> {
  circle.page(student_id).resolved.map(it => it.fault_id).sorted()
}

// A test can't click a button that's disabled, where a finger would just do nothing.
fn tap_now(tab: BrowserTab, button: Str) {
  if tab.is_enabled(button) { tab.click(button) }
}

test "a slow double tap on a student's page resolves one fault, and leaves the pin" {
  play(() => {
    circle = new_circle()
    tab = on_cys_page(circle)
    tab.click("Resolve Looking down")
    wait(600ms)
    tap_now(tab, "Resolve Rushing")
    wait(2s)
    page = circle.page(circle.cy_id)
    expect resolved(circle, circle.cy_id) == [looking_down]
    expect page.correction == rushing and page.pin?.fault_id == rushing

    tap_now(tab, "Resolve Rushing")
    expect resolved(circle, circle.cy_id) == [looking_down, rushing]
  })
}

test "a slow double tap on Ready to resolve resolves one student's faults" {
  play(() => {
    circle = new_circle()
    tab = on_ready_to_resolve(circle)
    tab.click("Resolve 1 fault for Ann")
    wait(600ms)
    tap_now(tab, "Resolve 1 fault for Cy")
    wait(2s)
    expect resolved(circle, circle.ann_id) == [rushing]
      and resolved(circle, circle.cy_id).is_empty()
  })
}

test "on a phone, a finger on the next button counts for nothing" {
  test_tabs.browser_only()
  screen = each(Screen.all)
  play(() => {
    circle = new_circle()
    (tab, first, second) = open(circle, screen)
    tab.resize(390, 800)
    tab.tap(first)
    wait(600ms)

    // A step can't name a button that's disabled, so this goes by where it is.
    (button, page) = (tab.bounding_box(second), tab.bounding_box(css("main")))
    tab.finger_down(css("main"), button.x - page.x + 20.0, button.y - page.y + 15.0)
    tab.finger_up()
    wait(2s)
    expect tab.is_visible(second) and not tab.is_visible(first)
  })
}

type Answer = prompt | slow | lost_once | refused
type Tenths = Int where 0 <= it <= 20

test "however her press is answered, Resolve does nothing for just one second after that shows" (
  screen: Screen,
  answer: Answer,
  gap: Tenths,
) {
  set_time_limit(3m)
  play(() => {
    circle = new_circle()
    (tab, first, second) = open(circle, screen)
    match answer {
      :prompt => {}
      :slow | :refused => tab.set_network(:late_request(1500ms), only: "/resolve")
      :lost_once => tab.set_network(:lost_reply(1), only: "/resolve")
    }

    tab.click(first)
    if answer is :refused {
      (id, fault) = if screen is :students_page {
        (copy circle.cy_id, looking_down)
      } else {
        (copy circle.ann_id, rushing)
      }

      circle.teacher.send(resolving(circle.teacher, id, fault))
    }

    while tab.is_visible(first) { wait(20ms) }
    wait(100ms * gap)
    tap_now(tab, second)
    wait(5s)
    expect resolved(circle, circle.cy_id).has(rushing) == (gap >= 10)
  })
}
