// How Bo gets to Ann's checklist and away from it, in ticks.tests and remarks.tests.
import test_tabs { BrowserTab, css }
import ./small_circle { Circle }

// He comes to it from another screen, so that Back stays in the app.
pub fn on_anns_checklist(circle: Circle) -> BrowserTab {
  tab = circle.bo.open_tab("/")
  open_anns_checklist(tab)
  tab
}

pub fn open_anns_checklist(tab: BrowserTab) {
  tab.click("Notes")
  tab.click(css(".roster b", text: "Ann"))
}

pub type WayOut = next | all_students | my_correction | back

pub fn take_way_out(tab: BrowserTab, way_out: WayOut) {
  match way_out {
    :next => tab.click("Next: Cy")
    :all_students => tab.click("All students")
    :my_correction => tab.click("My correction")
    :back => tab.back()
  }
}
