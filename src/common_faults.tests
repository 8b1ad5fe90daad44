import test_tabs { css }
import server/scenarios
import ./account { signed_in }
import ./faults { add_fault }
import ./links
import ./main { play }

with scenarios

// The ids that the common faults get in a new book.
pub const stance = 1
pub const double_weight = 2
pub const hips = 3
pub const knees = 4
pub const bobbing = 5
pub const leaning = 6
pub const waist = 7
pub const shoulders = 8
pub const elbows = 9
pub const arms_alone = 10
pub const looking_down = 11
pub const rushing = 12
pub const breath = 13

test "a teacher with no list can start from the common faults" with test_tabs {
  play(() => {
    tab = signed_in("teacher").open_tab("/faults")
    tab.click("Start from common faults")
    expect tab.count(css(".areas a")) == 13
    tab.click(css(".areas a", text: "Tense shoulders"))
    expect tab.texts(css(".causes a")) == ["Narrow stance"]
    expect tab.texts(css(".effects a")) == ["Raised elbows", "Held breath"]
  })
}

test "the common faults aren't loaded over her own, but can be once those are deleted" {
  play(() => {
    teacher = signed_in("teacher")
    id = add_fault(teacher, "Slump")
    loading = Server.common_faults.load(:chinese)
    expect teacher.send(loading) fails e and e.message == "You've already begun a list of your own."
    teacher.send(Server.faults.delete(calls.Seen.of(teacher.send(Server.faults.one(id)))))
    teacher.send(loading)
    chart = teacher.send(Server.links.chart())
    expect chart.chain_text(2, 8) == "步幅過窄 → 胯不鬆 → 腰不轉"
  })
}
