import tasks
import test_tabs { BrowserTab, css }
import server/scenarios { TestClient, kill, start }
import ./account { signed_in }
import ./faults { add_fault, deleting }
import ./main { play }
import ./people { invited }

with scenarios

pub const stance = 1
pub const knees = 2
pub const shoulders = 3
pub const rushing = 4
pub const breath = 5

pub fn teacher_with_chart() -> TestClient {
  teacher = signed_in("teacher")
  add_chart(teacher)
  teacher
}

// Lists those five faults. The stance leads to the knees and those to the shoulders, and rushing
// leads to held breath.
pub fn add_chart(teacher: TestClient) {
  for name in ["Narrow stance", "Locked knees", "Tense shoulders", "Rushing", "Held breath"] {
    _ = add_fault(teacher, name)
  }

  for (cause, effect) in [(stance, knees), (knees, shoulders), (rushing, breath)] {
    teacher.send(Server.links.add(cause, effect))
  }
}

fn saved_links(teacher: TestClient) -> List<(Int, Int)> {
  teacher.send(Server.links.chart()).links.map(link => (link.cause, link.effect))
}

// What a screen reader is told of the map's arrows, or of those that match `kind`.
pub fn arrows(tab: BrowserTab, kind: Str = ".arrow") -> List<Text> {
  positions = List.filled_by(tab.count(css(".arrow")), i => css("{kind}:nth-of-type({i + 1})"))
  positions.filter(it => tab.count(it) == 1).map(it => tab.name_of(it))
}

test "the map has every link, and a fault's own has just its causes and effects" with test_tabs {
  play(() => {
    teacher = teacher_with_chart()
    _ = add_fault(teacher, "Frowning")
    teacher.send(Server.links.add(stance, breath))
    tab = teacher.open_tab("/faults")
    expect tab.count(css(".fault-map a")) == 5
    expect arrows(tab) == [
      "Narrow stance → Locked knees",
      "Locked knees → Tense shoulders",
      "Rushing → Held breath",
      "Narrow stance → Held breath",
    ]

    tab.click(css(".fault-map a", text: "Locked knees"))
    expect tab.texts(css(".fault-map a")) == ["Narrow stance", "Locked knees", "Tense shoulders"]
    expect arrows(tab, ".arrow.marked") == ["Locked knees → Tense shoulders"]
  })
}

test "the teacher adds a cause and an effect, and removes a link" with test_tabs {
  play(() => {
    teacher = teacher_with_chart()
    tab = teacher.open_tab("/faults/{knees}")
    tab.type("Another cause", "{rushing}")
    tab.click("Add cause")
    tab.type("Another effect", "{breath}")
    tab.click("Add effect")
    expect tab.texts(css(".causes a")) == ["Narrow stance", "Rushing"]
    expect tab.texts(css(".effects a")) == ["Tense shoulders", "Held breath"]

    tab.click("Remove the link with Narrow stance")
    expect tab.texts(css(".causes a")) == ["Rushing"]
    expect saved_links(teacher)
      == [(knees, shoulders), (rushing, breath), (rushing, knees), (knees, breath)]
  })
}

test "a link that closes a loop is refused, and the teacher is shown the loop" with test_tabs {
  play(() => {
    teacher = teacher_with_chart()
    tab = teacher.open_tab("/faults/{shoulders}")
    tab.type("Another effect", "{stance}")
    tab.click("Add effect")
    loop_text = "Tense shoulders → Narrow stance → Locked knees → Tense shoulders"
    expect tab.is_visible("That link would make a fault cause itself: {loop_text}.")
    expect saved_links(teacher).size == 3
  })
}

test "a fault can't be linked to itself, or to one that isn't listed" {
  play(() => {
    teacher = teacher_with_chart()
    expect teacher.send(Server.links.add(rushing, rushing)) fails e
      and e.message == "That link would make a fault cause itself: Rushing → Rushing."
    (cause, effect) = each((rushing, 9), (9, rushing))
    expect teacher.send(Server.links.add(cause, effect)) fails e and e.kind is :not_found
  })
}

test "of two links that are sent at once and would make a loop together, just one is saved" {
  play(() => {
    simulate(only: [], () => {
      teachers = [teacher_with_chart(), invited("wu", :teacher).0]
      linking = [Server.links.add(shoulders, rushing), Server.links.add(breath, stance)]
      replies = tasks.map_index(2, i => teachers[i].post_call(linking[i]))
      expect replies.count(reply => reply.status() == 200) == 1
      expect saved_links(teachers[0]).size == 4
    })
  })
}

test "a fault's links go with it, and the rest last through a restart" {
  play(() => {
    teacher = teacher_with_chart()
    for fault in [stance, shoulders] { teacher.send(deleting(teacher, fault)) }
    kill()
    start([])
    expect saved_links(teacher) == [(rushing, breath)]
  })
}

test "a senior member can't change the links" {
  play(() => {
    (_, (senior, _)) = (teacher_with_chart(), invited("bo", :senior))
    expect senior.send(Server.links.add(stance, rushing)) fails e and e.kind is :forbidden
    expect senior.send(Server.links.remove(stance, knees)) fails e and e.kind is :forbidden
  })
}

test "a teacher who reads Chinese is told of a loop in Chinese" with test_tabs {
  play(() => {
    tab = teacher_with_chart().open_tab("/faults/{breath}")
    tab.click("中文")
    tab.type("另一個後果", "{rushing}")
    tab.click("加入後果")
    expect tab.is_visible("這個關聯會讓毛病成為自己的原因：Held breath → Rushing → Held breath。")
  })
}
