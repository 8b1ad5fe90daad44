import tasks
import test_tabs { BrowserTab, css }
import server/scenarios { TestClient, kill, start }
import ./faults { add_fault, deleting }
import ./main { play }
import ./people { invited }
import ./short_list { short, teacher_with_chart }

with scenarios

fn saved_links(teacher: TestClient) -> List<(Int, Int)> {
  teacher.send(Server.links.chart()).links.map(link => (link.cause, link.effect))
}

// What a screen reader is told of the map's arrows, or of those that match `kind`.
pub fn arrows(tab: BrowserTab, kind: Str = ".arrow") -> List<Text> {
  positions = List.filled_by(tab.count(css(".arrow")), i => css("{kind}:nth-of-type({i + 1})"))
  positions.filter(it => tab.count(it) == 1).map(it => tab.name_of(it))
}

test "the map has every link, and a fault's own has just its causes and effects" with test_tabs {
  play(() => {
    teacher = teacher_with_chart()
    _ = add_fault(teacher, "Frowning")
    teacher.send(Server.links.add(short.stance, short.breath))
    tab = teacher.open_tab("/faults")
    expect tab.count(css(".fault-map a")) == 5
    expect arrows(tab) == [
      "Narrow stance → Locked knees",
      "Locked knees → Tense shoulders",
      "Rushing → Held breath",
      "Narrow stance → Held breath",
    ]

    tab.click(css(".fault-map a", text: "Locked knees"))
    expect tab.texts(css(".fault-map a")) == ["Narrow stance", "Locked knees", "Tense shoulders"]
    expect arrows(tab, ".arrow.marked") == ["Locked knees → Tense shoulders"]
  })
}

test "the teacher adds a cause and an effect, and removes a link" with test_tabs {
  play(() => {
    teacher = teacher_with_chart()
    tab = teacher.open_tab("/faults/{short.knees}")
    tab.type("Another cause", "{short.rushing}")
    tab.click("Add cause")
    tab.type("Another effect", "{short.breath}")
    tab.click("Add effect")
    expect tab.texts(css(".causes a")) == ["Narrow stance", "Rushing"]
    expect tab.texts(css(".effects a")) == ["Tense shoulders", "Held breath"]

    tab.click("Remove the link with Narrow stance")
    expect tab.texts(css(".causes a")) == ["Rushing"]
    expect saved_links(teacher) == [
      (short.knees, short.shoulders),
      (short.rushing, short.breath),
      (short.rushing, short.knees),
      (short.knees, short.breath),
    ]
  })
}

test "a link that closes a loop is refused, and the teacher is shown the loop" with test_tabs {
  play(() => {
    teacher = teacher_with_chart()
    tab = teacher.open_tab("/faults/{short.shoulders}")
    tab.type("Another effect", "{short.stance}")
    tab.click("Add effect")
    loop_text = "Tense shoulders → Narrow stance → Locked knees → Tense shoulders"
    expect tab.is_visible("That link would make a fault cause itself: {loop_text}.")
    expect saved_links(teacher).size == 3
  })
}

test "a fault can't be linked to itself, or to one that isn't listed" {
  play(() => {
    teacher = teacher_with_chart()
    expect teacher.send(Server.links.add(short.rushing, short.rushing)) fails e
      and e.message == "That link would make a fault cause itself: Rushing → Rushing."
    (cause, effect) = each((short.rushing, 9), (9, short.rushing))
    expect teacher.send(Server.links.add(cause, effect)) fails e and e.kind is :not_found
  })
}

test "of two links that are sent at once and would make a loop together, just one is saved" {
  play(() => {
    simulate(only: [], () => {
      teachers = [teacher_with_chart(), invited("wu", :teacher).0]
      linking = [
        Server.links.add(short.shoulders, short.rushing),
        Server.links.add(short.breath, short.stance),
      ]
      replies = tasks.map_index(2, i => teachers[i].post_call(linking[i]))
      expect replies.count(reply => reply.status() == 200) == 1
      expect saved_links(teachers[0]).size == 4
    })
  })
}

test "a fault's links go with it, and the rest last through a restart" {
  play(() => {
    teacher = teacher_with_chart()
    for fault in [short.stance, short.shoulders] { teacher.send(deleting(teacher, fault)) }
    kill()
    start([])
    expect saved_links(teacher) == [(short.rushing, short.breath)]
  })
}

test "a senior member can't change the links" {
  play(() => {
    (_, (senior, _)) = (teacher_with_chart(), invited("bo", :senior))
    expect senior.send(Server.links.add(short.stance, short.rushing)) fails e
      and e.kind is :forbidden
    expect senior.send(Server.links.remove(short.stance, short.knees)) fails e
      and e.kind is :forbidden
  })
}

test "a teacher who reads Chinese is told of a loop in Chinese" with test_tabs {
  play(() => {
    tab = teacher_with_chart().open_tab("/faults/{short.breath}")
    tab.click("中文")
    tab.type("另一個後果", "{short.rushing}")
    tab.click("加入後果")
    expect tab.is_visible("這個關聯會讓毛病成為自己的原因：Held breath → Rushing → Held breath。")
  })
}
