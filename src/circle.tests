import test_tabs { css }
import server/scenarios { wait }
import ./account { joined, signed_in }
import ./common_faults { looking_down, stance }
import ./main { play }
import ./notes { marking, noting }
import ./people { id_of, invited }
import ./short_list { short, teacher_with_chart }
import ./small_circle { Circle, new_circle }
import ./students { resolving }

with scenarios, test_tabs

test "the teacher sees each student's correction, and the totals for those who haven't left" {
  play(() => {
    teacher = teacher_with_chart()
    [ann, bo, cy, di, gone] =
      ["Ann", "Bo", "Cy", "Di", "Ed"].map(name => invited(name).1) else never
    for fault in [short.stance, short.shoulders, short.breath] { teacher.send(noting(ann, fault)) }
    teacher.send(noting(ann, short.stance, on: 0))
    for fault in [short.rushing, short.breath] { teacher.send(noting(bo, fault, on: 0)) }
    for fault in [short.knees, short.rushing] { teacher.send(noting(cy, fault)) }
    teacher.send(resolving(teacher, cy, short.knees))
    teacher.send(marking(di, on: 0))
    teacher.send(noting(gone, short.stance))
    teacher.send(Server.people.set_disabled(gone, true))

    tab = teacher.open_tab("/")
    expect tab.address() == "/students"
    expect tab.texts(css(".stats dd")) == ["4", "2", "6", "1"]
    expect tab.texts(css("tbody .name")) == ["Ann", "Bo", "Cy", "Di"]
    expect tab.texts(css("tbody td:not(:has(a))")).chunks(5).map(cells => cells.join(", ")) == [
      "Narrow stance, 3, 0, today, never",
      "Rushing, 2, 0, yesterday, never",
      "Rushing, 1, 1, today, never",
      "—, 0, 0, —, yesterday",
    ]
    expect tab.texts(css(".bars span, .bars b")) == ["Rushing", "2", "Narrow stance", "1"]
    expect tab.attribute(css(".bars li:last-child i"), "style")?.contains("50%") == true
    tab.click("Cy")
    expect tab.address() == "/students/{cy}"
  })
}

test "the overview lists 25 to a page, and a search changes neither the totals nor what to teach" {
  play(() => {
    Circle { teacher, bo, ann_id, cy_id, .. } = new_circle()
    more = List.filled_by(30, i => "Student {10 + i}")
    for i, name in more {
      teacher.send(Server.people.invite(name, "s{i}@example.com", :student))
    }

    bo.send(noting(ann_id, stance))
    bo.send(noting(cy_id, looking_down))

    tab = teacher.open_tab("/students")
    summary = css(".stats dd, .bars span, .bars b")
    whole_circle: List<Text> = ["33", "2", "2", "0", "Looking down", "1", "Narrow stance", "1"]
    expect tab.texts(summary) == whole_circle
    expect tab.texts(css("tbody .name")) == ["Ann", "Bo", "Cy"] + more[..22]
    tab.click("Next page")
    expect tab.texts(css("tbody .name")) == more[22..]
    tab.type("Search", "Cy")
    wait(1s)
    expect tab.texts(css("tbody .name")) == ["Cy"] and tab.texts(summary) == whole_circle
  })
}

test "a new circle shows the first steps, and then who is waiting but not who was turned away" {
  play(() => {
    tab = signed_in("teacher").open_tab("/students")
    expect tab.count(css(".first-steps li")) == 3 and tab.count(css(".alert")) == 0
    (teacher, _) = (signed_in("teacher"), joined("mal"))
    teacher.send(Server.people.set_disabled(id_of(teacher, "mal"), true))
    _ = joined("ann")
    wait(5s)
    expect tab.is_visible("1 person is waiting to be let in.")
  })
}

test "a senior member who opens the teacher's screen is told that they can't" {
  play(() => {
    (_, tab) = (invited("Ann"), invited("Bo", :senior).0.open_tab("/students"))
    expect tab.texts(css("h2")) == ["You don't have permission to do that."]
  })
}

// `stet build` doesn't list this refusal when the catalog lacks it, so only this would notice.
test "a senior member who reads Chinese is refused the teacher's screen in Chinese" {
  play(() => {
    tab = invited("Bo", :senior).0.open_tab("/students?lang=zh-TW")
    expect tab.texts(css("h2")) == ["您沒有這項權限。"]
  })
}

test "an address with no screen says so, and links to the first page" {
  play(() => {
    tab = signed_in("teacher").open_tab("/nowhere")
    expect tab.texts(css("h2")) == ["There's nothing at this address."]
    expect tab.attribute("Go to the first page", "href") == "/"
  })
}
