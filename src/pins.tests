// Pinning a correction. Each scene has the common faults.
import calls { Edit, ExportCall }
import tasks
import test_tabs { BrowserTab, css }
import server/scenarios { TestClient, kill, move_clock, start, wait }
import server/two_worlds
import ./access { try_teachers_calls }
import ./account { signed_in }
import ./common_faults {
  bobbing, breath, double_weight, elbows, leaning, looking_down, rushing, shoulders, stance,
}
import ./faults { deleting }
import ./links
import ./main { play }
import ./morning { seen_by }
import ./notes { marking, noting }
import ./people { id_of, invited }
import ./ready { resolving_together }
import ./small_circle { Circle, new_circle }
import ./students { resolving }

with scenarios, test_tabs

// Both corrections are Narrow stance.
fn on_march_1() -> Circle {
  circle = new_circle()
  Circle { bo, ann_id, cy_id, .. } = circle
  for fault in [stance, shoulders, elbows, looking_down, rushing] { bo.send(noting(ann_id, fault)) }
  for fault in [stance, shoulders, rushing] { bo.send(noting(cy_id, fault)) }
  circle
}

// The same, once the teacher has pinned a fault for Ann.
fn with_pin(fault_id: FaultId) -> Circle {
  circle = on_march_1()
  circle.teacher.send(circle.pinning(fault_id))
  circle
}

fn Circle.pinning(self, fault_id: FaultId) -> ExportCall<()> { Server.pins.pin(@ann_id, fault_id) }

fn Circle.unpinning(self, fault_id: FaultId) -> ExportCall<()> {
  Server.pins.unpin(@ann_id, fault_id)
}

// Ann's pin, as her page has it.
fn Circle.pinned(self) -> FaultId? { @page(@ann_id).pin?.fault_id }

// ## Pinning and unpinning

test "another pin replaces the first, and unpinning goes back to the count" {
  play(() => {
    circle = with_pin(rushing)
    expect seen_by(circle.ann) == "Rushing" and seen_by(circle.cy) == "Narrow stance"
    circle.teacher.send(circle.pinning(looking_down))
    expect seen_by(circle.ann) == "Looking down"
    circle.teacher.send(circle.unpinning(looking_down))
    expect seen_by(circle.ann) == "Narrow stance" and circle.pinned() is none
  })
}

test "pinning the current correction keeps it when new notes would move it on" {
  play(() => {
    Circle { teacher, bo, cy, cy_id, .. } = on_march_1()
    teacher.send(Server.pins.pin(cy_id, stance))
    expect teacher.send(Server.students.page(cy_id)).pin?.otherwise == stance
    for fault in [double_weight, bobbing, breath] { bo.send(noting(cy_id, fault)) }
    expect seen_by(cy) == "Narrow stance"
    expect teacher.send(Server.students.page(cy_id)).pin?.otherwise == rushing
    teacher.send(Server.pins.unpin(cy_id, stance))
    expect seen_by(cy) == "Rushing"
  })
}

test "a fault that isn't open, or has an open cause, is refused, and the earlier pin stays" {
  (fault, reason) = each(
    (leaning, "Leaning can't be pinned, because it isn't open in this student."),
    (shoulders, "Tense shoulders can't be pinned while Narrow stance, which leads to it, is open."),
    (99, "That fault is no longer on the list."),
  )

  play(() => {
    circle = with_pin(rushing)
    expect circle.teacher.send(circle.pinning(fault)) fails e and e.message == reason
    expect seen_by(circle.ann) == "Rushing" and circle.pinned() == rushing
  })
}

test "a pin waits while a new note, a link or an undone resolution gives it an open cause" {
  play(() => {
    circle = on_march_1()
    Circle { teacher, ann, bo, ann_id, .. } = circle
    teacher.send(resolving(teacher, ann_id, stance))
    teacher.send(resolving(teacher, ann_id, shoulders))
    teacher.send(circle.pinning(elbows))
    expect seen_by(ann) == "Raised elbows"

    move_clock(24h)
    bo.send(noting(ann_id, stance, on: 2))
    expect seen_by(ann) == "Narrow stance" and circle.pinned() == elbows
    bo.send(noting(ann_id, stance, on: 2, is_seen: false))
    teacher.send(Server.links.add(rushing, elbows))
    expect seen_by(ann) == "Rushing"
    teacher.send(Server.links.remove(rushing, elbows))
    latest = teacher.send(Server.students.page(ann_id)).resolved[0]
    teacher.send(Server.students.undo_resolution(ann_id, latest.id))
    expect seen_by(ann) == "Tense shoulders"
  })
}

test "unpinning from a screen that's out of date leaves a newer pin" {
  play(() => {
    circle = with_pin(rushing)
    invited("Lin", :teacher).0.send(circle.pinning(looking_down))
    circle.teacher.send(circle.unpinning(rushing))
    expect seen_by(circle.ann) == "Looking down"
  })
}

test "the server refuses a student and a senior member both pinning and unpinning" {
  play(() => {
    circle = with_pin(rushing)
    for other in [copy circle.ann, copy circle.bo] {
      for call in [circle.pinning(looking_down), circle.unpinning(rushing)] {
        expect other.send(call) fails e and e.kind is :forbidden
      }
    }

    expect seen_by(circle.ann) == "Rushing"
  })
}

// ## Resolving

test "resolving the pinned fault ends the pin, and neither undoing that nor its return restores it" {
  is_undone = each(true, false)
  play(() => {
    circle = with_pin(rushing)
    Circle { teacher, ann, bo, ann_id, .. } = circle
    teacher.send(resolving(teacher, ann_id, looking_down))
    teacher.send(resolving(teacher, circle.cy_id, rushing))
    expect seen_by(ann) == "Rushing"
    teacher.send(resolving(teacher, ann_id, rushing))
    expect seen_by(ann) == "Narrow stance"

    if is_undone {
      latest = teacher.send(Server.students.page(ann_id)).resolved[0]
      teacher.send(Server.students.undo_resolution(ann_id, latest.id))
    } else {
      move_clock(24h)
      bo.send(noting(ann_id, rushing, on: 2))
    }

    expect teacher.send(Server.students.page(ann_id)).open.any(it => it.id == rushing)
    expect circle.pinned() is none and seen_by(ann) == "Narrow stance"
  })
}

test "if one teacher pins a fault as another resolves it, no pin is left" {
  pin_at = each(0, 1)
  play(() => {
    circle = on_march_1()
    teachers = [copy circle.teacher, invited("Lin", :teacher).0]
    resolve = resolving(circle.teacher, circle.ann_id, rushing)
    statuses = tasks.map_index(2, i => {
      teachers[i].post_call(if i == pin_at { circle.pinning(rushing) } else { copy resolve })
        .status()
    })

    expect statuses[1 - pin_at] == 200 and statuses[pin_at] is 200 | 400
    expect circle.pinned() is none and seen_by(circle.ann) == "Narrow stance"
  })
}

// One clear practice is needed, and on the next day Bo sees only Ann's stance.
fn Circle.go_to_march_2(self) {
  _ = @teacher.send(Server.ready.set_needed(Edit.of(5, 1)))
  move_clock(24h)
  @bo.send(marking(@ann_id, on: 2))
  @bo.send(noting(@ann_id, stance, on: 2))
}

test "Ready to resolve goes by the pin, which ends only if its fault is among those resolved" {
  is_kept_open = each(true, false)
  play(() => {
    circle = with_pin(rushing)
    circle.go_to_march_2()
    tab = circle.teacher.open_tab("/students/ready")
    expect tab.texts(css(".ready :is(b, .badge)"))
      == ["Tense shoulders", "Raised elbows", "Looking down", "Rushing", "Correction"]
    expect tab.texts(css(".outcome")) == ["Their correction would then be Narrow stance."]
    tab.click("Rushing in Ann")
    expect tab.texts(css(".outcome")) == ["Their correction would then be Rushing."]

    if is_kept_open {
      tab.click("Resolve 3 faults for Ann")
      expect seen_by(circle.ann) == "Rushing" and circle.pinned() == rushing
    } else {
      tab.click("Rushing in Ann")
      tab.click("Resolve 4 faults for Ann")
      expect seen_by(circle.ann) == "Narrow stance" and circle.pinned() is none
    }
  })
}

test "Ready to resolve puts first a student whose pinned correction looks gone" {
  play(() => {
    circle = on_march_1()
    circle.go_to_march_2()
    circle.bo.send(marking(circle.cy_id, on: 2))
    tab = circle.teacher.open_tab("/students/ready")
    expect tab.texts(css(".ready h2")) == ["Cy", "Ann"]
    circle.teacher.send(circle.pinning(rushing))
    wait(3s)
    expect tab.texts(css(".ready h2")) == ["Ann", "Cy"]
  })
}

test "Ready to resolve foresees that resolving its cause ends a pin's wait" {
  play(() => {
    circle = with_pin(rushing)
    circle.teacher.send(Server.links.add(looking_down, rushing))
    circle.go_to_march_2()
    tab = circle.teacher.open_tab("/students/ready")
    tab.click("Rushing in Ann")
    expect seen_by(circle.ann) == "Narrow stance"
    expect tab.texts(css(".outcome")) == ["Their correction would then be Rushing."]
    tab.click("Resolve 3 faults for Ann")
    expect seen_by(circle.ann) == "Rushing"
  })
}

test "a refusal to resolve leaves the pin" {
  play(() => {
    circle = with_pin(rushing)
    Circle { teacher, ann_id, .. } = circle
    circle.go_to_march_2()
    alone = resolving(teacher, ann_id, rushing)
    together = resolving_together(teacher, ann_id, [rushing])
    circle.bo.send(noting(ann_id, rushing, on: 2))
    expect teacher.send(alone) fails e and e.message.starts_with("The notes of this fault have")
    expect teacher.send(together) fails e and e.message.starts_with("Nothing was resolved")
    expect seen_by(circle.ann) == "Rushing"
  })
}

// ## Waiting

test "a pin waits while its fault's notes are gone, until the fault is open again" {
  is_unticked = each(true, false)
  play(() => {
    circle = with_pin(looking_down)
    Circle { teacher, ann, bo, ann_id, .. } = circle
    if is_unticked {
      bo.send(noting(ann_id, looking_down, is_seen: false))
    } else {
      open = teacher.send(Server.students.page(ann_id)).open
      fault = open.first_where(it => it.id == looking_down) else panic("not open")
      teacher.send(Server.students.remove_note(ann_id, fault.notes[0].id))
    }

    expect seen_by(ann) == "Narrow stance" and circle.pinned() == looking_down
    bo.send(noting(ann_id, looking_down))
    expect seen_by(ann) == "Looking down"
  })
}

test "deleting a fault ends the pins that wait for it, and no other" {
  play(() => {
    circle = with_pin(looking_down)
    Circle { teacher, ann, bo, cy, ann_id, cy_id, .. } = circle
    teacher.send(Server.pins.pin(cy_id, rushing))
    expect teacher.send(deleting(teacher, looking_down)) fails e
      and e.message.contains("in a student's record")
    expect seen_by(ann) == "Looking down"

    bo.send(noting(ann_id, looking_down, is_seen: false))
    teacher.send(deleting(teacher, looking_down))
    expect circle.pinned() is none and seen_by(ann) == "Narrow stance" and seen_by(cy) == "Rushing"
  })
}

test "withdrawing an invitation leaves other people's pins, and disabling someone leaves theirs" {
  play(() => {
    circle = with_pin(rushing)
    circle.teacher.send(Server.people.invite("Di", "di@example.com", :student))
    di_id = id_of(circle.teacher, "di")
    for call in [
      noting(di_id, leaning),
      Server.pins.pin(di_id, leaning),
      Server.people.withdraw(di_id),
      Server.people.set_disabled(circle.ann_id, true),
    ] {
      circle.teacher.send(call)
    }

    expect circle.pinned() == rushing
  })
}

// ## The student's page

fn Circle.open_page(self) -> BrowserTab { @teacher.open_tab("/students/{@ann_id}") }

// The correction, and why it is that.
fn card(tab: BrowserTab) -> List<Text> { tab.texts(css(".chosen :is(h2, .badge, .why)")) }

const unpinned_card: List<Text> = [
  "Narrow stance",
  "It explains: Tense shoulders and Raised elbows.",
]

test "the teacher pins one fault and then another, and unpins it from the card or its row" {
  place = each(".chosen", ".open-faults")
  play(() => {
    circle = on_march_1()
    tab = circle.open_page()
    expect card(tab) == unpinned_card and not tab.is_visible("Pinned")
    tab.click("Pin Narrow stance")
    expect card(tab) == [
      "Narrow stance",
      "Pinned",
      "It explains: Tense shoulders and Raised elbows.",
      "Without the pin, their correction would be Narrow stance.",
    ]

    tab.click("Pin Looking down")
    expect card(tab)
      == ["Looking down", "Pinned", "Without the pin, their correction would be Narrow stance."]
    expect tab.texts(css(".open-faults li:has(.seal) :is(h3, .badge)"))
      == ["Looking down", "Correction", "Pinned"]
    expect tab.texts(css(".is-chosen")) == ["Looking down"] and tab.count(css(".waiting-pin")) == 0

    tab.click(css("{place} button", text: "Unpin"))
    expect card(tab) == unpinned_card and not tab.is_visible("Pinned")
  })
}

test "the page says why a pin is waiting, and she can unpin it there" {
  has_cause = each(true, false)
  play(() => {
    circle = with_pin(looking_down)
    if has_cause {
      circle.teacher.send(Server.links.add(rushing, looking_down))
    } else {
      circle.bo.send(noting(circle.ann_id, looking_down, is_seen: false))
    }

    tab = circle.open_page()
    why = if has_cause {
      ", because it's explained by Rushing."
    } else {
      " until that fault is open again."
    }

    expect tab.texts(css(".waiting-pin p")) == ["The pin on Looking down is waiting{why}"]
    expect card(tab) == unpinned_card and not tab.is_visible("Pinned")
    tab.click(css(".waiting-pin button"))
    expect tab.count(css(".waiting-pin")) == 0 and circle.pinned() is none
  })
}

test "a waiting pin is shown even when no fault is open" {
  play(() => {
    Circle { teacher, bo, cy, cy_id, .. } = on_march_1()
    teacher.send(Server.pins.pin(cy_id, rushing))
    for fault in [stance, shoulders, rushing] { bo.send(noting(cy_id, fault, is_seen: false)) }
    tab = teacher.open_tab("/students/{cy_id}")
    expect seen_by(cy) is none and tab.is_visible("No fault is open, so there's no correction.")
    tab.click("Unpin Rushing")
    expect tab.count(css(".waiting-pin")) == 0
  })
}

test "a teacher who reads Chinese pins, and is refused, in Chinese" {
  play(() => {
    circle = on_march_1()
    tab = circle.teacher.open_tab("/students/{circle.ann_id}?lang=zh-TW")
    tab.click("指定「Rushing」為功課")
    expect card(tab) == ["Rushing", "已指定", "如果沒有指定，功課會是「Narrow stance」。"]
    tab.click("指定「Tense shoulders」為功課")
    expect tab.is_visible(
      "「Tense shoulders」源自「Narrow stance」。在「Narrow stance」改正之前，無法指定為功課。"
    )

    tab.set_network(:late_request(2s), only: "/_calls/pins/pin")
    tab.click("指定「Looking down」為功課")
    for fault in [looking_down, rushing] {
      circle.bo.send(noting(circle.ann_id, fault, is_seen: false))
    }

    wait(4s)
    expect tab.is_visible("「Looking down」不在這位學員的待改之列，因此無法指定為功課。")
    expect tab.texts(css(".waiting-pin :is(p, button)"))
      == ["指定的「Rushing」暫不生效，要等這個毛病再次列入待改。", "取消指定"]
  })
}

// ## The overview

// Ann's, Bo's and Cy's corrections, with their labels.
fn corrections(overview: BrowserTab) -> List<Text> { overview.texts(css("tbody td:nth-child(2)")) }

test "Ann, her page and the overview have the pinned fault, after a restart and on March 20 too" {
  play(() => {
    circle = on_march_1()
    first_tab = circle.open_page()
    first_tab.click("Pin Rushing")
    first_tab.click("Add a personal word")
    first_tab.type("Your word", "Stay behind the group.")
    first_tab.click("Save")
    first_tab.close()
    expect_rushing_pinned(circle)
    kill()
    start([])
    expect_rushing_pinned(circle)
    move_clock(19 * 24h)
    expect_rushing_pinned(Circle {
      ..circle,
      teacher: signed_in("teacher"),
      ann: signed_in("Ann"),
      cy: signed_in("Cy"),
    })
  })
}

fn expect_rushing_pinned(circle: Circle) {
  (morning, page) = (circle.ann.open_tab("/"), circle.open_page())
  expect morning.texts(css("h1, .guidance")) == [
    "Rushing",
    "Move as if drawing silk from a cocoon. Let each posture finish before the next begins.",
    "Stay behind the group.",
  ]

  expect card(page)
    == ["Rushing", "Pinned", "Without the pin, their correction would be Narrow stance."]
  expect seen_by(circle.cy) == "Narrow stance"
  overview = circle.teacher.open_tab("/students")
  expect corrections(overview) == ["Rushing Pinned", "—", "Narrow stance"]
  expect overview.texts(css(".bars span, .bars b")) == ["Narrow stance", "1", "Rushing", "1"]
  for tab in [morning, page, overview] { tab.close() }
}

test "the overview flags a pinned correction that looks gone, and doesn't label a waiting pin" {
  play(() => {
    circle = with_pin(rushing)
    circle.go_to_march_2()
    overview = circle.teacher.open_tab("/students")
    expect corrections(overview) == ["Rushing Pinned Looks gone", "—", "Narrow stance"]
    circle.bo.send(noting(circle.ann_id, rushing, is_seen: false))
    wait(3s)
    expect corrections(overview) == ["Narrow stance", "—", "Narrow stance"]
  })
}

// ## What others are sent

test "Bo and Cy are sent just what they would be with no pin" {
  set_time_limit(5m)
  two_worlds.run(play, worlds => {
    circle = on_march_1()
    _ = worlds.secretly(owner: circle.teacher, outsiders: [circle.bo, circle.cy], () => {
      circle.teacher.post_call(circle.pinning(rushing))
    })

    for is_seen in [false, true] {
      circle.bo.send(noting(circle.ann_id, rushing, is_seen: is_seen))
    }

    for outsider in [copy circle.bo, copy circle.cy] { try_teachers_calls(outsider, circle.ann_id) }
  })
}

test "Ann is sent just what she would be with no pin, and Rushing as her only noted fault" {
  set_time_limit(5m)
  two_worlds.run(play, worlds => {
    circle = on_march_1()
    _ = worlds.secretly_either(
      owner: circle.teacher,
      outsiders: [circle.ann],
      () => circle.teacher.post_call(circle.pinning(rushing)),
      () => {
        for fault in [stance, shoulders, elbows] {
          circle.bo.send(noting(circle.ann_id, fault, is_seen: false))
        }

        circle.bo.post_call(noting(circle.ann_id, looking_down, is_seen: false))
      },
    )

    try_teachers_calls(circle.ann, circle.ann_id)
  })
}
