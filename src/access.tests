import calls { Edit, Seen }
import server/access_test { Customer }
import server/request_search
import server/scenarios { TestClient, anonymous }
import server/two_worlds
import ./account { joined, signed_in }
import ./faults { add_fault }
import ./links
import ./main { play }
import ./notes { Tick, march, marking, noting }
import ./people { id_of, invited }
import ./pins
import ./short_list { add_chart, short, teacher_with_chart }
import ./students { Evidence, resolving }
import ./common_faults
import ./ready { resolving_together }

// This fails if a student can see or change what's another's, or if anyone can use what their role
// doesn't allow. It finds each export by itself.
test "each route keeps students apart" with scenarios {
  set_time_limit(5m)
  access_test.run(play, set_up_users, [:shared("/_calls/account/join"), :shared("/_calls/reset/*")])
}

// This plays a scene twice, changing only a secret, and fails if any route then sends an outsider
// something different.
test "only the teacher can tell what a member's email address is" with scenarios {
  set_time_limit(5m)
  two_worlds.run(play, worlds => {
    (teacher, (bo, _)) = (signed_in("teacher"), invited("bo", :senior))
    _ = worlds.secretly_either(
      owner: teacher,
      outsiders: [bo, anonymous()],
      () => teacher.post_call(Server.people.invite("Ann", "ann@example.com", :student)),
      () => teacher.post_call(Server.people.invite("Ann", "amy@example.com", :student)),
    )

    try_teachers_calls(bo, "")
  })
}

test "a student can't tell what else was noted about them, or what was resolved in another"
    with scenarios {
  set_time_limit(5m)
  two_worlds.run(play, worlds => {
    (teacher, (ann, ann_id), (_, cy_id)) = (teacher_with_chart(), invited("Ann"), invited("Cy"))
    teacher.send(noting(ann_id, short.stance))
    _ = worlds.secretly(owner: teacher, outsiders: [ann, anonymous()], () => {
      for fault in [short.shoulders, short.rushing] { teacher.send(noting(ann_id, fault)) }
      _ = teacher.send(Server.students.advise(ann_id, short.rushing, Edit.of("", "Slow down.")))
      teacher.send(noting(cy_id, short.stance))
      teacher.post_call(resolving(teacher, cy_id, short.stance))
    })

    try_teachers_calls(ann, ann_id)
  })
}

test "a senior member can't tell what others have noted, or what the teacher has resolved"
    with scenarios {
  set_time_limit(5m)
  two_worlds.run(play, worlds => {
    (teacher, (_, ann_id), (bo, _)) = (teacher_with_chart(), invited("Ann"), invited("Bo", :senior))
    bo.send(noting(ann_id, short.stance))
    _ = worlds.secretly(owner: teacher, outsiders: [bo], () => {
      teacher.send(noting(ann_id, short.rushing))
      teacher.post_call(resolving(teacher, ann_id, short.stance))
    })

    bo.send(noting(ann_id, short.rushing))
    tick = Tick { student_id: ann_id, fault_id: short.rushing, day: march(1) }
    _ = bo.send(Server.notes.set_remark(tick, Edit.of("", "In the turns")))
    bo.send(noting(ann_id, short.stance, is_seen: false))
    try_teachers_calls(bo, ann_id)
  })
}

test "a senior member can't tell what else was noted about them, how often, or by whom"
    with scenarios {
  set_time_limit(5m)
  two_worlds.run(play, worlds => {
    (teacher, (_, ann_id)) = (teacher_with_chart(), invited("Ann"))
    ((bo, bo_id), (cy, _)) = (invited("Bo", :senior), invited("Cy", :senior))
    bo.send(noting(ann_id, short.stance))
    teacher.send(noting(bo_id, short.stance))

    // Bo's correction is the stance in both worlds.
    _ = worlds.secretly(owner: teacher, outsiders: [bo], () => {
      for fault in [short.stance, short.shoulders, short.rushing] { cy.send(noting(bo_id, fault)) }
      tick = Tick { student_id: bo_id, fault_id: short.stance, day: march(1) }
      _ = cy.send(Server.notes.set_remark(tick, Edit.of("", "In the turns")))
      teacher.post_call(Server.students.advise(bo_id, short.rushing, Edit.of("", "Slow down.")))
    })

    // Being refused for a box of their own mustn't show whether someone else has ticked it.
    for fault in [short.stance, short.rushing, short.breath] {
      for is_seen in [true, false] { _ = bo.post_call(noting(bo_id, fault, is_seen: is_seen)) }
      own_box = Tick { student_id: bo_id, fault_id: fault, day: march(1) }
      _ = bo.post_call(Server.notes.set_remark(own_box, Edit.of("In the turns", "")))
    }

    tick = Tick { student_id: ann_id, fault_id: short.stance, day: march(1) }
    _ = bo.send(Server.notes.set_remark(tick, Edit.of("", "Left side")))
    try_teachers_calls(bo, bo_id)
  })
}

test "a newcomer can't tell that there's a list of faults, a new student or a record"
    with scenarios {
  set_time_limit(5m)
  two_worlds.run(play, worlds => {
    (teacher, (_, ann_id), eve) = (signed_in("teacher"), invited("Ann"), joined("eve"))
    _ = worlds.secretly(owner: teacher, outsiders: [eve], () => {
      add_chart(teacher)
      teacher.send(Server.people.invite("Cy", "cy@example.com", :student))
      for fault in [short.stance, short.rushing] { teacher.send(noting(ann_id, fault)) }
      _ = teacher.send(
        Server.students.advise(id_of(teacher, "eve"), short.rushing, Edit.of("", "Slow."))
      )
      teacher.post_call(resolving(teacher, ann_id, short.stance))
    })

    try_teachers_calls(eve, id_of(teacher, "eve"))
  })
}

test "neither a student nor a senior member can tell whom someone else has marked" with scenarios {
  set_time_limit(5m)
  two_worlds.run(play, worlds => {
    (teacher, (ann, ann_id), (cy, _)) = (teacher_with_chart(), invited("Ann"), invited("Cy"))
    ((bo, _), (di, di_id)) = (invited("Bo", :senior), invited("Di", :senior))
    for id in [copy ann_id, copy di_id] { bo.send(noting(id, short.stance, on: 0)) }

    // The stance then looks gone in just one world.
    _ = teacher.send(Server.ready.set_needed(Edit.of(5, 1)))
    _ = worlds.secretly(owner: bo, outsiders: [ann, cy, di], () => {
      bo.send(marking(ann_id, on: 0))
      bo.send(marking(ann_id))
      bo.post_call(marking(di_id))
    })

    for id in [copy ann_id, copy di_id] {
      for is_watched in [true, false] { _ = di.post_call(marking(id, is_watched: is_watched)) }
    }

    try_teachers_calls(di, ann_id)
  })
}

// two_worlds can't make up working arguments for these, so each scene sends them.
pub fn try_teachers_calls(outsider: TestClient, student_id: Str) {
  guess = Evidence { student_id, fault_id: short.rushing, note_ids: [] }
  _ = outsider.post_call(Server.students.resolve(Seen.of(guess)))
  _ = outsider.post_call(Server.students.advise(student_id, short.rushing, Edit.of("", "Hurry.")))
  _ = outsider.post_call(Server.students.remove_mark(student_id, march(1), student_id))
  _ = outsider.post_call(Server.pins.pin(student_id, short.rushing))
  _ = outsider.post_call(Server.pins.unpin(student_id, short.rushing))
  _ = outsider.post_call(Server.ready.resolve(student_id, [guess]))
  _ = outsider.post_call(Server.ready.set_needed(Edit.of(5, 1)))
  _ = outsider.post_call(Server.people.correct_address(student_id, Edit.of("", "a@example.com")))
  _ = outsider.post_call(Server.common_faults.load(:english))
}

// Each role's routes are listed after `except`, so that a route that's added later is refused too.
const signing_in =
  "/_calls/account/join /_calls/account/sign_in /_calls/reset/* /_calls/session /_calls/sign_out"

const own_account =
  "{signing_in} /_calls/account/me /_calls/account/change_password /_calls/morning/mine"

const refused_to_newcomers = "/_calls/* except {own_account}"
const refused_to_seniors = "{refused_to_newcomers} /_calls/faults/list /_calls/notes/*"

// This is called for each of two students, on one server.
fn set_up_users(name: Str) -> Customer {
  (teacher, (student, student_id)) = (signed_in("teacher"), invited(name))
  (newcomer, signed_out) = (joined("new-{name}"), joined("old-{name}"))
  expect signed_out.post("/_calls/sign_out", "").status() == 204

  // The test copies the first change of role with each other role, so that mustn't be the leaver's.
  (senior, senior_id) = invited("senior-{name}")
  teacher.send(Server.people.set_role(senior_id, :senior))
  (leaver, leaver_id) = invited("left-{name}", :teacher)
  (slump, lean) = (add_fault(teacher, "Slump {name}"), add_fault(teacher, "Lean {name}"))
  teacher.send(Server.links.add(slump, lean))
  senior.send(noting(student_id, slump))
  senior.send(noting(student_id, lean))
  senior.send(marking(student_id))
  tick = Tick { student_id, fault_id: lean, day: march(1) }
  _ = senior.send(Server.notes.set_remark(tick, Edit.of("", "A remark on {name}")))
  _ = teacher.send(Server.students.advise(student_id, lean, Edit.of("", "A word to {name}")))
  teacher.send(Server.people.invite("Guest {name}", "gust-{name}@example.com", :student))
  teacher.send(Server.pins.pin(student_id, slump))
  teacher.send(Server.pins.unpin(student_id, slump))
  teacher.send(Server.pins.pin(student_id, slump))

  // Today's mark is enough for yesterday's fault to look gone.
  _ = teacher.send(Server.ready.set_needed(Edit.of(teacher.send(Server.ready.list()).needed, 1)))
  sway = add_fault(teacher, "Sway {name}")
  senior.send(noting(student_id, sway, on: 0))

  guest_id = id_of(teacher, "gust-{name}")

  // These only work once, so they come last, when every role has been set up to try them.
  for call in [
    resolving(teacher, student_id, slump),
    resolving_together(teacher, student_id, [sway]),
  ] {
    teacher.send(call)
  }

  corrected: Edit<Text> = Edit.of("gust-{name}@example.com", "guest-{name}@example.com")
  _ = teacher.send(Server.people.correct_address(guest_id, corrected))

  Customer {
    people: [student],
    staff: [copy teacher, copy senior],
    staff_only: [
      "/_calls/people/*", "/_calls/circle/*", "/_calls/common_faults/*", "/_calls/faults/*",
      "/_calls/links/*", "/_calls/notes/*", "/_calls/ready/*", "/_calls/students/*",
      "/_calls/pins/*", "/_calls/account/rename",
    ],
    refused: [
      (signed_out, "/_calls/account/me"),
      (newcomer, refused_to_newcomers),
      (senior, refused_to_seniors),
    ],
    leavers: [(leaver, teacher.new_call(Server.people.set_disabled(leaver_id, true)))],
  }
}

test "no request breaks a rule or gets a 500" (seed: request_search.Seed) with scenarios {
  set_time_limit(10m)

  // The first needs an empty list and the second a mailed code, so they have scenes of their own.
  except = ["POST /_calls/common_faults/load", "POST /_calls/reset/set_password"]
  request_search.run(play, seed, set_up_users, except: except, requests: 300)
}
