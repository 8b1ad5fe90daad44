import server/access_test { Customer }
import server/scenarios { anonymous }
import server/two_worlds
import ./account { joined, signed_in }
import ./faults { add_fault }
import ./main { play }
import ./notes { noting }
import ./people { invited }
import ./students { resolving }
import ./links

// This fails if a student can see or change what's another's, or if anyone can use what their role
// doesn't allow. It finds each export by itself.
test "each route keeps students apart" with scenarios {
  set_time_limit(5m)
  access_test.run(play, set_up_users, [:shared("/_calls/account/join"), :shared("/_calls/reset/*")])
}

// This plays a scene twice, changing only a secret, and fails if any route then sends an outsider
// something different.
test "only the teacher can tell what a member's email address is" with scenarios {
  set_time_limit(5m)
  two_worlds.run(play, worlds => {
    (teacher, (bo, _)) = (signed_in("teacher"), invited("bo", :senior))
    _ = worlds.secretly_either(
      owner: teacher,
      outsiders: [bo, anonymous()],
      () => teacher.post_call(Server.people.invite("Ann", "ann@example.com", :student)),
      () => teacher.post_call(Server.people.invite("Ann", "amy@example.com", :student)),
    )
  })
}

// Each role's routes are listed after `except`, so that a route that's added later is refused too.
const own_account = "/_calls/account/* /_calls/reset/* /_calls/session /_calls/sign_out"
const refused_to_newcomers = "/_calls/* except {own_account}"
const refused_to_seniors = "{refused_to_newcomers} /_calls/faults/list /_calls/notes/*"

// This is called for each of two students, on one server.
fn set_up_users(name: Str) -> Customer {
  (teacher, (student, student_id)) = (signed_in("teacher"), invited(name))
  (newcomer, signed_out) = (joined("new-{name}"), joined("old-{name}"))
  expect signed_out.post("/_calls/sign_out", "").status() == 204
  ((senior, _), (leaver, leaver_id)) =
    (invited("senior-{name}", :senior), invited("left-{name}", :teacher))
  (slump, rushing) = (add_fault(teacher, "Slump {name}"), add_fault(teacher, "Rushing {name}"))
  teacher.send(Server.links.add(slump, rushing))
  senior.send(noting(student_id, slump))
  senior.send(noting(student_id, rushing))
  teacher.send(resolving(teacher, student_id, slump))
  Customer {
    people: [student],
    staff: [copy teacher, copy senior],
    staff_only: [
      "/_calls/people/*", "/_calls/faults/*", "/_calls/links/*", "/_calls/notes/*",
      "/_calls/students/*",
    ],
    refused: [
      (signed_out, "/_calls/account/me"),
      (newcomer, refused_to_newcomers),
      (senior, refused_to_seniors),
    ],
    leavers: [(leaver, teacher.new_call(Server.people.set_disabled(leaver_id, true)))],
  }
}
