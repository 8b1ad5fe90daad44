// What has to hold on every screen, for someone who reads Chinese.
import calls { Edit }
import test_tabs { open_tab }
import server/scenarios { TestClient, anonymous }
import ./account { joined, signed_in }
import ./main { play }
import ./people { id_of, invited }
import ./reset
import ./roles { Role }
import ./sample_circle { sample_circle }

with scenarios, test_tabs

// Each screen is tried with each ending, so this covers one that comes to use its query or
// fragment.
test "switching language and back changes nothing else, on any screen" {
  set_time_limit(2m)
  (query, fragment) = (each("", "practice=yesterday&x=a%26b"), each("", "#0a1b"))
  play(() => {
    circle = sample_circle()
    teachers_paths: List<Text> = [
      "/students",
      "/students/ready",
      "/students/{circle.student_id}",
      "/notes",
      "/notes/{circle.student_id}",
      "/faults",
      "/faults/1",
      "/people",
      "/account",
      "/reset",
      "/forgot-password",
    ]

    ending = if query.is_empty() { fragment } else { "?{query}{fragment}" }
    for path in teachers_paths { expect_round_trip(circle.teacher.open_tab("{path}{ending}")) }
    expect_round_trip(circle.student.open_tab("/{ending}"))
    expect_round_trip(open_tab("/notes{ending}"))  // A visitor is asked to sign in there.
  })
}

fn expect_round_trip(tab: test_tabs.BrowserTab) {
  (address, shown) = (parts_of(tab.address()), tab.screen().cut('\n').1)
  for language in ["中文", "English"] {
    tab.click(language)
    expect parts_of(tab.address()) == address
  }

  expect tab.screen().cut('\n').1 == shown
  tab.close()
}

// An address's path, its parameters apart from the language, and its fragment.
fn parts_of(address: Str) -> (Text, List<Text>, Text?) {
  (rest, fragment) = address.cut('#')
  (path, query) = rest.cut('?')
  parameters =
    (query else "").split('&').list().filter(it => it != "" and not it.starts_with("lang="))
  (path, parameters.map(it => Text(it)).sorted(), fragment.map(it => Text(it)))
}

const catalog: [u8] = embed "../site/catalogs/zh-TW.json"

type Standing = invited | withdrawn | newcomer | student | disabled | teacher | herself

type Request =
  | invite
  | correct_address
  | rename
  | withdraw
  | set_role
  | set_disabled
  | sign_in
  | join
  | send_link

// `stet build` lists the app's own refusals when the catalog lacks them, but not all of the sign-in
// library's. A screen can be out of date, so any of these calls can meet any account.
test "whatever is asked about an account, a refusal has a translation" {
  set_time_limit(2m)
  (standing, request) = (each(Standing.all), each(Request.all))
  play(() => {
    teacher = signed_in("teacher")
    (id, email) = account_that_is(standing, teacher)
    reply = match request {
      :invite => teacher.post_call(Server.people.invite("Bo", email, each(Role.all)))
      :correct_address => {
        address = each("bo@example.com", "teacher@example.com", "bo")
        teacher.post_call(Server.people.correct_address(id, Edit.of(email, address)))
      }
      :rename => teacher.post_call(Server.people.rename(id, Edit.of("Ann", "Bo")))
      :withdraw => teacher.post_call(Server.people.withdraw(id))
      :set_role => teacher.post_call(Server.people.set_role(id, each(Role.all)))
      :set_disabled => teacher.post_call(Server.people.set_disabled(id, each(true, false)))
      :sign_in => anonymous().post_call(Server.account.sign_in(email, "a-password"))
      :join => anonymous().post_call(Server.account.join("Bo", email, "a-password", "000000"))
      :send_link => anonymous().post_call(Server.reset.send_link(email))
    }

    if reply.status() == 200 { return }
    sentence =
      reply.text_at(if reply.contains(`"template"`) { "template.sentence" } else { "message" })
    expect catalog.contains("\"text: {sentence}\":")
  })
}

// Returns its id and its address.
fn account_that_is(standing: Standing, teacher: TestClient) -> (Text, Text) {
  match standing {
    :invited | :withdrawn => teacher.send(Server.people.invite("Ann", "ann@example.com", :student))
    :newcomer => _ = joined("ann")
    :student | :disabled => _ = invited("Ann")
    :teacher => _ = invited("Ann", :teacher)
    :herself => return (id_of(teacher, "teacher"), "teacher@example.com")
  }

  id = id_of(teacher, "ann")
  if standing is :withdrawn { teacher.send(Server.people.withdraw(id)) }
  if standing is :disabled { teacher.send(Server.people.set_disabled(id, true)) }
  (id, "ann@example.com")
}
