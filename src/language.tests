// What has to hold on every screen, for someone who reads Chinese.
import test_tabs { open_tab }
import server/scenarios
import ./main { play }
import ./sample_circle { sample_circle }

with scenarios, test_tabs

// Each screen is tried with each ending, so this covers one that comes to use its query or
// fragment.
test "switching language and back changes nothing else, on any screen" {
  set_time_limit(2m)
  (query, fragment) = (each("", "practice=yesterday&x=a%26b"), each("", "#0a1b"))
  play(() => {
    circle = sample_circle()
    teachers_paths: List<Text> = [
      "/students", "/students/{circle.student_id}", "/notes", "/notes/{circle.student_id}",
      "/faults", "/faults/1", "/people", "/account", "/reset", "/forgot-password",
    ]

    ending = if query.is_empty() { fragment } else { "?{query}{fragment}" }
    for path in teachers_paths { expect_round_trip(circle.teacher.open_tab("{path}{ending}")) }
    expect_round_trip(circle.student.open_tab("/{ending}"))
    expect_round_trip(open_tab("/notes{ending}"))  // A visitor is asked to sign in there.
  })
}

fn expect_round_trip(tab: test_tabs.BrowserTab) {
  (address, shown) = (parts_of(tab.address()), tab.screen().cut('\n').1)
  for language in ["中文", "English"] {
    tab.click(language)
    expect parts_of(tab.address()) == address
  }

  expect tab.screen().cut('\n').1 == shown
  tab.close()
}

// An address's path, its parameters apart from the language, and its fragment.
fn parts_of(address: Str) -> (Text, List<Text>, Text?) {
  (rest, fragment) = address.cut('#')
  (path, query) = rest.cut('?')
  parameters =
    (query else "").split('&').list().filter(it => it != "" and not it.starts_with("lang="))
  (path, parameters.map(it => Text(it)).sorted(), fragment.map(it => Text(it)))
}
