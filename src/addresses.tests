// Correcting the address of someone who hasn't accepted their invitation.
import calls { Edit, ExportCall }
import tasks
import test_tabs { BrowserTab, css }
import server/scenarios { TestClient, anonymous, checkpoint, consistently, kill, start, wait }
import ./account { joined, mailed_code, signed_in }
import ./common_faults { looking_down, rushing }
import ./main { give_role_unchecked, play, play_on }
import ./morning
import ./notes { marking, noting }
import ./people { Person, id_of }
import ./pins
import ./reset
import ./small_circle { new_circle }
import ./students

with scenarios

const too_late = "They've already accepted, so their address can't be changed."

// Invites Di at an address that starts with `login`, and returns her id and her link's code.
fn invite_di(teacher: TestClient, login: Str) -> (Text, Text) {
  since = checkpoint()
  teacher.send(Server.people.invite("Di", "{login}@example.com", :student))
  (id_of(teacher, login), mailed_code(login, since))
}

fn correcting(id: Str, login: Str, new_login: Str) -> ExportCall<Text> {
  Server.people.correct_address(id, Edit.of("{login}@example.com", "{new_login}@example.com"))
}

// Returns the new link's code.
fn correct(teacher: TestClient, id: Str, login: Str, new_login: Str) -> Text {
  since = checkpoint()
  _ = teacher.send(correcting(id, login, new_login))
  mailed_code(new_login, since)
}

fn accepts(code: Str) -> Bool {
  anonymous().post_call(Server.reset.set_password(code, "a-password")).status() == 200
}

fn everyone_named_di(teacher: TestClient) -> List<Person> {
  teacher.send(Server.people.list()).filter(it => it.name == "Di")
}

test "a corrected address keeps the whole record, and only its link works" {
  play(() => {
    circle = new_circle()
    teacher = copy circle.teacher
    (id, first_code) = invite_di(teacher, "dj")
    for call in [noting(id, looking_down), noting(id, rushing), marking(id)] {
      circle.bo.send(call)
    }

    teacher.send(Server.pins.pin(id, rushing))
    _ = teacher.send(Server.students.advise(id, rushing, Edit.of("", "Slow down.")))
    (page, listed) = (teacher.send(Server.students.page(id)), everyone_named_di(teacher))

    code = correct(teacher, id, "dj", "di")
    expect everyone_named_di(teacher) == [Person { ..listed[0], email: "di@example.com" }]
    expect listed[0].is_invited and listed[0].role is :student
    expect teacher.send(Server.students.page(id)) == page and not accepts(first_code)
    kill()
    start([])
    expect not accepts(first_code) and accepts(code)
    shown = signed_in("di").send(Server.morning.mine()).correction
    expect shown?.name == "Rushing" and shown?.advice == "Slow down."
  })
}

test "a correction that's refused changes nothing, and mails nobody" {
  play(() => {
    (circle, _) = (new_circle(), joined("eve"))
    teacher = copy circle.teacher
    (id, code) = invite_di(teacher, "di")
    (listed, since) = (teacher.send(Server.people.list()), checkpoint())
    for login in ["ann", "ANN", "eve", "teacher"] {
      expect teacher.send(correcting(id, "di", login)) fails e
        and e.message == "That name or email address already has an account."
    }

    for address in ["di", "", "di @example.com"] {
      expect teacher.send(
        Server.people.correct_address(id, Edit.of("di@example.com", address))
      ) fails e and e.message == "That isn't a valid name or email address."
    }

    for other in [copy circle.bo, signed_in("ann")] {
      expect other.send(correcting(id, "di", "mine")) fails e and e.kind is :forbidden
    }

    expect teacher.send(correcting(id, "dj", "dee")) fails e and e.code == "changed_elsewhere"
    expect teacher.send(Server.people.list()) == listed and accepts(code)

    expect teacher.send(correcting(id, "di", "dee")) fails e and e.message == too_late
    expect consistently(20s, () => since.outgoing_calls("MAIL").is_empty())
    expect signed_in("di").send(Server.account.me()).name == "Di"
  })
}

test "an invitation that was withdrawn has no address to correct" {
  play(() => {
    teacher = new_circle().teacher
    (id, _) = invite_di(teacher, "dj")
    teacher.send(Server.people.withdraw(id))
    expect teacher.send(correcting(id, "dj", "di")) fails e
      and e.message == "That invitation has been withdrawn."
  })
}

test "the new address is held as an invited one is, and the old one is free" {
  play(() => {
    teacher = signed_in("teacher")
    _ = correct(teacher, invite_di(teacher, "dj").0, "dj", "di")
    expect joined("dj").send(Server.account.me()).role is :newcomer
    expect teacher.send(Server.people.invite("Ed", "di@example.com", :student)) fails e
      and e.message.starts_with("Di is already invited at that address.")

    wait(11m)
    since = checkpoint()
    anonymous().send(Server.reset.send_link("di@example.com"))
    expect accepts(mailed_code("di", since))
  })
}

test "a link that's still waiting to be mailed never goes to the wrong address" {
  play(() => {
    teacher = signed_in("teacher")
    scenarios.set_peer("smtp", :down)
    teacher.send(Server.people.invite("Di", "dj@example.com", :student))
    wait(5s)
    _ = teacher.send(correcting(id_of(teacher, "dj"), "dj", "di"))
    since = checkpoint()
    scenarios.set_peer("smtp", :ok)
    anonymous().send(Server.reset.send_link("dj@example.com"))
    wait(5m)
    expect since.outgoing_calls("MAIL dj@").is_empty() and accepts(mailed_code("di", since))
  })
}

test "of a correction and an acceptance that are sent at once, just one is saved" {
  play(() => {
    teacher = signed_in("teacher")
    (id, code) = invite_di(teacher, "dj")
    requests = [
      teacher.new_call(correcting(id, "dj", "di")),
      anonymous().new_call(Server.reset.set_password(code, "a-password")),
    ]

    simulate(only: [], () => {
      are_saved = tasks.map_index(2, i => requests[i].send().status() == 200)
      di = copy everyone_named_di(teacher)[0]
      expect are_saved == [di.is_invited, not di.is_invited]
      expect di.email == if di.is_invited { "di@example.com" } else { "dj@example.com" }
    })
  })
}

test "an earlier release's invitation as a teacher isn't sent on to another address" {
  play_on(:old_roles, () => {
    teacher = signed_in("teacher")
    (id, _) = invite_di(teacher, "dj")
    give_role_unchecked(id, :teacher)
    expect teacher.send(correcting(id, "dj", "di")) fails e
      and e.message.starts_with("An invitation can't make a teacher.")
    teacher.send(Server.people.set_role(id, :senior))
    expect accepts(correct(teacher, id, "dj", "di"))
    expect signed_in("di").send(Server.account.me()).role is :senior
  })
}

// ## Through the page

fn type_address(tab: BrowserTab, address: Str) {
  tab.click("Change Di")
  tab.click("Correct the address")
  tab.type("Their email", address)
}

test "the teacher corrects an address under People, but not once its owner has accepted"
    with test_tabs {
  play(() => {
    teacher = signed_in("teacher")
    _ = invite_di(teacher, "dj")
    (tab, since) = (teacher.open_tab("/people"), checkpoint())
    type_address(tab, "teacher@example.com")
    tab.click("Save")
    expect tab.has_text(css("dialog form"), "That name or email address already has an account.")
    tab.type("Their email", "di@example.com")
    tab.click("Save")
    expect tab.is_visible("The address has been corrected.")
    expect tab.count(css("tbody tr"), showing: "Di") == 1
    expect tab.texts(css("tbody tr", showing: "Di"))[0].contains("di@example.com Student Invited")

    code = mailed_code("di", since)
    type_address(tab, "dee@example.com")
    expect accepts(code)
    wait(each(0s, 5s))
    tab.click("Save")
    expect tab.has_text(css("dialog form"), too_late)
    tab.click("Cancel")
    tab.click("Change Di")
    expect tab.is_visible("Rename") and not tab.is_visible("Correct the address")
  })
}

test "if the reply is lost, the address is corrected once, and its one link works" with test_tabs {
  play(() => {
    teacher = signed_in("teacher")
    _ = invite_di(teacher, "dj")
    (tab, since) = (teacher.open_tab("/people"), checkpoint())
    type_address(tab, "di@example.com")
    tab.set_network(:lost_reply(1))
    tab.click("Save")
    wait(1m)
    expect not tab.is_visible("Their email") and since.outgoing_calls("MAIL").size == 1
    expect accepts(mailed_code("di", since))
  })
}

test "a disabled invitee's address is corrected, and she's told that no link goes" with test_tabs {
  play(() => {
    teacher = signed_in("teacher")
    (id, first_code) = invite_di(teacher, "dj")
    teacher.send(Server.people.set_disabled(id, true))
    (tab, since) = (teacher.open_tab("/people"), checkpoint())
    type_address(tab, "di@example.com")
    expect tab.has_text(css("dialog p"), "No link is sent while their account is disabled.")
    tab.click("Save")
    expect consistently(20s, () => since.outgoing_calls("MAIL").is_empty())

    teacher.send(Server.people.set_disabled(id, false))
    expect not accepts(first_code)
    (same_id, code) = invite_di(teacher, "di")
    expect same_id == id and accepts(code)
  })
}

// ## After any history

type Login = di | dj | dee
type Step = correct(Login) | invite_again | ask_for_link | let_days_pass | restart
type Steps = List<Step> where 2 <= it.size <= 8

test "whatever came before a correction, only its link works, and the account is the same" (
  steps: Steps,
  last: Login,
) {
  set_time_limit(3m)
  play(() => {
    teacher = signed_in("teacher")
    (id, first_code) = invite_di(teacher, "dj")
    var login = Login.dj, earlier: List<Text> = [first_code]
    for step in steps {
      since = checkpoint()
      match step {
        :correct(new_login) => {
          earlier.push(correct(teacher, id, login.name, new_login.name))
          login = new_login
        }
        :invite_again => earlier.push(invite_di(teacher, login.name).1)
        :ask_for_link => {
          wait(11m)
          anonymous().send(Server.reset.send_link("{login.name}@example.com"))
          wait(20s)
          if not since.outgoing_calls("MAIL").is_empty() {
            earlier.push(mailed_code(login.name, since))
          }
        }
        :let_days_pass => scenarios.move_clock(3 * 24h)
        :restart => {
          kill()
          start([])
        }
      }
    }

    // Its mail is held up, so that only the correction itself can have ended the others.
    scenarios.set_peer("smtp", :down)
    _ = teacher.send(correcting(id, login.name, last.name))
    expect not earlier.any(code => accepts(code))
    since = checkpoint()
    scenarios.set_peer("smtp", :ok)
    expect accepts(mailed_code(last.name, since))
    expect signed_in(last.name).send(Server.account.me())
      == account.Me { name: "Di", role: :student }
    expect everyone_named_di(teacher).map(it => copy it.id) == [id]
  })
}
