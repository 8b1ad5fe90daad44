// No two people in the circle are given names that are alike.
import calls { Edit }
import test_tabs { css }
import server/scenarios { TestClient, anonymous, checkpoint, consistently, kill, start }
import ./account { joined, mailed_code, signed_in }
import ./main { play }
import ./people { id_of, invited, renaming }

fn taken_by(name: Str) -> Text { "{name} already has that name, or one like it." }

fn names_of(teacher: TestClient) -> List<Text> {
  teacher.send(Server.people.list()).map(person => Text(person.name))
}

// Returns what someone is told at each step of joining, from an address that starts with `login`.
fn join_as(name: Str, login: Str) -> List<(Int, Text)> {
  (email, since) = ("{login}@example.com", checkpoint())
  first = anonymous().post_call(Server.account.join(name, email, "a-password", none))
  code = mailed_code(login, since)
  second = anonymous().post_call(Server.account.join(name, email, "a-password", code))
  [first, second].map(reply => (reply.status(), copy reply.body))
}

test "nobody is renamed to another's name, however it's written" with scenarios {
  play(() => {
    (teacher, (_, ann), (_, cy)) = (signed_in("teacher"), invited("Ann"), invited("Cy"))
    for name in ["ann", "A nn", "Ａｎｎ", "A\u{200b}nn"] {
      expect teacher.send(renaming(teacher, cy, name)) fails e and e.message == taken_by("Ann")
      expect teacher.send(Server.account.rename(Edit.of("Teacher", name))) fails e
        and e.message == taken_by("Ann")
    }

    _ = teacher.send(renaming(teacher, ann, "ANN"))
    _ = teacher.send(renaming(teacher, cy, "Ann Lin"))
    expect names_of(teacher) == ["Teacher", "ANN", "Ann Lin"]
  })
}

test "nobody is invited under the name of a student, an invitee or someone who has left"
    with scenarios {
  play(() => {
    (teacher, _, (_, cy), before_mei) =
      (signed_in("teacher"), invited("Ann"), invited("Cy"), checkpoint())
    teacher.send(Server.people.set_disabled(cy, true))
    teacher.send(Server.people.invite("陳美玲", "mei@example.com", :student))
    _ = mailed_code("mei", before_mei)

    since = checkpoint()
    for (name, owner) in [("ANN", "Ann"), ("Cy", "Cy"), ("陳 美玲", "陳美玲")] {
      expect teacher.send(Server.people.invite(name, "new@example.com", :student)) fails e
        and e.message == taken_by(owner)
    }

    expect consistently(20s, () => since.outgoing_calls("MAIL").is_empty())
    expect names_of(teacher) == ["Teacher", "Ann", "Cy", "陳美玲"]
  })
}

test "a newcomer with a student's name is told nothing, and waits until she's renamed"
    with scenarios, test_tabs {
  play(() => {
    (teacher, _) = (signed_in("teacher"), invited("Ann"))
    expect join_as("Ann", "wu") == join_as("Eve", "eve")

    tab = teacher.open_tab("/people")
    tab.click("Let Ann in")
    expect tab.has_text(css("body"), "{taken_by("Ann")} Rename the newcomer first.")
    expect signed_in("wu").send(Server.account.me()).role is :newcomer

    tab.click("Rename Ann")
    tab.type("Their name", "ann")
    tab.click("Save")
    expect tab.is_visible(taken_by("Ann"))
    tab.type("Their name", "Ann Wu")
    tab.click("Save")
    tab.click("Let Ann Wu in")
    expect signed_in("wu").send(Server.account.me()).role is :student
  })
}

test "a teacher who is added at start-up gets the first name that's free" with scenarios {
  play(() => {
    teacher = signed_in("teacher")
    teacher.send(Server.people.invite("teacher3", "ann@example.com", :student))
    _ = join_as("Teacher 2", "eve")
    for login in ["wu", "ho"] {
      kill()
      start(["ADMIN_EMAIL={login}@example.com"])
    }

    expect signed_in("wu").send(Server.account.me()).name == "Teacher 2"
    expect signed_in("ho").send(Server.account.me()).name == "Teacher 4"
  })
}
