import calls { ExportCall, Seen }
import tasks
import test_tabs { css }
import server/scenarios { TestClient, anonymous, checkpoint }
import ./account { joined, mailed_code, signed_in }
import ./main { give_role_unchecked, play, play_on }
import ./morning { seen_by }
import ./notes { noting }
import ./people
import ./reset
import ./roles { Role }
import ./short_list { short, teacher_with_chart }
import ./students { resolving }
import ./faults

// Returns someone whom the teacher has invited, and their account's id. A teacher is invited as a
// student, and given the role once they've accepted.
pub fn invited(name: Str, role: Role = :student) -> (TestClient, Text) {
  (teacher, since) = (signed_in("teacher"), checkpoint())
  invited_as = if role is :teacher { Role.student } else { role }
  teacher.send(Server.people.invite(name, "{name.lower_ascii()}@example.com", invited_as))
  anonymous().send(Server.reset.set_password(mailed_code(name, since), "a-password"))
  id = id_of(teacher, name)
  if role is :teacher { teacher.send(Server.people.set_role(id, role)) }
  (signed_in(name), id)
}

pub fn id_of(teacher: TestClient, name: Str) -> Text {
  email = "{name.lower_ascii()}@example.com"
  everyone = teacher.send(Server.people.list())
  copy (everyone.first_where(it => it.email == email) else panic("not listed")).id
}

test "the teacher invites a senior member, makes them a student, and disables them"
    with scenarios, test_tabs {
  play(() => {
    (tab, since) = (signed_in("teacher").open_tab("/students"), checkpoint())
    tab.click("People")
    tab.click("Invite someone")
    tab.type("Their name", "ann")
    tab.type("Their email", "ann@example.com")
    tab.type("Their role", "senior")
    tab.click("Invite")
    anonymous().send(Server.reset.set_password(mailed_code("ann", since), "a-password"))

    ann = signed_in("ann")
    expect ann.send(Server.faults.list()).is_empty()
    tab.click("Change ann")
    tab.click("Student")
    expect ann.send(Server.faults.list()) fails e and e.kind is :forbidden
    tab.click("Change ann")
    tab.click("Disable the account")
    expect tab.texts(css("tbody .row > span")) == ["Teacher", "Student", "Disabled"]
    expect ann.send(Server.account.me()) fails e and e.kind is :signed_out
    tab.click("ann")
    expect tab.is_visible("Open faults")
  })
}

test "a senior member can't invite anyone, give a role or disable anyone" with scenarios {
  play(() => {
    ((ann, _), _) = (invited("ann", :senior), invited("bo"))
    inviting = Server.people.invite("cy", "cy@example.com", :student)
    expect ann.send(inviting) fails e and e.kind is :forbidden
    for person in signed_in("teacher").send(Server.people.list()) {
      expect ann.send(Server.people.set_role(person.id, :senior)) fails e and e.kind is :forbidden
      expect ann.send(Server.people.set_disabled(person.id, true)) fails e and e.kind is :forbidden
    }
  })
}

test "a teacher can disable another, even the first, but not themselves" with scenarios {
  play(() => {
    ((ann, ann_id), first) = (invited("ann", :teacher), signed_in("teacher"))
    ann.send(Server.people.set_disabled(id_of(ann, "teacher"), true))
    expect first.send(Server.people.list()) fails e and e.kind is :signed_out
    expect ann.send(Server.people.set_disabled(ann_id, true)) fails e and e.kind is :forbidden
  })
}

test "of two teachers who remove each other at once, one is left" with scenarios {
  is_demotion = each(true, false)
  play(() => {
    ((ann, ann_id), first) = (invited("ann", :teacher), signed_in("teacher"))
    removals = [ann_id, id_of(first, "teacher")].map(id => {
      if is_demotion {
        Server.people.set_role(id, :student)
      } else {
        Server.people.set_disabled(id, true)
      }
    })

    teachers = [first, ann]
    simulate(only: [], () => {
      replies = tasks.map_index(2, i => teachers[i].post_call(removals[i]))
      expect replies.count(reply => reply.status() == 200) == 1
      expect teachers.count(it => it.post_call(Server.people.list()).status() == 200) == 1
    })
  })
}

test "the teacher lets one newcomer in and turns another away" with scenarios, test_tabs {
  play(() => {
    (ann, mal, teacher) = (joined("ann"), joined("mal"), signed_in("teacher"))
    tab = teacher.open_tab("/people")
    tab.click("Let ann in")
    tab.click("Turn mal away")
    expect not tab.is_visible("Waiting to be let in")
    expect ann.send(Server.account.me()).role is :student
    expect mal.send(Server.account.me()) fails e and e.kind is :signed_out
    expect teacher.send(Server.people.set_role(id_of(teacher, "ann"), :newcomer)) fails e
      and e.message == "To keep someone out, disable their account."
  })
}

test "someone who is invited can be noted, and their record goes if that's withdrawn"
    with scenarios, test_tabs {
  play(() => {
    teacher = teacher_with_chart()
    teacher.send(Server.people.invite("Ann", "ann@example.com", :student))
    ann = id_of(teacher, "ann")
    teacher.send(noting(ann, short.stance))
    teacher.send(resolving(teacher, ann, short.stance))
    tab = teacher.open_tab("/people")
    tab.click("Change Ann")
    tab.click("Withdraw the invitation")
    tab.click("Withdraw it")
    expect teacher.send(Server.students.page(ann)) fails e and e.kind is :not_found

    // The rules would refuse this if a row of Ann's were left.
    teacher.send(Server.faults.delete(Seen.of(teacher.send(Server.faults.one(short.stance)))))
  })
}

test "an invited address can't be invited under another name, which would hand over its record"
    with scenarios, test_tabs {
  play(() => {
    (teacher, since) = (teacher_with_chart(), checkpoint())
    teacher.send(Server.people.invite("Ann", "home@example.com", :senior))
    code = mailed_code("home", since)
    teacher.send(noting(id_of(teacher, "home"), short.stance))

    tab = teacher.open_tab("/people")
    tab.click("Invite someone")
    tab.type("Their name", "Bo")
    tab.type("Their email", each("home@example.com", "Home@Example.com"))
    tab.click("Invite")
    expect tab.is_visible(
      "Ann is already invited at that address. To invite them again, enter that name."
    )

    // The first invitation is as it was.
    anonymous().send(Server.reset.set_password(code, "a-password"))
    ann = signed_in("home")
    expect ann.send(Server.account.me()) == account.Me { name: "Ann", role: :senior }
    expect seen_by(ann) == "Narrow stance"
  })
}

test "someone whose invitation has expired is invited again, and keeps their record"
    with scenarios {
  play(() => {
    teacher = teacher_with_chart()
    teacher.send(Server.people.invite("Ann", "ann@example.com", :student))
    teacher.send(noting(id_of(teacher, "ann"), short.stance))
    scenarios.wait(8 * 24h)
    (ann, _) = invited(each("Ann", "ann"))
    expect seen_by(ann) == "Narrow stance"
  })
}

test "a teacher who reads Chinese is told in Chinese that it's too late to withdraw"
    with scenarios, test_tabs {
  play(() => {
    (teacher, since) = (signed_in("teacher"), checkpoint())
    teacher.send(Server.people.invite("Ann", "ann@example.com", :student))
    code = mailed_code("ann", since)
    tab = teacher.open_tab("/people?lang=zh-TW")
    tab.click("變更Ann的帳號")
    tab.click("撤回邀請")
    anonymous().send(Server.reset.set_password(code, "a-password"))
    scenarios.wait(5s)
    tab.click("確定撤回")
    expect tab.has_text(css("body"), "這個帳號可能已在使用，無法撤回。")
  })
}

test "nobody is invited as a teacher, and no mail goes" with scenarios, test_tabs {
  play(() => {
    (teacher, since) = (signed_in("teacher"), checkpoint())
    expect teacher.send(Server.people.invite("Fay", "fay@example.com", :teacher)) fails e
      and e.message == "An invitation can only make a student or a senior member."
    expect scenarios.consistently(20s, () => since.outgoing_calls("MAIL").is_empty())

    tab = teacher.open_tab("/people")
    tab.click("Invite someone")
    expect tab.texts(css("[name=role] option")) == ["Student", "Senior member"]
  })
}

test "someone can only be made a teacher once they've accepted" with scenarios, test_tabs {
  play(() => {
    (teacher, since) = (signed_in("teacher"), checkpoint())
    teacher.send(Server.people.invite("Fay", "fay@example.com", :student))
    tab = teacher.open_tab("/people")
    make_teacher(tab, "Fay")
    expect tab.has_text(
      css("body"),
      "Nobody can be made a teacher until they've accepted their invitation.",
    )

    anonymous().send(Server.reset.set_password(mailed_code("fay", since), "a-password"))
    expect signed_in("fay").send(Server.account.me()).role is :student
    scenarios.wait(5s)
    make_teacher(tab, "Fay")
    expect signed_in("fay").send(Server.account.me()).role is :teacher
  })
}

test "an invitation as a teacher that an earlier release sent still stands" with scenarios {
  play_on(:old_roles, () => {
    (teacher, since) = (signed_in("teacher"), checkpoint())
    teacher.send(Server.people.invite("Fay", "fay@example.com", :student))
    code = mailed_code("fay", since)
    give_role_unchecked(id_of(teacher, "fay"), :teacher)
    anonymous().send(Server.reset.set_password(code, "a-password"))
    expect signed_in("fay").send(Server.account.me()).role is :teacher
  })
}

fn make_teacher(tab: test_tabs.BrowserTab, name: Str) {
  tab.click("Change {name}")
  tab.click(css("[role=menuitemradio]", text: "Teacher"))
  tab.click("OK")
}

// ## Renaming

// The call that the teacher's screen would make, if she opened it now.
pub fn renaming(teacher: TestClient, id: Str, name: Str) -> ExportCall<account.UserName> {
  everyone = teacher.send(Server.people.list())
  person = everyone.first_where(it => it.id == id) else panic("not listed")
  Server.people.rename(id, Edit.of(person.name, name))
}

test "the teacher renames herself, a student, an invitee and a newcomer" with scenarios, test_tabs {
  play(() => {
    (teacher, _, _) = (signed_in("teacher"), invited("Ann"), joined("eve"))
    teacher.send(Server.people.invite("Fay", "fay@example.com", :senior))
    tab = teacher.open_tab("/people")
    for (name, new_name) in [("Teacher", "林老師"), ("Ann", "Ann Lin"), ("Fay", "Fay Wu")] {
      tab.click("Change {name}")
      expect tab.is_visible("Disable the account") == (name != "Teacher")
      tab.click("Rename")
      expect tab.value("Their name") == name
      tab.type("Their name", new_name)
      tab.click("Save")
    }

    tab.click("Rename eve")
    tab.type("Their name", "Eve Ho")
    tab.click("Save")
    expect tab.is_visible("Let Eve Ho in") and not tab.is_visible("Their name")
    everyone = teacher.send(Server.people.list())
    expect everyone.map(it => "{it.name}, {it.email}, {it.role.name}, {it.is_invited}") == [
      "林老師, teacher@example.com, teacher, false",
      "Ann Lin, ann@example.com, student, false",
      "Eve Ho, eve@example.com, newcomer, false",
      "Fay Wu, fay@example.com, senior, true",
    ]
  })
}

test "someone who is renamed keeps their record, and their notes take the new name" with scenarios {
  play(() => {
    (teacher, (cy, cy_id), (bo, bo_id)) =
      (teacher_with_chart(), invited("Cy"), invited("Bo", :senior))
    for fault in [short.stance, short.rushing] { bo.send(noting(cy_id, fault)) }
    teacher.send(resolving(teacher, cy_id, short.stance))
    _ = teacher.send(renaming(teacher, cy_id, "Ann Lin"))
    _ = teacher.send(renaming(teacher, bo_id, "Bo Chen"))

    shown = cy.send(Server.morning.mine())
    expect shown.correction?.name == "Rushing"
    expect shown.resolved.map(it => copy it.name) == ["Narrow stance"]
    page = teacher.send(Server.students.page(cy_id))
    expect page.name == "Ann Lin"
    expect page.open[0].notes[0].observer == "Bo Chen"
    expect page.resolved[0].notes[0].observer == "Bo Chen"
  })
}

test "an invitee's spelling is mended, and she's invited again by the new name" with scenarios {
  play(() => {
    (teacher, (bo, _), since) = (teacher_with_chart(), invited("Bo", :senior), checkpoint())
    teacher.send(Server.people.invite("Mei-lnig", "mei-ling@example.com", :student))
    (id, first_code) = (id_of(teacher, "mei-ling"), mailed_code("mei-ling", since))
    bo.send(noting(id, short.rushing))
    _ = teacher.send(renaming(teacher, id, "Mei-ling"))

    (mei, accepted_id) = invited("Mei-ling")
    expect accepted_id == id and mailed_code("mei-ling", since) != first_code
    expect seen_by(mei) == "Rushing"
  })
}

test "a screen that's out of date can't rename someone, or bring back an invitee" with scenarios {
  play(() => {
    teacher = signed_in("teacher")
    teacher.send(Server.people.invite("Ann", "ann@example.com", :student))
    id = id_of(teacher, "ann")
    stale = renaming(teacher, id, "Anne")
    _ = teacher.send(renaming(teacher, id, "Ann Lin"))
    expect teacher.send(stale) fails e and e.code == "changed_elsewhere"
    teacher.send(Server.people.withdraw(id))
    expect teacher.send(stale) fails e and e.kind is :not_found
  })
}
