import calls { Edit }
import tasks
import test_tabs { css }
import server/scenarios { Reply, TestClient, anonymous, checkpoint, consistently, kill, start }
import ../share/fault { Fault }
import ./account { joined, mailed_code, signed_in }
import ./common_faults { leaning, stance }
import ./faults { add_fault }
import ./main { give_role_unchecked, play, play_on }
import ./morning { seen_by }
import ./notes { noting }
import ./people { id_of, invited, renaming }
import ./short_list { short, teacher_with_chart }
import ./small_circle { new_circle }

fn taken_by(name: Str) -> Text { "{name} already has that name, or one like it." }

fn names_of(teacher: TestClient) -> List<Text> {
  teacher.send(Server.people.list()).map(person => Text(person.name))
}

// Returns what someone is told at each step of joining, from an address that starts with `login`.
fn join_as(name: Str, login: Str) -> List<(Int, Text)> {
  (email, since) = ("{login}@example.com", checkpoint())
  first = anonymous().post_call(Server.account.join(name, email, "a-password", none))
  code = mailed_code(login, since)
  second = anonymous().post_call(Server.account.join(name, email, "a-password", code))
  [first, second].map(reply => (reply.status(), copy reply.body))
}

test "names are alike if they differ only in capitals, spaces, invisible characters or width" {
  (name, other, are_alike) = each(
    ("Ann", " aNN\t", true),
    ("Ann", "Ａ\u{3000}ｎ\u{a0}ｎ", true),
    ("Ann", "\u{202e}A\u{ad}n\u{3164}n\u{fe0f}\u{2800}\u{7}\u{e0041}", true),
    ("Mei-ling 2", "Ｍｅｉ－ｌｉｎｇ２", true),
    ("陳美玲", "陳 美\u{e0100}玲", true),
    ("ガイ", "ｶﾞｲ", true),
    ("Zoé", "ZOE\u{200d}\u{301}", true),
    ("Zoé", "Zoe", false),
    ("Ann", "Anne", false),
    ("Ann 2", "Ann²", false),
    ("Mei-ling", "Mei ling", false),
    ("陳美玲", "陈美玲", false),
  )

  expect (key_of(name) == key_of(other)) == are_alike
}

test "nobody is renamed to another's name, however it's written" with scenarios {
  play(() => {
    (teacher, (_, ann), (_, cy)) = (signed_in("teacher"), invited("Ann"), invited("Cy"))
    for name in ["ann", "A nn", "Ａｎｎ", "A\u{200b}nn"] {
      expect teacher.send(renaming(teacher, cy, name)) fails e and e.message == taken_by("Ann")
      expect teacher.send(Server.account.rename(Edit.of("Teacher", name))) fails e
        and e.message == taken_by("Ann")
    }

    _ = teacher.send(renaming(teacher, ann, "ANN"))
    _ = teacher.send(renaming(teacher, cy, "Ann Lin"))
    expect names_of(teacher) == ["Teacher", "ANN", "Ann Lin"]
  })
}

test "nobody is invited under the name of a student, an invitee or someone who has left"
    with scenarios {
  play(() => {
    (teacher, _, (_, cy), before_mei) =
      (signed_in("teacher"), invited("Ann"), invited("Cy"), checkpoint())
    teacher.send(Server.people.set_disabled(cy, true))
    teacher.send(Server.people.invite("陳美玲", "mei@example.com", :student))
    _ = mailed_code("mei", before_mei)

    since = checkpoint()
    for (name, owner) in [("ANN", "Ann"), ("Cy", "Cy"), ("陳 美玲", "陳美玲")] {
      expect teacher.send(Server.people.invite(name, "new@example.com", :student)) fails e
        and e.message == taken_by(owner)
    }

    expect consistently(20s, () => since.outgoing_calls("MAIL").is_empty())
    expect names_of(teacher) == ["Teacher", "Ann", "Cy", "陳美玲"]
  })
}

test "a name that's only alike is refused at an invited address, and at any other" with scenarios {
  play(() => {
    teacher = new_circle().teacher
    for name in ["Mei Ling", "MEI LING"] {
      teacher.send(Server.people.invite(name, "mei@example.com", :student))
    }

    for name in ["MeiLing", "\u{ff2d}ei Ling"] {
      expect teacher.send(Server.people.invite(name, "mei@example.com", :student)) fails e
        and e.message
          == "Mei Ling is already invited at that address. To invite them again, enter that name."
    }

    for name in ["MEI LING", "MeiLing", "\u{ff2d}ei Ling"] {
      expect teacher.send(Server.people.invite(name, "ling@example.com", :student)) fails e
        and e.message == taken_by("Mei Ling")
    }

    expect names_of(teacher).sorted() == ["Ann", "Bo", "Cy", "Mei Ling", "Teacher"]
  })
}

test "a fault's name can have 60 Chinese characters, and a person's 100" with scenarios, test_tabs {
  (path, field, most) = each(("/faults", "Fault name", 60), ("/people", "Their name", 100))
  play(() => {
    tab = new_circle().teacher.open_tab(path)
    if path == "/faults" {
      tab.click("Add a fault")
    } else {
      tab.click("Change Ann")
      tab.click("Rename")
    }

    tab.type(field, "長".repeat(most + 1))
    tab.click("Save")
    expect tab.is_visible("Enter a name of up to {most} characters.")
    tab.type(field, "長".repeat(most))
    tab.click("Save")
    tab.reload()
    expect tab.is_visible("長".repeat(most))
  })
}

test "a newcomer with a student's name is told nothing, and waits until she's renamed"
    with scenarios, test_tabs {
  play(() => {
    (teacher, _) = (signed_in("teacher"), invited("Ann"))
    expect join_as("Ann", "wu") == join_as("Eve", "eve")

    tab = teacher.open_tab("/people")
    tab.click("Let Ann in")
    expect tab.has_text(css("body"), "{taken_by("Ann")} Rename the newcomer first.")
    expect signed_in("wu").send(Server.account.me()).role is :newcomer

    tab.click("Rename Ann")
    tab.type("Their name", "ann")
    tab.click("Save")
    expect tab.is_visible(taken_by("Ann"))
    tab.type("Their name", "Ann Wu")
    tab.click("Save")
    tab.click("Let Ann Wu in")
    expect signed_in("wu").send(Server.account.me()).role is :student
  })
}

test "a teacher who is added at start-up gets the first name that's free" with scenarios {
  play(() => {
    teacher = signed_in("teacher")
    teacher.send(Server.people.invite("teacher3", "ann@example.com", :student))
    _ = join_as("Teacher 2", "eve")
    for login in ["wu", "ho"] {
      kill()
      start(["ADMIN_EMAIL={login}@example.com"])
    }

    expect signed_in("wu").send(Server.account.me()).name == "Teacher 2"
    expect signed_in("ho").send(Server.account.me()).name == "Teacher 4"
  })
}

test "a book that already has names alike works, and marks them until one is renamed"
    with scenarios, test_tabs {
  play_on(:old_roles, () => {
    (teacher, (_, ann), _) = (teacher_with_chart(), invited("Ann"), invited("Cy"))
    _ = (join_as("a nn", "wu"), join_as("Cy", "eve"))
    wu = id_of(teacher, "wu")
    give_role_unchecked(wu, :student)

    teacher.send(Server.people.set_role(ann, :senior))
    for is_disabled in [true, false] { teacher.send(Server.people.set_disabled(wu, is_disabled)) }
    signed_in("ann").send(noting(wu, short.rushing))
    expect seen_by(signed_in("wu")) == "Rushing"
    _ = invited("Di")

    // The newcomer who is called Cy isn't in the circle.
    tab = teacher.open_tab("/people")
    expect tab.texts(css(".person:has(.badge) > :is(a, .badge)"))
      == ["Ann", "Name like another's", "a nn", "Name like another's"]
    tab.click("Change a nn")
    tab.click(test_tabs.role(:menuitem, "Rename"))
    tab.type("Their name", "Ann Wu")
    tab.click("Save")
    expect tab.is_visible("Ann Wu") and tab.count(css(".person .badge")) == 0
  })
}

test "of changes that are sent at once and would give one name, just one is saved" with scenarios {
  play(() => {
    (teacher, (_, cy), _) = (signed_in("teacher"), invited("Cy"), join_as("Ann", "wu"))
    changes = [
      teacher.new_call(renaming(teacher, cy, "ann")),
      teacher.new_call(Server.people.invite("ANN", "ann@example.com", :student)),
      teacher.new_call(Server.people.set_role(id_of(teacher, "wu"), :student)),
    ]

    simulate(only: [], () => {
      expect tasks.map_index(3, i => changes[i].send()).count(is_accepted) == 1
      expect teacher.send(Server.people.list()).all(person => not person.has_namesake)
    })
  })
}

test "a teacher who reads Chinese is told in Chinese whose name it is" with scenarios, test_tabs {
  play(() => {
    (_, _) = (invited("Ann"), join_as("Ann", "wu"))
    tab = signed_in("teacher").open_tab("/people?lang=zh-TW")
    tab.click("讓Ann加入")
    expect tab.has_text(css("body"), "Ann已使用相同或相近的姓名。請先為這位新成員改名。")
    tab.click("變更Ann的姓名")
    tab.type("姓名", "Teacher")
    tab.click("儲存")
    expect tab.is_visible("Teacher已使用相同或相近的姓名。")
  })
}

// ## Faults, and blank names

pub const fault_is_taken = "Another fault already has that name."

pub fn rename_fault(teacher: TestClient, id: FaultId, name: Str) {
  fault = teacher.send(Server.faults.one(id)).fault
  _ = teacher.send(Server.faults.update(id, Edit.of(fault, Fault { ..fault, name })))
}

test "no fault is added or renamed as another's namesake, though one can be respelled"
    with scenarios {
  play(() => {
    teacher = new_circle().teacher
    listed = teacher.send(Server.faults.list())
    for name in [
      "Narrow  stance",
      "Narrowstance",
      "Narrow\u{200b} stance",
      "\u{ff2e}arrow stance",
    ] {
      expect add_fault(teacher, name) fails e and e.message == fault_is_taken
      expect rename_fault(teacher, leaning, name) fails e and e.message == fault_is_taken
    }

    expect teacher.send(Server.faults.list()) == listed
    rename_fault(teacher, stance, "Narrow Stance")
    expect teacher.send(Server.faults.one(stance)).fault.name == "Narrow Stance"
  })
}

test "a name that shows as nothing is refused wherever one is entered, and no mail goes"
    with scenarios {
  blank = each("\u{3164}", "\u{2800}")
  play(() => {
    circle = new_circle()
    (teacher, since) = (copy circle.teacher, checkpoint())
    for_fault = "Enter a name of up to 60 characters."
    expect add_fault(teacher, blank) fails e and e.message == for_fault
    expect rename_fault(teacher, leaning, blank) fails e and e.message == for_fault

    for_person = "Enter a name of up to 100 characters."
    expect anonymous()
        .send(Server.account.join(blank, "di@example.com", "a-password", none)) fails e
      and e.message == for_person
    expect teacher.send(Server.people.invite(blank, "di@example.com", :student)) fails e
      and e.message == for_person
    expect teacher.send(renaming(teacher, circle.ann_id, blank)) fails e and e.message == for_person
    expect teacher.send(Server.account.rename(Edit.of("Teacher", blank))) fails e
      and e.message == for_person
    expect consistently(20s, () => since.outgoing_calls("MAIL").is_empty())
  })
}

test "the forms say why a name that shows as nothing is refused" with scenarios, test_tabs {
  play(() => {
    tab = new_circle().teacher.open_tab("/people")
    if each(true, false) {
      tab.click("Invite someone")
      tab.type("Their email", "di@example.com")
    } else {
      tab.click("Change Ann")
      tab.click("Rename")
    }

    tab.type("Their name", "\u{3164}")
    tab.press_in("Their name", "enter")
    expect tab.has_text(css("dialog form"), "Enter a name of up to 100 characters.")
  })
}

test "a name that shows as nothing is refused in Chinese too" with scenarios, test_tabs {
  (path, opener, field, told) = each(
    ("/faults", "新增毛病", "名稱", "請輸入名稱，最多 60 字。"),
    ("/account", "", "大家怎麼稱呼您", "請輸入姓名，最多 100 字。"),
  )

  play(() => {
    tab = signed_in("teacher").open_tab("{path}?lang=zh-TW")
    if opener != "" { tab.click(opener) }
    tab.type(field, "\u{3164}")
    tab.press_in(field, "enter")
    expect tab.has_text(css("body"), told)
  })
}

// ## Against a plain model

// There are few of everything, so that steps often meet. The model compares only `word`.
type Word = ann | cy | teacher
type Spelling = plain | capitals | spaced | invisible | wide
data Name { word: Word, spelling: Spelling }
type Login = p | q | r

table wide(word: Word) -> Str {
  :ann     => "Ａｎｎ"
  :cy      => "Ｃｙ"
  :teacher => "ｔｅａｃｈｅｒ"
}

fn Name.text(self) -> Text {
  (first, rest) = (@word.name[..1], @word.name[1..])
  match @spelling {
    :plain => Text(@word.name)
    :capitals => @word.name.upper_ascii()
    :spaced => "{first} {rest}\u{3000}"
    :invisible => "{first}\u{ad}{rest}\u{200e}"
    :wide => Text(wide(@word))
  }
}

type Step = rename(Name) | set_role(is_senior: Bool) | set_disabled(Bool)
data Arrival { name: Name, is_invited: Bool }
type Steps = List<(Login, Arrival, Step)> where 6 <= it.size <= 16

data ModelPerson { name: Name, is_in_circle: Bool }

fn is_taken(model: Map<Login, ModelPerson>, login: Login, name: Name) -> Bool {
  name.word is :teacher or model.any((other, person) => {
    other != login and person.is_in_circle and person.name.word == name.word
  })
}

// Returns false if it's refused, which has to be for its name.
fn is_accepted(reply: Reply) -> Bool {
  expect reply.status() == 200 or reply.contains("already has that name")
  reply.status() == 200
}

fn arrive(
  teacher: TestClient,
  edit model: Map<Login, ModelPerson>,
  login: Login,
  arrival: Arrival,
) {
  Arrival { name, is_invited } = arrival
  if is_invited {
    inviting = Server.people.invite(name.text(), "{login.name}@example.com", :student)
    expect is_accepted(teacher.post_call(inviting)) != is_taken(model, login, name)
    if is_taken(model, login, name) { return }
  } else {
    expect join_as(name.text(), login.name).all(told => told.0 == 200)
  }

  model[login] = ModelPerson { name, is_in_circle: is_invited }
}

fn take_step(teacher: TestClient, edit model: Map<Login, ModelPerson>, login: Login, step: Step) {
  (id, was) = (id_of(teacher, login.name), copy model.get(login) else never)
  (reply, person) = match step {
    :rename(name) =>
      (teacher.post_call(renaming(teacher, id, name.text())), ModelPerson { ..was, name })
    :set_role(is_senior) => (
      teacher.post_call(Server.people.set_role(id, if is_senior { :senior } else { :student })),
      ModelPerson { ..was, is_in_circle: true },
    )
    :set_disabled(is_disabled) => return teacher.send(Server.people.set_disabled(id, is_disabled))
  }

  expect is_accepted(reply) != is_taken(model, login, person.name)
  if not is_taken(model, login, person.name) { model[login] = person }
}

// Someone who has no account yet arrives, and anyone else takes the step.
test "a change is refused exactly if it would give someone a name that's taken" (steps: Steps)
    with scenarios {
  set_time_limit(2m)
  play(() => {
    var model = Map<Login, ModelPerson>()
    teacher = signed_in("teacher")
    for (login, arrival, step) in steps {
      if model.has(login) {
        take_step(teacher, edit model, login, step)
      } else {
        arrive(teacher, edit model, login, arrival)
      }

      expect names_of(teacher)[1..] == model.map((_, person) => person.name.text())
    }
  })
}

type Nothing = filler | braille | mixed
type FaultNaming = spelled(Name) | blank(Nothing)
type Position = Int where 0 <= it <= 3
type FaultSteps = List<(Position, FaultNaming)> where 6 <= it.size <= 16

table FaultNaming.text(self) -> Text {
  :spelled(name)   => name.text()
  :blank(:filler)  => "\u{3164}"
  :blank(:braille) => "\u{2800}"
  :blank(:mixed)   => "\u{ffa0} \u{ad}\u{200e}\u{fe0f}"
}

// The fault at that position is renamed, and if there's none, one is added.
test "a fault is refused exactly if its name would be blank or another's" (steps: FaultSteps)
    with scenarios {
  set_time_limit(2m)
  play(() => {
    var model = List<Name>()
    teacher = signed_in("teacher")
    for (position, naming) in steps {
      (listed, fault) =
        (teacher.send(Server.faults.list()), Fault { name: naming.text(), sign: "", cue: "" })
      reply = if listed.get(position) is some(was) {
        teacher.post_call(Server.faults.update(was.id, Edit.of(was.fault, fault)))
      } else {
        teacher.post_call(Server.faults.add(fault))
      }

      if naming is :spelled(name)
          and (model.find_where(it => it.word == name.word) else position) == position {
        expect reply.status() == 200
        if position < model.size { model[position] = name } else { model.push(name) }
      } else {
        expect reply.status() == 400
      }

      expect teacher.send(Server.faults.list()).map(it => Text(it.fault.name))
        == model.map(it => it.text())
    }
  })
}
