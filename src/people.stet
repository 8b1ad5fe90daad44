// What the teacher does to other people's accounts. If there are several teachers, they can demote
// or disable each other. Nobody can do that to themselves, so a teacher is always left.
//
// Nothing here sets a password, or the address of someone who has accepted, since whoever can do
// that can sign in as them. People choose their own passwords, by a link that's mailed to them.
import calls { Edit }
import fields
import unicode
import server/backend { After, Staff, Tx }
import server/members { Members }
import server/password_reset
import ./account { UserName }
import ./account_mail
import ./names
import ./roles { Role }
import ./state { database, MarkKey, RecordKey, State }

// If the role went to whoever joined first, a stranger could take over a new server. If no teacher
// can sign in, a new ADMIN_EMAIL adds another, who can then disable the old ones.
pub fn add_first_teacher() {
  members.add_admin_from_env_with(
    "ADMIN_EMAIL",
    "ADMIN_PASSWORD",
    database,
    Role.teacher.rank(),
    (draft, teacher) => {
      draft.state.names.insert(teacher.id, teacher_name(draft.state, draft.tx.members, teacher.id))
    },
  )
}

// The first of Teacher, Teacher 2 and so on that's free.
fn teacher_name(db: State, everyone: Members, id: Str) -> Text {
  claim names.is_free(db, everyone, id, result)

  var name = "Teacher", number = 1
  while names.namesake(db, everyone, id, name) is not none {
    number += 1
    name = "Teacher {number}"
  }

  name
}

pub data Person {
  key id: Text,
  name: UserName,
  email: Text,
  role: Role,
  is_invited: Bool,
  is_disabled: Bool,
  has_namesake: Bool,  // Only a book from before such names were refused can have one.
  may_change: Bool,    // Whether she may change more than their name.
}

pub Person is fields.Fields

export query list(teacher: Staff) -> List<Person> {
  (db, everyone) = (database.state(), database.members())
  alike = names.ids_with_namesakes(db, everyone)
  everyone.list().items.map(member => Person {
    id: member.id,
    name: account.name_of(db, member.id),
    email: member.name,
    role: roles.with_rank(member.role),
    is_invited: member.invited,
    is_disabled: member.disabled,
    has_namesake: alike.has(member.id),
    may_change: member.id != teacher.id,
  })
}

// Adds a member, and mails them a link. Until they've used it, inviting them again by the same name
// sends a new one. Checking the mail settings needs a port, which a transaction can't use. So this
// returns `After`, and Invitation's `save` is the transaction.
export mutation invite(_: Staff, name: UserName, email: Text, role: Role) -> After<Invitation, ()> {
  check_can_give(role)
  if role is :teacher {
    fail calls.invalid("An invitation can only make a student or a senior member.", field: "role")
  }

  account_mail.check_can_send()
  After(Invitation { name, email, role })
}

data Invitation { name: UserName, email: Text, role: Role }

Invitation is backend.Change {
  fn save(self, teacher: Staff, edit db: State, edit tx: Tx) {
    member = password_reset.invite(edit tx, @email, members.as_staff(teacher), database)

    // An address that's already invited keeps its account, and so its record.
    if db.names.get(member.id) is some(invited_as) {
      // A match lets the invitation through, so this is narrower than `names.key_of`, whose match
      // refuses. Only capitals and outer spaces may differ, and a new spelling isn't quietly
      // dropped.
      if unicode.name_key(invited_as) != unicode.name_key(@name) {
        fail calls.invalid(
          `{name} is already invited at that address. To invite them again, enter that name.`,
          field: "email",
        ).with_value("name", invited_as)
      }
    } else {
      give_name(edit db, tx.members, member.id, @name)
    }

    give_role(teacher, db, edit tx, member.id, @role)
  }
}

// Moves an invitation to another address. This returns `After` for the same reason as `invite`.
export mutation correct_address(
  _: Staff,
  id: Text,
  change: Edit<Text>,
) -> After<Readdressing, Text> {
  account_mail.check_can_send()
  After(Readdressing { id, change })
}

data Readdressing { id: Text, change: Edit<Text> }

Readdressing is backend.Change {
  fn save(self, teacher: Staff, edit _db: State, edit tx: Tx) -> Text {
    give_address(teacher, edit tx, @id, @change)
  }
}

// The rules can't see what an address was, so the claim in main.stet has every one changed here.
// This isn't given the State, so it can't change a name or a record.
pub fn give_address(teacher: Staff, edit tx: Tx, id: Str, change: Edit<Text>) -> Text {
  // Nobody's account is taken from them, and no new link makes a teacher.
  claim if succeeds {
    (old tx).members.get(id) is some(was) and was.invited and was.role < Role.teacher.rank()
  }

  claim before members.set_name(_, changed, _, _, _) { changed == id }

  member = tx.members.get(id) else fail calls.not_found("That invitation has been withdrawn.")
  if not member.invited {
    fail calls.invalid("They've already accepted, so their address can't be changed.")
  }

  if member.role >= Role.teacher.rank() {
    fail calls.invalid(
      "An invitation can't make a teacher. Make them a student or a senior member first."
    )
  }

  // Each of these ends the earlier links, and the second does even if the address is the same.
  members.set_name(edit tx, id, change.over(member.name), members.as_staff(teacher), database)
  password_reset.queue_code(edit tx, id, database)
  copy (tx.members.get(id) else panic("they were just found")).name
}

export mutation rename(
  _: Staff,
  edit db: State,
  edit tx: Tx,
  id: Text,
  change: Edit<UserName>,
) -> UserName {
  claim identical(tx, old tx)
  claim if succeeds {
    identical(db, State { ..old db, names: db.names })
      and db.names.differs_only_at(old db.names, id)
      and db.names.row(id) == result
  }

  name = change.over(db.names.get(id) else fail calls.not_found())
  give_name(edit db, tx.members, id, name)
  name
}

fn give_name(edit db: State, everyone: Members, id: Str, name: UserName) {
  claim succeeds == (not names.shows_nothing(name) and names.is_free(old db, everyone, id, name))

  names.check_for_person(db, everyone, id, name)
  db.names.put(id, name)
}

// Removes someone who hasn't accepted, which ends their link and frees their address. Their
// record goes with them.
export mutation withdraw(teacher: Staff, edit db: State, edit tx: Tx, id: Text) {
  // The rules let a teacher remove any row, so only these keep everyone else's record.
  claim every key: RecordKey {
    if key.0 != id {
      identical(db.notes.row(key), (old db).notes.row(key))
        and identical(db.resolutions.row(key), (old db).resolutions.row(key))
    }
  }

  claim if succeeds { db.advice.differs_only_at(old db.advice, id) }
  claim if succeeds {
    not db.pins.has(id) and db.pins.differs_only_at(old db.pins, id)
  }

  claim if succeeds {
    every key: MarkKey {
      db.marks.has(key) == ((old db).marks.has(key) and key.0 != id)
    }
  }

  members.withdraw_invitation(edit tx, id, members.as_staff(teacher), database)
  db.names.remove(id)
  for note_key in db.notes.all().under(id).keys() {
    // This tells the rules about notes that none is added or changed.
    invariant every key: RecordKey {
      not db.notes.has(key) or identical(db.notes.row(key), (old db).notes.row(key))
    }

    db.notes.remove(note_key)
  }

  for key in db.resolutions.all().under(id).keys() { db.resolutions.remove(key) }
  db.advice.remove(id)
  db.pins.remove(id)
  marks = db.marks.all().under(id).keys()
  for done, mark in marks {
    invariant every key: MarkKey {
      db.marks.has(key) == ((old db).marks.has(key) and not marks[..done].has(key))
    }

    db.marks.remove(mark)
  }
}

export mutation set_role(teacher: Staff, edit db: State, edit tx: Tx, id: Text, role: Role) {
  check_can_give(role)
  give_role(teacher, db, edit tx, id, role)
}

// The rules can't see what a role was, so the claim in main.stet has every role given here.
pub fn give_role(teacher: Staff, db: State, edit tx: Tx, id: Str, role: Role) {
  // Nobody comes into the circle with a name like one that's in it.
  claim if succeeds
      and not names.is_in_circle((old tx).members, id)
      and db.names.row(id) is some(name) {
    names.is_free(db, (old tx).members, id, name)
  }

  // Whoever gets a mailed invitation isn't made a teacher by opening it.
  claim if succeeds and (old tx).members.get(id) is some(member) and member.invited {
    role.rank() < Role.teacher.rank()
  }

  if role is :teacher and tx.members.get(id)?.invited == true {
    fail calls.invalid("Nobody can be made a teacher until they've accepted their invitation.")
  }

  if not names.is_in_circle(tx.members, id)
      and db.names.get(id) is some(name)
      and names.namesake(db, tx.members, id, name) is some(other) {
    fail calls.invalid(`{name} already has that name, or one like it. Rename the newcomer first.`)
      .with_value("name", other)
  }

  members.set_role(edit tx, id, role.rank(), members.as_staff(teacher), database)
}

// A newcomer sees nothing because nobody can have noted them, so nobody goes back to being one.
fn check_can_give(role: Role) {
  if role is :newcomer {
    fail calls.invalid("To keep someone out, disable their account.")
  }
}

// For someone who has left. They're signed out and can't sign in, and their rows stay.
export mutation set_disabled(
  teacher: Staff,
  edit _db: State,
  edit tx: Tx,
  id: Text,
  is_disabled: Bool,
) {
  if is_disabled {
    members.disable(edit tx, id, members.as_staff(teacher), database)
  } else {
    members.enable(edit tx, id, members.as_staff(teacher), database)
  }
}
