// What the teacher does to other people's accounts. If there are several teachers, they can demote
// or disable each other. Nobody can do that to themselves, so a teacher is always left.
//
// Nothing here sets a password or an address, since whoever can do that can sign in as anyone, and
// read what's private to them. People choose their own passwords, by a link that's mailed to them.
import calls { Edit }
import fields
import unicode
import server/backend { After, Staff, Tx }
import server/members
import server/password_reset
import ./account { UserName }
import ./account_mail
import ./roles { Role }
import ./state { database, RecordKey, State }

// If the role went to whoever joined first, a stranger could take over a new server. If no teacher
// can sign in, a new ADMIN_EMAIL adds another, who can then disable the old ones.
pub fn add_first_teacher() {
  members.add_admin_from_env_with(
    "ADMIN_EMAIL",
    "ADMIN_PASSWORD",
    database,
    Role.teacher.rank(),
    (draft, teacher) => { draft.state.names.insert(teacher.id, "Teacher") },
  )
}

pub data Person {
  key id: Text,
  name: UserName,
  email: Text,
  role: Role,
  is_invited: Bool,
  is_disabled: Bool,
  may_change: Bool,  // Whether she may change more than their name.
}

pub Person is fields.Fields

export query list(teacher: Staff) -> List<Person> {
  database.members().list().items.map(member => Person {
    id: member.id,
    name: account.name_of(database.state(), member.id),
    email: member.name,
    role: roles.with_rank(member.role),
    is_invited: member.invited,
    is_disabled: member.disabled,
    may_change: member.id != teacher.id,
  })
}

// Adds a member, and mails them a link. Until they've used it, inviting them again by the same name
// sends a new one. Checking the mail settings needs a port, which a transaction can't use. So this
// returns `After`, and Invitation's `save` is the transaction.
export mutation invite(_: Staff, name: UserName, email: Text, role: Role) -> After<Invitation, ()> {
  check_can_give(role)
  account_mail.check_can_send()
  After(Invitation { name, email, role })
}

data Invitation { name: UserName, email: Text, role: Role }

Invitation is backend.Change {
  fn save(self, teacher: Staff, edit db: State, edit tx: Tx) {
    member = password_reset.invite(edit tx, @email, members.as_staff(teacher), database)
    members.set_role(edit tx, member.id, @role.rank(), members.as_staff(teacher), database)

    // An address that's already invited keeps its account, and so its record.
    invited_as = db.names.get(member.id) else {
      db.names.insert(member.id, @name)
      return
    }

    if unicode.name_key(invited_as) != unicode.name_key(@name) {
      fail calls.invalid(
        `{name} is already invited at that address. To invite them again, enter that name.`,
        field: "email",
      ).with_value("name", invited_as)
    }
  }
}

export mutation rename(_: Staff, edit db: State, id: Text, change: Edit<UserName>) -> UserName {
  claim if succeeds {
    identical(db, State { ..old db, names: db.names })
      and db.names.differs_only_at(old db.names, id)
      and db.names.row(id) == result
  }

  name = change.over(db.names.get(id) else fail calls.not_found())
  db.names.put(id, name)
  name
}

// Removes someone who hasn't accepted, which ends their link and frees their address. Their
// record goes with them.
export mutation withdraw(teacher: Staff, edit db: State, edit tx: Tx, id: Text) {
  // The rules let a teacher remove any row, so only these keep everyone else's record.
  claim every key: RecordKey {
    if key.0 != id {
      identical(db.notes.row(key), (old db).notes.row(key))
        and identical(db.resolutions.row(key), (old db).resolutions.row(key))
    }
  }

  claim if succeeds { db.advice.differs_only_at(old db.advice, id) }

  members.withdraw_invitation(edit tx, id, members.as_staff(teacher), database)
  db.names.remove(id)
  for key in db.notes.all().under(id).keys() { db.notes.remove(key) }
  for key in db.resolutions.all().under(id).keys() { db.resolutions.remove(key) }
  db.advice.remove(id)
}

export mutation set_role(teacher: Staff, edit _db: State, edit tx: Tx, id: Text, role: Role) {
  check_can_give(role)
  members.set_role(edit tx, id, role.rank(), members.as_staff(teacher), database)
}

// A newcomer sees nothing because nobody can have noted them, so nobody goes back to being one.
fn check_can_give(role: Role) {
  if role is :newcomer {
    fail calls.invalid("To keep someone out, disable their account.")
  }
}

// For someone who has left. They're signed out and can't sign in, and their rows stay.
export mutation set_disabled(
  teacher: Staff,
  edit _db: State,
  edit tx: Tx,
  id: Text,
  is_disabled: Bool,
) {
  if is_disabled {
    members.disable(edit tx, id, members.as_staff(teacher), database)
  } else {
    members.enable(edit tx, id, members.as_staff(teacher), database)
  }
}
