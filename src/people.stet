// What the teacher does to other people's accounts. If there are several teachers, they can demote
// or disable each other. Nobody can do that to themselves, so a teacher is always left.
part invitations

import calls { Edit }
import fields
import unicode
import server/backend { After, Staff, Tx }
import server/members { Members }
import server/password_reset
import ./account { UserName }
import ./account_mail
import ./names
import ./roles { Role }
import ./state { database, MarkKey, RecordKey, State }

// ## The list

pub data Person {
  key id: Text,
  name: UserName,
  email: Text,
  role: Role,
  is_invited: Bool,
  is_disabled: Bool,
  has_namesake: Bool,  // Only a book from before such names were refused can have one.
  may_change: Bool,    // Whether she may change more than their name.
}

pub Person is fields.Fields

export query list(teacher: Staff) -> List<Person> {
  (db, everyone) = (database.state(), database.members())
  alike = names.ids_with_namesakes(db, everyone)
  everyone.list().items.map(member => Person {
    id: member.id,
    name: account.name_of(db, member.id),
    email: member.name,
    role: roles.with_rank(member.role),
    is_invited: member.invited,
    is_disabled: member.disabled,
    has_namesake: alike.has(member.id),
    may_change: member.id != teacher.id,
  })
}

// ## Names

export mutation rename(
  _: Staff,
  edit db: State,
  edit tx: Tx,
  id: Text,
  change: Edit<UserName>,
) -> UserName {
  claim identical(tx, old tx)
  claim if succeeds {
    identical(db, State { ..old db, names: db.names })
      and db.names.differs_only_at(old db.names, id)
      and db.names.row(id) == result
  }

  name = change.over(db.names.get(id) else fail calls.not_found())
  give_name(edit db, tx.members, id, name)
  name
}

fn give_name(edit db: State, everyone: Members, id: Str, name: UserName) {
  claim succeeds == (not names.shows_nothing(name) and names.is_free(old db, everyone, id, name))

  names.check_for_person(db, everyone, id, name)
  db.names.put(id, name)
}

// ## Roles

export mutation set_role(teacher: Staff, edit db: State, edit tx: Tx, id: Text, role: Role) {
  check_can_give(role)
  give_role(teacher, db, edit tx, id, role)
}

// The rules can't see what a role was, so the claim in main.stet has every role given here.
pub fn give_role(teacher: Staff, db: State, edit tx: Tx, id: Str, role: Role) {
  // Nobody comes into the circle with a name like one that's in it.
  claim if succeeds
      and not names.is_in_circle((old tx).members, id)
      and db.names.row(id) is some(name) {
    names.is_free(db, (old tx).members, id, name)
  }

  // Whoever gets a mailed invitation isn't made a teacher by opening it.
  claim if succeeds and (old tx).members.get(id) is some(member) and member.invited {
    role.rank() < Role.teacher.rank()
  }

  if role is :teacher and tx.members.get(id)?.invited == true {
    fail calls.invalid("Nobody can be made a teacher until they've accepted their invitation.")
  }

  if not names.is_in_circle(tx.members, id)
      and db.names.get(id) is some(name)
      and names.namesake(db, tx.members, id, name) is some(other) {
    fail calls.invalid(`{name} already has that name, or one like it. Rename the newcomer first.`)
      .with_value("name", other)
  }

  members.set_role(edit tx, id, role.rank(), members.as_staff(teacher), database)
}

// A newcomer sees nothing because nobody can have noted them, so nobody goes back to being one.
fn check_can_give(role: Role) {
  if role is :newcomer {
    fail calls.invalid("To keep someone out, disable their account.")
  }
}

// ## Disabling

// For someone who has left. They're signed out and can't sign in, and their rows stay.
export mutation set_disabled(
  teacher: Staff,
  edit _db: State,
  edit tx: Tx,
  id: Text,
  is_disabled: Bool,
) {
  if is_disabled {
    members.disable(edit tx, id, members.as_staff(teacher), database)
  } else {
    members.enable(edit tx, id, members.as_staff(teacher), database)
  }
}
