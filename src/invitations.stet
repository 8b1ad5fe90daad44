// The steps of an invitation, up to its being accepted in reset.stet. This is a part of `people`,
// so the page calls these as `Server.people`.
//
// Nothing here sets a password, or the address of someone who has accepted, since whoever can do
// that can sign in as them. People choose their own passwords, by a link that's mailed to them.
part of people

// ## Inviting

// Adds a member, and mails them a link. Until they've used it, inviting them again by the same name
// sends a new one. Checking the mail settings needs a port, which a transaction can't use. So this
// returns `After`, and Invitation's `save` is the transaction.
export mutation invite(_: Staff, name: UserName, email: Text, role: Role) -> After<Invitation, ()> {
  check_can_give(role)
  if role is :teacher {
    fail calls.invalid("An invitation can only make a student or a senior member.", field: "role")
  }

  account_mail.check_can_send()
  After(Invitation { name, email, role })
}

data Invitation { name: UserName, email: Text, role: Role }

Invitation is backend.Change {
  fn save(self, teacher: Staff, edit db: State, edit tx: Tx) {
    member = password_reset.invite(edit tx, @email, members.as_staff(teacher), database)

    // An address that's already invited keeps its account, and so its record.
    if db.names.get(member.id) is some(invited_as) {
      // Only capitals and outer spaces may differ here. `names.key_of` is made to refuse any name
      // that's alike, so it would take "MeiLing" for "Mei Ling", and quietly drop the new spelling.
      if unicode.name_key(invited_as) != unicode.name_key(@name) {
        fail calls.invalid(
          `{name} is already invited at that address. To invite them again, enter that name.`,
          field: "email",
        ).with_value("name", invited_as)
      }
    } else {
      give_name(edit db, tx.members, member.id, @name)
    }

    give_role(teacher, db, edit tx, member.id, @role)
  }
}

// ## Correcting the address

// Moves an invitation to another address. This returns `After` for the same reason as `invite`.
export mutation correct_address(
  _: Staff,
  id: Text,
  change: Edit<Text>,
) -> After<Readdressing, Text> {
  account_mail.check_can_send()
  After(Readdressing { id, change })
}

data Readdressing { id: Text, change: Edit<Text> }

Readdressing is backend.Change {
  fn save(self, teacher: Staff, edit _db: State, edit tx: Tx) -> Text {
    give_address(teacher, edit tx, @id, @change)
  }
}

// The rules can't see what an address was, so the claim in main.stet has every one changed here.
// This isn't given the State, so it can't change a name or a record.
pub fn give_address(teacher: Staff, edit tx: Tx, id: Str, change: Edit<Text>) -> Text {
  // Nobody's account is taken from them, and no new link makes a teacher.
  claim if succeeds {
    (old tx).members.get(id) is some(was) and was.invited and was.role < Role.teacher.rank()
  }

  claim before members.set_name(_, changed, _, _, _) { changed == id }

  member = tx.members.get(id) else fail calls.not_found("That invitation has been withdrawn.")
  if not member.invited {
    fail calls.invalid("They've already accepted, so their address can't be changed.")
  }

  if member.role >= Role.teacher.rank() {
    fail calls.invalid(
      "An invitation can't make a teacher. Make them a student or a senior member first."
    )
  }

  // Each of these ends the earlier links, and the second does even if the address is the same.
  members.set_name(edit tx, id, change.over(member.name), members.as_staff(teacher), database)
  password_reset.queue_code(edit tx, id, database)
  copy (tx.members.get(id) else panic("they were just found")).name
}

// ## Withdrawing

// Removes someone who hasn't accepted, which ends their link and frees their address. Their
// record goes with them.
export mutation withdraw(teacher: Staff, edit db: State, edit tx: Tx, id: Text) {
  // The rules let a teacher remove any row, so only these keep everyone else's record.
  claim every key: RecordKey {
    if key.0 != id {
      identical(db.notes.row(key), (old db).notes.row(key))
        and identical(db.resolutions.row(key), (old db).resolutions.row(key))
    }
  }

  claim if succeeds { db.advice.differs_only_at(old db.advice, id) }
  claim if succeeds {
    not db.pins.has(id) and db.pins.differs_only_at(old db.pins, id)
  }

  claim if succeeds {
    every key: MarkKey {
      db.marks.has(key) == ((old db).marks.has(key) and key.0 != id)
    }
  }

  members.withdraw_invitation(edit tx, id, members.as_staff(teacher), database)
  db.names.remove(id)
  for note_key in db.notes.all().under(id).keys() {
    // This tells the rules about notes that none is added or changed.
    invariant every key: RecordKey {
      not db.notes.has(key) or identical(db.notes.row(key), (old db).notes.row(key))
    }

    db.notes.remove(note_key)
  }

  for key in db.resolutions.all().under(id).keys() { db.resolutions.remove(key) }
  db.advice.remove(id)
  db.pins.remove(id)
  marks = db.marks.all().under(id).keys()
  for done, mark in marks {
    invariant every key: MarkKey {
      db.marks.has(key) == ((old db).marks.has(key) and not marks[..done].has(key))
    }

    db.marks.remove(mark)
  }
}
