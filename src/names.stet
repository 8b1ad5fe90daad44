// The circle knows a person or a fault by its name, so none should be blank or have a namesake,
// which is another whose name is alike.
import calls
import json { Json }
import unicode
import server/members { Members }
import ../share/fault { FaultId, FaultName }
import ./roles { Role }
import ./state { State, UserName }

// ## Names that are alike or blank

// Two names are alike if they have the same key, which leaves out capitals, spaces, invisible
// characters and full-width forms.
pub fn key_of(name: Str) -> Text {
  var visible = ""
  for c in name.chars {
    if is_invisible(c) { continue }

    // Outside this block, NFKC would drop more than a difference of width.
    if c is '\u{ff00}'..='\u{ffef}' {
      visible.add(unicode.nfkc("{c}"))
    } else {
      visible.push_char(c)
    }
  }

  unicode.name_key(visible)
}

const blank_braille = '\u{2800}'

fn is_invisible(c: Char) -> Bool {
  c.is_space()
    or unicode.is_default_ignorable(c)
    or unicode.category(c) is :control | :format
    or c == blank_braille
}

pub fn shows_nothing(name: Str) -> Bool { key_of(name).is_empty() }

// UserName and FaultName allow a name that shows nothing, since stricter types couldn't read a book
// that has one. So it's refused here, with the message that its type gives for an empty name.
fn check_shows(name: Str, message: Str) {
  claim fails == shows_nothing(name)

  if shows_nothing(name) { fail calls.invalid(message, field: "name") }
}

const empty_person_message = message_for_empty<UserName>()
const empty_fault_message = message_for_empty<FaultName>()

// A type only gives out the message after its `where` when it refuses to be read.
fn message_for_empty<Name: Json + Owned>() -> Text {
  _ = json.decode<Name>(`""`) catch error { return "{error.reason}" }
  panic("a name's type refuses an empty one")
}

// ## People

// Joining goes by this alone, since a newcomer mustn't learn who is in the circle.
pub fn check_person_shows(name: Str) { check_shows(name, empty_person_message) }

pub fn check_for_person(db: State, everyone: Members, id: Str, name: Str) {
  claim succeeds == (not shows_nothing(name) and is_free(db, everyone, id, name))

  check_person_shows(name)
  if namesake(db, everyone, id, name) is some(other) {
    fail calls.invalid(`{name} already has that name, or one like it.`).with_value("name", other)
  }
}

// The invited and the disabled are in the circle, but not a newcomer, even one who was turned away.
pub fn is_in_circle(everyone: Members, id: Str) -> Bool {
  everyone.get(id) is some(member) and member.role >= Role.student.rank()
}

// Returns the name of someone in the circle, other than `id`, whose name is alike to this one.
pub fn namesake(db: State, everyone: Members, id: Str, name: Str) -> Text? {
  claim (result is none) == is_free(db, everyone, id, name)

  wanted = key_of(name)
  db.names.all()
    .to_list()
    .first_where(row => row.0 != id and is_in_circle(everyone, row.0) and key_of(row.1) == wanted)
    .map(row => Text(row.1))
}

// The ids of those in the circle whose names are alike to another's in it.
pub fn ids_with_namesakes(db: State, everyone: Members) -> Set<Text> {
  var ids_by_key = Map<Text, List<Text>>()
  for (id, name) in db.names.all().to_list() {
    if is_in_circle(everyone, id) { ids_by_key.get_or_insert(key_of(name), []).push(id) }
  }

  Set.of(ids_by_key.values().filter(ids => ids.size > 1).flat_map(ids => copy ids))
}

pub spec fn is_free(db: State, everyone: Members, id: Str, name: Str) -> Bool {
  every other_id: Text {
    if other_id != id
        and is_in_circle(everyone, other_id)
        and db.names.row(other_id) is some(other) {
      key_of(other) != key_of(name)
    }
  }
}

// ## Faults

pub fn check_for_fault(db: State, id: FaultId, name: Str) {
  claim fails == (shows_nothing(name) or fault_has_namesake(db, id, name))

  check_shows(name, empty_fault_message)
  if fault_has_namesake(db, id, name) {
    fail calls.invalid("Another fault already has that name.", field: "name")
  }
}

// Whether a fault other than `id` has a name that's alike to this one.
pub fn fault_has_namesake(db: State, id: FaultId, name: Str) -> Bool {
  claim result == any other_id: FaultId {
    other_id != id and db.faults.row(other_id) is some(other) and key_of(other.name) == key_of(name)
  }

  wanted = key_of(name)
  db.faults.all().to_list().any(row => row.0 != id and key_of(row.1.name) == wanted)
}
