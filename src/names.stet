// The circle knows a person or a fault by its name, so none should be blank or look like another.
import calls
import unicode
import server/members { Members }
import ../share/fault { FaultId }
import ./roles { Role }
import ./state { State }

// Two names are alike if they have the same key, which leaves out capitals, spaces, invisible
// characters and full-width forms.
pub fn key_of(name: Str) -> Text {
  var visible = ""
  for c in name.chars {
    if is_invisible(c) { continue }

    // Outside this block, NFKC would drop more than a difference of width.
    if c is '\u{ff00}'..='\u{ffef}' {
      visible.add(unicode.nfkc("{c}"))
    } else {
      visible.push_char(c)
    }
  }

  unicode.name_key(visible)
}

pub fn shows_nothing(name: Str) -> Bool { key_of(name).is_empty() }

// UserName allows such a name, since a stricter type couldn't read a book that has one.
pub fn check_shows(name: Str) {
  claim fails == shows_nothing(name)

  if shows_nothing(name) {
    fail calls.invalid("Enter a name of up to 100 characters.", field: "name")
  }
}

const blank_braille = '\u{2800}'

fn is_invisible(c: Char) -> Bool {
  c.is_space()
    or unicode.is_default_ignorable(c)
    or unicode.category(c) is :control | :format
    or c == blank_braille
}

// The invited and the disabled are in the circle, but not a newcomer, even one who was turned away.
pub fn is_in_circle(everyone: Members, id: Str) -> Bool {
  everyone.get(id) is some(member) and member.role >= Role.student.rank()
}

// Returns the name of someone in the circle, other than `id`, whose name is alike to this one.
pub fn namesake(db: State, everyone: Members, id: Str, name: Str) -> Text? {
  claim (result is none) == is_free(db, everyone, id, name)

  wanted = key_of(name)
  db.names.all()
    .to_list()
    .first_where(row => row.0 != id and is_in_circle(everyone, row.0) and key_of(row.1) == wanted)
    .map(row => Text(row.1))
}

// The ids of those in the circle whose names are alike to another's in it.
pub fn ids_with_namesakes(db: State, everyone: Members) -> Set<Text> {
  var ids_by_key = Map<Text, List<Text>>()
  for (id, name) in db.names.all().to_list() {
    if is_in_circle(everyone, id) { ids_by_key.get_or_insert(key_of(name), []).push(id) }
  }

  Set.of(ids_by_key.values().filter(ids => ids.size > 1).flat_map(ids => copy ids))
}

pub spec fn is_free(db: State, everyone: Members, id: Str, name: Str) -> Bool {
  every other_id: Text {
    if other_id != id
        and is_in_circle(everyone, other_id)
        and db.names.row(other_id) is some(other) {
      key_of(other) != key_of(name)
    }
  }
}

// Whether a fault other than `id` has a name that's alike to this one.
pub fn has_twin_fault(db: State, id: FaultId, name: Str) -> Bool {
  claim result == any other_id: FaultId {
    other_id != id and db.faults.row(other_id) is some(other) and key_of(other.name) == key_of(name)
  }

  wanted = key_of(name)
  db.faults.all().to_list().any(row => row.0 != id and key_of(row.1.name) == wanted)
}
