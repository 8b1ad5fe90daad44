// The teacher whom the server adds at start-up.
import server/members { Members }
import ./names
import ./roles { Role }
import ./state { database, State }

// If the role went to whoever joined first, a stranger could take over a new server. If no teacher
// can sign in, a new ADMIN_EMAIL adds another, who can then disable the old ones.
pub fn add() {
  members.add_admin_from_env_with(
    "ADMIN_EMAIL",
    "ADMIN_PASSWORD",
    database,
    Role.teacher.rank(),
    (draft, teacher) => {
      draft.state.names.insert(teacher.id, teacher_name(draft.state, draft.tx.members, teacher.id))
    },
  )
}

// The first of Teacher, Teacher 2 and so on that's free.
fn teacher_name(db: State, everyone: Members, id: Str) -> Text {
  claim names.is_free(db, everyone, id, result)

  var name = "Teacher", number = 1
  while names.namesake(db, everyone, id, name) is not none {
    number += 1
    name = "Teacher {number}"
  }

  name
}
