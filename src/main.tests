// Scenes run the real main on a simulated network, disk and clock.
import server/rules
import server/scenarios { kill, start }
import ./old_names { write_old_names }
import ./roles { Role }
import ./sample_circle { sample_circle }  // so that stet eval has it

// Starts the server and runs a scene.
pub fn play(scene: fn()) { play_on(:new, scene) }

// A scene that calls `give_role_unchecked` needs `old_roles`. old_names.tests writes the other.
pub type Book = new | old_roles | old_names

pub fn play_on(book: Book, scene: fn()) {
  settings: [Str] = [
    "ADMIN_EMAIL=teacher@example.com",
    "ADMIN_PASSWORD=a-password",
    "SMTP={scenarios.mail_relay_address("smtp")}",
    "MAIL_FROM=app@example.com",
    "SITE_URL=https://app.example",
  ]

  match book {
    :new => scenarios.run(main, settings: settings, scene)
    :old_roles => scenarios.run(main_on_old_roles, settings: settings, scene)
    :old_names => scenarios.run(main_on_old_names, settings: settings, scene)
  }
}

fn main_on_old_names() -> u8 {
  _ = write_old_names() catch e { panic("{e}") }
  main()
}

// Restarts the server on a book in which an earlier release gave a role that this one would refuse.
pub fn give_role_unchecked(id: Str, role: Role) {
  kill()
  start(["OLD_ID={id}", "OLD_ROLE={role.name}"])
  kill()
  start(["OLD_ID="])
}

fn main_on_old_roles() -> u8 {
  if Env.get("OLD_ID") is some(id) and id != "" {
    role = Role.from_name(Env.get("OLD_ROLE") else "") else never
    _ = write_role(id, role) catch e { panic("{e}") }
  }

  main()
}

fn write_role(id: Str, role: Role) {
  with saved_state.Store = database.open(state.store_options) {
    database.upkeep().run(() => database.change(rules.no_caller(), (_, tx) => {
      members.set_role(edit tx, id, role.rank(), members.allowed_by_app(), database)
    }))
  }
}
