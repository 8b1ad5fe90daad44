// The server's routes.
import server/backend
import server/http
import ./account
import ./account_mail
import ./circle
import ./common_faults
import ./faults
import ./links
import ./morning
import ./notes
import ./people
import ./pins
import ./ready
import ./reset
import ./state { database }
import ./students

pub fn config() -> http.Config {
  http.Config {
    logged_params: ["id"],  // The log shows each mutation's id, so it mustn't be a secret.
  }
}

// A file's add_routes serves its queries and mutations.
pub fn add(edit router: backend.Router) {
  account.add_routes(edit router)
  circle.add_routes(edit router)
  common_faults.add_routes(edit router)
  faults.add_routes(edit router)
  links.add_routes(edit router)
  morning.add_routes(edit router)
  notes.add_routes(edit router)
  people.add_routes(edit router)
  pins.add_routes(edit router)
  ready.add_routes(edit router)
  reset.add_routes(edit router)
  students.add_routes(edit router)
  backend.add_sign_out(edit router, database)
  router.background(() => account_mail.send_codes(database))
  router.background(() => account_mail.send_links(database))
}

// Says who sent each request.
pub fn identify(request: backend.Credentials) -> backend.Identity {
  backend.identify(request, database.members())
}
