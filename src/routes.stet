// The server's routes.
import server/backend
import server/http
import ./account
import ./account_mail
import ./closures
import ./corrections
import ./coverage
import ./dog_file
import ./dogs
import ./log
import ./notes
import ./people
import ./reset
import ./rota
import ./setup
import ./sign_ups
import ./state { database }
import ./timetable
import ./volunteers
import ./walks
import ./week

// To keep one user from filling the server, add `calls_per_tenant` (`stet doc OVERLOAD`).
pub fn config() -> http.Config {
  http.Config {
    logged_params: ["id"],  // The log shows each mutation's id, so it mustn't be a secret.
  }
}

// A file's add_routes serves its queries and mutations.
pub fn add(edit router: backend.Router) {
  account.add_routes(edit router)
  closures.add_routes(edit router)
  corrections.add_routes(edit router)
  coverage.add_routes(edit router)
  dog_file.add_routes(edit router)
  dogs.add_routes(edit router)
  log.add_routes(edit router)
  notes.add_routes(edit router)
  people.add_routes(edit router)
  reset.add_routes(edit router)
  rota.add_routes(edit router)
  setup.add_routes(edit router)
  sign_ups.add_routes(edit router)
  timetable.add_routes(edit router)
  volunteers.add_routes(edit router)
  walks.add_routes(edit router)
  week.add_routes(edit router)
  backend.add_sign_out(edit router, database)
  router.background(() => account_mail.send_codes(database))
  router.background(() => account_mail.send_links(database))
}

// Says who sent each request.
pub fn identify(request: backend.Credentials) -> backend.Identity {
  backend.identify(request, database.members())
}
