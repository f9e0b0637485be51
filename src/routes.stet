// The server's routes.
import system
import server/backend
import server/http
import ./account
import ./account_mail
import ./activities
import ./evidence
import ./finder
import ./people
import ./reset
import ./reviews
import ./state { database }

pub fn config() -> http.Config {
  http.Config {
    logged_params: ["id"],  // The log shows each mutation's id, so it mustn't be a secret.
  }
}

// An earlier release let a sender have any number of invitations, and disabling them has to work.
const for_people = http.Options { memory: system.no_limit, cpu: 60s }

// A file's add_routes serves its queries and mutations.
pub fn add(edit router: backend.Router) {
  account.add_routes(edit router)
  activities.add_routes(edit router)
  evidence.add_routes(edit router)
  finder.add_routes(edit router)
  router.with(for_people, group => people.add_routes(edit group))
  reset.add_routes(edit router)
  reviews.add_routes(edit router)
  backend.add_sign_out(edit router, database)
  router.background(() => account_mail.send_links(database))
}

// Says who sent each request.
pub fn identify(request: backend.Credentials) -> backend.Identity {
  backend.identify(request, database.members())
}
