// The server's routes.
import server/backend
import server/http
import ./account
import ./account_mail
import ./call_offs
import ./crew_mail
import ./follow_ups
import ./history
import ./people
import ./places
import ./postings
import ./records
import ./reset
import ./roster
import ./sites
import ./state { database }
import ./unlocking

pub fn config() -> http.Config {
  http.Config {
    logged_params: ["id"],  // The log shows each mutation's id, so it mustn't be a secret.
  }
}

// A file's add_routes serves its queries and mutations.
pub fn add(edit router: backend.Router) {
  account.add_routes(edit router)
  call_offs.add_routes(edit router)
  follow_ups.add_routes(edit router)
  history.add_routes(edit router)
  people.add_routes(edit router)
  places.add_routes(edit router)
  postings.add_routes(edit router)
  records.add_routes(edit router)
  reset.add_routes(edit router)
  roster.add_routes(edit router)
  sites.add_routes(edit router)
  unlocking.add_routes(edit router)
  backend.add_sign_out(edit router, database)
  router.background(() => account_mail.send_links(database))
  router.background(() => crew_mail.send_queued())
}

// Says who sent each request.
pub fn identify(request: backend.Credentials) -> backend.Identity {
  backend.identify(request, database.members())
}
