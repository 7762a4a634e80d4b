// The server's routes.
import server/backend
import server/http
import ./account
import ./account_mail
import ./boats
import ./drivers
import ./entries
import ./harbor
import ./notices
import ./people
import ./regatta
import ./reset
import ./sample
import ./seats
import ./standbys
import ./state { database }
import ./swaps

pub fn config() -> http.Config {
  http.Config {
    logged_params: ["id"],  // The log shows each mutation's id, so it mustn't be a secret.
  }
}

// A file's add_routes serves its queries and mutations.
pub fn add(edit router: backend.Router) {
  account.add_routes(edit router)
  boats.add_routes(edit router)
  drivers.add_routes(edit router)
  entries.add_routes(edit router)
  harbor.add_routes(edit router)
  people.add_routes(edit router)
  regatta.add_routes(edit router)
  reset.add_routes(edit router)
  sample.add_routes(edit router)
  seats.add_routes(edit router)
  standbys.add_routes(edit router)
  swaps.add_routes(edit router)
  backend.add_sign_out(edit router, database)
  router.background(() => account_mail.send_codes(database))
  router.background(() => account_mail.send_links(database))
  router.background(() => notices.send_all())
}

// Says who sent each request.
pub fn identify(request: backend.Credentials) -> backend.Identity {
  backend.identify(request, database.members())
}
