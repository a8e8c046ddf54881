// The server's routes.
import server/backend
import server/http
import ./account
import ./account_mail
import ./evenings
import ./letters
import ./people
import ./players
import ./proposals
import ./rankings
import ./reset
import ./schedule
import ./seasons
import ./sheets
import ./sign_ups
import ./standings
import ./state { database }

pub fn config() -> http.Config {
  http.Config {
    logged_params: ["id"],  // The log shows each mutation's id, so it mustn't be a secret.
  }
}

// A file's add_routes serves its queries and mutations.
pub fn add(edit router: backend.Router) {
  account.add_routes(edit router)
  evenings.add_routes(edit router)
  people.add_routes(edit router)
  players.add_routes(edit router)
  proposals.add_routes(edit router)
  rankings.add_routes(edit router)
  reset.add_routes(edit router)
  schedule.add_routes(edit router)
  seasons.add_routes(edit router)
  sheets.add_routes(edit router)
  sign_ups.add_routes(edit router)
  standings.add_routes(edit router)
  backend.add_sign_out(edit router, database)
  router.background(() => account_mail.send_codes(database))
  router.background(() => account_mail.send_links(database))
  router.background(() => letters.send_all())
}

// Says who sent each request.
pub fn identify(request: backend.Credentials) -> backend.Identity {
  backend.identify(request, database.members())
}
