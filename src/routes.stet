// The server's routes.
import server/backend
import server/http
import ./absences
import ./account
import ./account_mail
import ./choir
import ./concerts
import ./desk
import ./news
import ./people
import ./pieces
import ./rehearsals
import ./remedies
import ./reset
import ./roster
import ./state { database }
import ./time_away
import ./turnout

// To keep one user from filling the server, add `calls_per_tenant` (`stet doc OVERLOAD`).
pub fn config() -> http.Config {
  http.Config {
    logged_params: ["id"],  // The log shows each mutation's id, so it mustn't be a secret.
  }
}

// A file's add_routes serves its queries and mutations.
pub fn add(edit router: backend.Router) {
  absences.add_routes(edit router)
  account.add_routes(edit router)
  choir.add_routes(edit router)
  concerts.add_routes(edit router)
  desk.add_routes(edit router)
  people.add_routes(edit router)
  pieces.add_routes(edit router)
  rehearsals.add_routes(edit router)
  remedies.add_routes(edit router)
  reset.add_routes(edit router)
  roster.add_routes(edit router)
  time_away.add_routes(edit router)
  turnout.add_routes(edit router)
  backend.add_sign_out(edit router, database)
  router.background(() => account_mail.send_codes(database))
  router.background(() => account_mail.send_links(database))
  router.background(() => news.send_letters())
}

// Says who sent each request.
pub fn identify(request: backend.Credentials) -> backend.Identity {
  backend.identify(request, database.members())
}
