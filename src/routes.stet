// The server's routes.
import server/backend
import server/http
import ./account
import ./account_mail
import ./beginnings
import ./blanks
import ./board
import ./board_changes
import ./conclusions
import ./findings
import ./investigations
import ./listings
import ./matrix
import ./order
import ./people
import ./record
import ./reset
import ./set_aside
import ./state { database }
import ./votes

// To keep one user from filling the server, add `calls_per_tenant` (`stet doc OVERLOAD`).
pub fn config() -> http.Config {
  http.Config {
    logged_params: ["id"],  // The log shows each mutation's id, so it mustn't be a secret.
  }
}

// A file's add_routes serves its queries and mutations.
pub fn add(edit router: backend.Router) {
  account.add_routes(edit router)
  beginnings.add_routes(edit router)
  blanks.add_routes(edit router)
  board.add_routes(edit router)
  board_changes.add_routes(edit router)
  conclusions.add_routes(edit router)
  findings.add_routes(edit router)
  investigations.add_routes(edit router)
  listings.add_routes(edit router)
  matrix.add_routes(edit router)
  order.add_routes(edit router)
  people.add_routes(edit router)
  record.add_routes(edit router)
  reset.add_routes(edit router)
  set_aside.add_routes(edit router)
  votes.add_routes(edit router)
  backend.add_sign_out(edit router, database)
  router.background(() => account_mail.send_codes(database))
  router.background(() => account_mail.send_links(database))
}

// Says who sent each request.
pub fn identify(request: backend.Credentials) -> backend.Identity {
  backend.identify(request, database.members())
}
