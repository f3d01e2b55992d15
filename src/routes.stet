// The server's HTTP routes. Everywhere else, a route is something that people climb.
import server/backend
import server/http
import ./account
import ./account_mail
import ./attempts
import ./board
import ./competitions
import ./crew
import ./holds
import ./people
import ./reset
import ./route_page
import ./setting
import ./shortcuts
import ./state { database }

// To keep one user from filling the server, add `calls_per_tenant` (`stet doc OVERLOAD`).
pub fn config() -> http.Config {
  http.Config {
    // A competition's id is the secret in its crew's link, so a mutation calls it `competition_id`.
    logged_params: ["id"],
  }
}

// A file's add_routes serves its queries and mutations.
pub fn add(edit router: backend.Router) {
  account.add_routes(edit router)
  attempts.add_routes(edit router)
  board.add_routes(edit router)
  competitions.add_routes(edit router)
  crew.add_routes(edit router)
  holds.add_routes(edit router)
  people.add_routes(edit router)
  reset.add_routes(edit router)
  route_page.add_routes(edit router)
  setting.add_routes(edit router)
  shortcuts.add_routes(edit router)
  backend.add_sign_out(edit router, database)
  router.background(() => account_mail.send_codes(database))
  router.background(() => account_mail.send_links(database))
}

// Says who sent each request.
pub fn identify(request: backend.Credentials) -> backend.Identity {
  backend.identify(request, database.members())
}
