// The server's routes.
import server/backend
import server/http
import ./account
import ./account_mail
import ./families
import ./history
import ./lot_lists
import ./lots
import ./mediation
import ./money
import ./payouts
import ./people
import ./report
import ./reset
import ./sales
import ./state { database }
import ./terms
import ./weighing

// To keep one user from filling the server, add `calls_per_tenant` (`stet doc OVERLOAD`).
pub fn config() -> http.Config {
  http.Config {
    logged_params: ["id"],  // The log shows each mutation's id, so it mustn't be a secret.
  }
}

// A file's add_routes serves its queries and mutations.
pub fn add(edit router: backend.Router) {
  account.add_routes(edit router)
  families.add_routes(edit router)
  history.add_routes(edit router)
  lot_lists.add_routes(edit router)
  lots.add_routes(edit router)
  mediation.add_routes(edit router)
  money.add_routes(edit router)
  payouts.add_routes(edit router)
  people.add_routes(edit router)
  report.add_routes(edit router)
  reset.add_routes(edit router)
  sales.add_routes(edit router)
  terms.add_routes(edit router)
  weighing.add_routes(edit router)
  backend.add_sign_out(edit router, database)
  router.background(() => account_mail.send_codes(database))
  router.background(() => account_mail.send_links(database))
}

// Says who sent each request.
pub fn identify(request: backend.Credentials) -> backend.Identity {
  backend.identify(request, database.members())
}
