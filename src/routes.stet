// The server's routes.
import server/backend
import server/http
import ./account
import ./account_mail
import ./allowances
import ./bids
import ./history
import ./items
import ./markups
import ./overlaps
import ./people
import ./quotes
import ./reset
import ./review
import ./sample
import ./signing
import ./state { database }

// To keep one user from filling the server, add `calls_per_tenant` (`stet doc OVERLOAD`).
pub fn config() -> http.Config {
  http.Config {
    logged_params: ["id"],  // The log shows each mutation's id, so it mustn't be a secret.
  }
}

// A file's add_routes serves its queries and mutations.
pub fn add(edit router: backend.Router) {
  account.add_routes(edit router)
  allowances.add_routes(edit router)
  bids.add_routes(edit router)
  history.add_routes(edit router)
  items.add_routes(edit router)
  markups.add_routes(edit router)
  overlaps.add_routes(edit router)
  people.add_routes(edit router)
  quotes.add_routes(edit router)
  reset.add_routes(edit router)
  review.add_routes(edit router)
  sample.add_routes(edit router)
  signing.add_routes(edit router)
  backend.add_sign_out(edit router, database)
  router.background(() => account_mail.send_links(database))
}

// Says who sent each request.
pub fn identify(request: backend.Credentials) -> backend.Identity {
  backend.identify(request, database.members())
}
