// The server's routes.
import server/backend
import server/http
import ./account
import ./account_mail
import ./amendments
import ./earnings
import ./models
import ./orders
import ./payroll
import ./people
import ./places
import ./reset
import ./review
import ./sheets
import ./state { database }

// To keep one user from filling the server, add `calls_per_tenant` (`stet doc OVERLOAD`).
pub fn config() -> http.Config {
  http.Config {
    logged_params: ["id"],  // The log shows each mutation's id, so it mustn't be a secret.
  }
}

// A file's add_routes serves its queries and mutations.
pub fn add(edit router: backend.Router) {
  account.add_routes(edit router)
  amendments.add_routes(edit router)
  earnings.add_routes(edit router)
  models.add_routes(edit router)
  orders.add_routes(edit router)
  payroll.add_routes(edit router)
  people.add_routes(edit router)
  places.add_routes(edit router)
  reset.add_routes(edit router)
  sheets.add_routes(edit router)

  // Accepting a day sends back the workings of all of its sheets, which can be over the usual 2 MB.
  router.with(http.Options { max_body: 32_000_000 }, group => review.add_routes(edit group))
  backend.add_sign_out(edit router, database)
  router.background(() => account_mail.send_links(database))
}

// Says who sent each request.
pub fn identify(request: backend.Credentials) -> backend.Identity {
  backend.identify(request, database.members())
}
