// The server's routes.
import server/backend
import server/http
import ./account
import ./account_mail
import ./board
import ./editions
import ./paper
import ./people
import ./publishing
import ./remedies
import ./reset
import ./stories
import ./state { database }
import ./votes

// To keep one user from filling the server, add `calls_per_tenant` (`stet doc OVERLOAD`).
pub fn config() -> http.Config {
  http.Config {
    logged_params: ["id", "day"],  // The log shows these, so they mustn't be secrets.
  }
}

// A file's add_routes serves its queries and mutations.
pub fn add(edit router: backend.Router) {
  account.add_routes(edit router)
  board.add_routes(edit router)
  editions.add_routes(edit router)
  paper.add_routes(edit router)
  people.add_routes(edit router)
  publishing.add_routes(edit router)
  remedies.add_routes(edit router)
  reset.add_routes(edit router)
  stories.add_routes(edit router)
  votes.add_routes(edit router)
  backend.add_sign_out(edit router, database)
  router.background(() => account_mail.send_links(database))
}

// Says who sent each request.
pub fn identify(request: backend.Credentials) -> backend.Identity {
  backend.identify(request, database.members())
}
