// The server's routes.
import server/backend
import server/http
import server/verbs { Verbs }
import ./account
import ./account_mail
import ./attachments
import ./board
import ./closing
import ./faults
import ./findings
import ./handoffs
import ./history
import ./merging
import ./paths
import ./people
import ./repairs
import ./requests
import ./reset
import ./state { database }
import ./teams

// To keep one user from filling the server, add `calls_per_tenant` (`stet doc OVERLOAD`).
pub fn config() -> http.Config {
  http.Config {
    logged_params: ["id", "number"],  // The log shows these, so they mustn't be secrets.
  }
}

// A merge happens whole, so unlike any other call it holds many faults at once.
const merging_options = http.Options { memory: 4 * state.max_change_bytes }

// A file's add_routes serves its queries and mutations.
pub fn add(edit router: backend.Router) {
  account.add_routes(edit router)
  attachments.add_routes(edit router)
  board.add_routes(edit router)
  closing.add_routes(edit router)
  faults.add_routes(edit router)
  findings.add_routes(edit router)
  handoffs.add_routes(edit router)
  history.add_routes(edit router)
  router.with(merging_options, group => merging.add_routes(edit group))
  paths.add_routes(edit router)
  people.add_routes(edit router)
  repairs.add_routes(edit router)
  requests.add_routes(edit router)
  reset.add_routes(edit router)
  teams.add_routes(edit router)
  router.stream("GET /files/:number/:id", attachments.send)
  backend.add_sign_out(edit router, database)
  router.background(() => account_mail.send_codes(database))
  router.background(() => account_mail.send_links(database))
}

// Says who sent each request.
pub fn identify(request: backend.Credentials) -> backend.Identity {
  backend.identify(request, database.members())
}
