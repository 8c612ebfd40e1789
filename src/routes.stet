// The server's routes.
import server/backend
import server/http
import ./account
import ./account_mail
import ./agenda
import ./days_aside
import ./lanes
import ./overview
import ./people
import ./plans
import ./reports
import ./reset
import ./revisits
import ./rounds
import ./spreadsheet
import ./state { database }
import ./tallies
import ./visits

// To keep one user from filling the server, add `calls_per_tenant` (`stet doc OVERLOAD`).
pub fn config() -> http.Config {
  http.Config {
    logged_params: ["id"],  // The log shows each mutation's id, so it mustn't be a secret.
  }
}

// A file's add_routes serves its queries and mutations.
pub fn add(edit router: backend.Router) {
  account.add_routes(edit router)
  agenda.add_routes(edit router)
  days_aside.add_routes(edit router)
  lanes.add_routes(edit router)
  overview.add_routes(edit router)
  people.add_routes(edit router)
  plans.add_routes(edit router)
  reports.add_routes(edit router)
  reset.add_routes(edit router)
  revisits.add_routes(edit router)
  rounds.add_routes(edit router)
  tallies.add_routes(edit router)
  visits.add_routes(edit router)
  spreadsheet.add_route(edit router)
  backend.add_sign_out(edit router, database)
  router.background(() => account_mail.send_links(database))
}

// Says who sent each request.
pub fn identify(request: backend.Credentials) -> backend.Identity {
  backend.identify(request, database.members())
}
