// The server's routes.
import server/backend
import server/http
import ./absences
import ./account
import ./account_mail
import ./availability
import ./calendar
import ./custody
import ./directory
import ./duties
import ./handovers
import ./journey
import ./museum
import ./occasion_lists
import ./occasions
import ./people
import ./reminders
import ./repairs
import ./reset
import ./state { database }
import ./trips
import ./visit_lists
import ./visits

pub fn config() -> http.Config {
  http.Config {
    logged_params: ["id"],  // The log shows each mutation's id, so it mustn't be a secret.
  }
}

// A file's add_routes serves its queries and mutations.
pub fn add(edit router: backend.Router) {
  absences.add_routes(edit router)
  account.add_routes(edit router)
  availability.add_routes(edit router)
  calendar.add_routes(edit router)
  custody.add_routes(edit router)
  directory.add_routes(edit router)
  duties.add_routes(edit router)
  handovers.add_routes(edit router)
  journey.add_routes(edit router)
  museum.add_routes(edit router)
  occasion_lists.add_routes(edit router)
  occasions.add_routes(edit router)
  people.add_routes(edit router)
  repairs.add_routes(edit router)
  reset.add_routes(edit router)
  trips.add_routes(edit router)
  visit_lists.add_routes(edit router)
  visits.add_routes(edit router)
  backend.add_sign_out(edit router, database)
  router.background(() => account_mail.send_links(database))
  router.background(() => reminders.watch())
  router.background(() => reminders.send_queued())
}

// Says who sent each request.
pub fn identify(request: backend.Credentials) -> backend.Identity {
  backend.identify(request, database.members())
}
