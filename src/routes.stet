// The server's routes.
import server/backend
import server/http
import ./account
import ./account_mail
import ./board
import ./contacts
import ./convoys
import ./departures
import ./going_alone
import ./logbook
import ./my_trip
import ./outlook
import ./overdue_mail
import ./people
import ./places
import ./putting_off
import ./reports
import ./reset
import ./roadhouse
import ./state { database }
import ./tracks
import ./trips
import ./watch
import ./workshop

// To keep one user from filling the server, add `calls_per_tenant` (`stet doc OVERLOAD`).
pub fn config() -> http.Config {
  http.Config {
    logged_params: ["id"],  // The log shows each mutation's id, so it mustn't be a secret.
  }
}

// A file's add_routes serves its queries and mutations.
pub fn add(edit router: backend.Router) {
  account.add_routes(edit router)
  board.add_routes(edit router)
  contacts.add_routes(edit router)
  convoys.add_routes(edit router)
  departures.add_routes(edit router)
  going_alone.add_routes(edit router)
  logbook.add_routes(edit router)
  my_trip.add_routes(edit router)
  outlook.add_routes(edit router)
  people.add_routes(edit router)
  places.add_routes(edit router)
  putting_off.add_routes(edit router)
  reports.add_routes(edit router)
  reset.add_routes(edit router)
  roadhouse.add_routes(edit router)
  tracks.add_routes(edit router)
  trips.add_routes(edit router)
  watch.add_routes(edit router)
  workshop.add_routes(edit router)
  backend.add_sign_out(edit router, database)
  router.background(() => account_mail.send_codes(database))
  router.background(() => account_mail.send_links(database))
  router.background(() => overdue_mail.keep_looking())
  router.background(() => overdue_mail.keep_sending())
}

// Says who sent each request.
pub fn identify(request: backend.Credentials) -> backend.Identity {
  backend.identify(request, database.members())
}
