// Starts the server, which embeds the built page. Its settings are HOST, PORT, HOSTS, DATA,
// STET_BEHIND_PROXY, ADMIN_EMAIL, ADMIN_PASSWORD and those in mail_settings.stet.

// In all the server's code, each `where` has to be proved, and so does each index and sum. So no
// route can even try to make a Convoy that breaks the brief's first rule.
must only panic explicitly

import cores
import settings
import system
import server/backend
import server/built_page
import server/compression
import server/config
import server/earlier_pages
import server/http
import server/private_rows
import server/saved_state
import ./access
import ./convoys
import ./departures
import ./moves
import ./people
import ./places
import ./putting_off
import ./routes
import ./state { State, database }
import ./trips
import ./workshop
import ./contacts

// Only access.contact can look inside a driver's contact details, and only the exports that
// contacts.keeps_details_secret covers can call it.
claim never uses private_rows.read_as except [access.contact]
claim never uses access.contact except [contacts.mine, contacts.of_driver, contacts.update]

// Only these confirm, change or end a convoy, or drop a trip, so no job, sign-in or other route
// does. Each of them claims what it does to the convoys.
claim never uses State.add_convoy except [workshop.confirm]

claim never uses State.put_convoy except [
  convoys.add_driver,
  convoys.rearrange,
  moves.remove_trip,
  places.accept,
  putting_off.save,
  trips.save_plan,
]

claim never uses State.remove_convoy except [convoys.call_off, departures.mark, moves.remove_trip]

claim never uses State.remove_waiting except [
  convoys.add_driver,
  departures.mark_alone,
  moves.remove_trip,
  workshop.clear_trip,
  workshop.confirm,
]

claim never uses moves.remove_trip except [
  convoys.take_out,
  people.set_disabled,
  places.give_up,
  trips.withdraw,
]

fn main() {
  system.private_file_modes()  // so that this machine's other users can't read what it saves
  host = settings.host("HOST") else "127.0.0.1"
  port = settings.port("PORT") else 8080
  routes.config().validate(host)  // so that a bad setting stops it before it upgrades the data
  var page = built_page.load()
  with saved_state.Store = database.open(state.store_options) {
    // After a deploy, a returning visitor then downloads only what has changed in the scripts.
    earlier_pages.remember(edit page, database.upload_folder().path)
    people.add_first_admin()

    // Up to four cores serve requests. They share what's provided above, and each has its own
    // copy of anything that's created inside this call (stet doc SERVICE.cores).
    cores.each(config.core_count(port), _ => {
      http.serve(
        host,
        port,
        routes.config(),
        routes.identify,
        backend.error_response,
        store: database.upkeep(),
        router => {
          routes.add(edit router)

          router.public_page("GET /*", page)
          router.health("/healthz", () => true)
        },
        order: compression.Gzipped(),
      )
    })
  }
}
