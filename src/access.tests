import calls { Edit, Seen }
import server/access_test { Customer }
import server/scenarios { TestClient, anonymous, move_clock }
import server/two_worlds
import ../share/geography { Route, Track }
import ../share/parties { at_dawn }
import ../share/plans { plan_for }
import ./account { joined, signed_in }
import ./departures
import ./going_alone
import ./main { play }
import ./people { invited }
import ./places
import ./putting_off
import ./reports
import ./scenes {
  accept_place, as_listed, as_lone, birdsville, confirm_for, confirmed_convoy, driver, go_alone,
  news_of, party_of, place_of, report_in, send_off, set_scene,
}
import ./state { Contact }
import ./tracks
import ./trips
import ./workshop
import ./contacts
import ./convoys

// This fails if a driver can see or change what's another's, or use what's only for mechanics. It
// finds each export by itself, apart from those that are listed here as shared.
test "each route keeps users apart" with scenarios {
  set_time_limit(5m)
  access_test.run(play, set_up_users, [
    :shared("/_calls/account/join"),
    :shared("/_calls/board/*"),
    :shared("/_calls/outlook/*"),
    :shared("/_calls/reset/*"),
    :shared("/_calls/roadhouse/*"),
    :shared("/_calls/tracks/*"),
    :shared_input("/_calls/trips/*", "track_id"),
  ])
}

// The test above lets a `:shared` route send anything. This one plays a scene twice, changing only
// a secret, and fails if any route then sends an outsider something different. Copy it for each
// thing that your app hides, such as a private title or a bid.
test "only staff can tell what a member's email address is" with scenarios {
  set_time_limit(5m)
  two_worlds.run(play, worlds => {
    (admin, (bo, _)) = (signed_in("admin"), invited("bo"))
    _ = worlds.secretly_either(
      owner: admin,
      outsiders: [bo, anonymous()],
      () => admin.post_call(Server.people.invite("Ann", "ann@example.com", :driver)),
      () => admin.post_call(Server.people.invite("Ann", "amy@example.com", :driver)),
    )
  })
}

test "a driver's contact details make no difference to what another driver is sent" with scenarios {
  set_time_limit(5m)
  two_worlds.run(play, worlds => {
    scene = set_scene()
    [ann, bo] = confirmed_convoy(scene, ["Ann", "Bo"]) else never
    secret = Contact { plate: "S123-ABC", phone: "0491 570 006", next_of_kin: "Joan" }
    _ = worlds.secretly(
      owner: ann,
      outsiders: [copy bo, anonymous()],
      () => ann.post_call(Server.contacts.update(Edit.of(Contact {}, secret))),
    )
    accept_place(bo)
  })
}

// List what a lower role may use after `except`, so that a route that's added later is refused too.
const only_for_admins = """
  /_calls/people/* except /_calls/people/list /_calls/people/invite /_calls/people/withdraw
  /_calls/people/set_disabled
  """

// This is called for each of two drivers, on one server.
fn set_up_users(name: Str) -> Customer {
  (user, signed_out, admin) = (joined(name), joined("old-{name}"), signed_in("admin"))
  expect signed_out.post("/_calls/sign_out", "").status() == 204
  ((clerk, _), (leaver, leaver_id)) =
    (invited("clerk-{name}", :mechanic), invited("left-{name}", :mechanic))
  use_every_route(name, user, clerk)
  Customer {
    people: [user],
    staff: [copy admin, copy clerk],  // They may see every user's data.
    staff_only: [
      "/_calls/people/* /_calls/workshop/* /_calls/convoys/* /_calls/departures/mark",
      "/_calls/logbook/* /_calls/watch/* /_calls/putting_off/*",
      "/_calls/going_alone/list /_calls/going_alone/mark_stayed /_calls/departures/mark_alone",
      "/_calls/reports/* except /_calls/reports/report",
      "/_calls/roadhouse/settings /_calls/roadhouse/update",
      "/_calls/tracks/* except /_calls/tracks/list",
    ],
    refused: [(signed_out, "/_calls/account/my_name"), (clerk, only_for_admins)],
    leavers: [(leaver, admin.new_call(Server.people.set_disabled(leaver_id, true)))],
  }
}

// Most routes only work in the right order, so this shows the test a good call of each.
fn use_every_route(name: Str, user: TestClient, mechanic: TestClient) {
  track_id = mechanic.send(Server.tracks.add(Track { ..birdsville, name: "Track {name.size}" }))
  route = Route { track_id, direction: :to_first_end }
  plan = plan_for(route, 1, 3)
  (mate, latecomer) = (driver("mate-{name}", route, 1, 3), joined("late-{name}"))
  user.send(Server.trips.enter(plan))
  confirm_for(mechanic, name, at_dawn(1))
  user.send(Server.places.give_up(place_of(user)))
  confirm_for(mechanic, name, at_dawn(1))
  mechanic.send(Server.convoys.call_off(Seen.of(party_of(user, name))))
  confirm_for(mechanic, name, at_dawn(1))
  for client in [copy user, copy mate] { accept_place(client) }
  send_off(mechanic, name)
  mechanic.send(Server.reports.set_due(news_of(mechanic, user), plan.window.latest, "{name} rang"))
  report_in(user)
  mechanic.send(Server.reports.undo(news_of(mechanic, user)))
  for client in [copy user, copy mate] { report_in(client) }

  user.send(Server.trips.enter(plan))
  go_alone(user, 1)
  move_clock(24h)
  mechanic.send(Server.going_alone.mark_stayed(as_lone(user, 1)))
  move_clock(-24h)  // so that both drivers are set up on the same day
  go_alone(user, 1)
  mechanic.send(Server.departures.mark_alone(as_lone(user, 1), plan.window.latest))
  report_in(user)

  _ = user.send(Server.contacts.update(Edit.of(Contact {}, Contact { plate: "{name}-plate" })))
  latecomer.send(Server.trips.enter(plan))
  user.send(Server.trips.enter(plan))
  go_alone(user, 3)
  user.send(Server.going_alone.take_back(Seen.of(plan.window.latest)))
  user.send(Server.trips.withdraw(Seen.of(plan)))
  user.send(Server.trips.enter(plan))
  _ = user.send(Server.trips.change(Edit.of(plan, plan)))
  user.send(Server.trips.wait_until(Seen.of(plan), plan.window.latest))
  confirm_for(mechanic, name, at_dawn(1))

  mate.send(Server.trips.enter(plan))
  mechanic.send(Server.workshop.clear_trip(Seen.of(party_of(user, "mate-{name}").drivers[0])))
  mate.send(Server.trips.enter(plan))
  mates_id = mate.send(Server.account.my_id())
  mechanic.send(Server.convoys.add_driver(Seen.of(party_of(user, name)), mates_id))
  mechanic.send(Server.convoys.take_out(Seen.of(party_of(user, name)), mates_id))
  mechanic.send(Server.convoys.add_driver(Seen.of(party_of(user, name)), mates_id))
  _ = mechanic.send(Server.putting_off.list(track_id, plan.window.latest))
  _ = mechanic.send(Server.putting_off.save(track_id, plan.window.latest, as_listed(user, [name])))

  mechanic.send(Server.people.invite("Guest", "guest-{name}@example.com", :driver))
  guest = mechanic.send(Server.people.list()).last_where(it => it.is_invited) else never
  mechanic.send(Server.people.withdraw(guest.id))
}
