// What people type may have no space to break it at. These fill every text with one long word, and
// measure each screen and dialog that shows any of them.
import calls { Edit, Seen }
import test_tabs { BrowserTab, css }
import server/scenarios { TestClient, anonymous }
import ../share/days { march }
import ../share/geography { Route, Track }
import ../share/parties { at_dawn }
import ../share/plans { Plan, Vehicle, plan_for }
import ./account { joined, signed_in }
import ./contacts
import ./departures
import ./main { play }
import ./reports
import ./roadhouse { Roadhouse }
import ./scenes {
  accept_place, confirm_for, departure_of, go_alone, news_of, party_of, report_in, send_off,
  wait_for_evening,
}
import ./state { Contact }
import ./tracks
import ./trips

with scenarios, test_tabs

// It's as long as a track's name can be, and nearly all of the widest letter.
fn word(last: Str) -> Text { "W".repeat(59) + last }

// On a closed track, A and B have left, and B has no trip now. A and C are confirmed for today,
// D and E are suggested, and F is alone. Gives the admin, A, B and F.
fn fill_with_long_words() -> List<TestClient> {
  admin = signed_in("admin")
  saved = admin.send(Server.roadhouse.settings())
  _ = admin.send(Server.roadhouse.update(Edit.of(saved, Roadhouse { ..saved, name: word("R") })))
  track = Track {
    name: word("T"),
    first_end: word("X"),
    second_end: word("Y"),
    conditions: word("Z"),
  }

  route = Route { track_id: admin.send(Server.tracks.add(track)), direction: :to_second_end }
  [a, b, c, d, e, f] = ["A", "B", "C", "D", "E", "F"].map(it => joined(word(it))) else never
  contact = Contact { plate: word("P"), phone: word("P"), next_of_kin: word("P") }
  _ = a.send(Server.contacts.update(Edit.of(Contact {}, contact)))

  get_ready_to_leave(admin, [copy a, copy b], route)
  send_off(admin, word("A"))
  for client in [copy a, copy b] { report_in(client) }
  get_ready_to_leave(admin, [copy a, c], route)
  for client in [d, e] { put_up(client, route, 4) }
  put_up(f, route, 1)
  closing = Edit.of(track, Track { ..track, is_closed: true })
  _ = admin.send(Server.tracks.update(route.track_id, closing))
  [admin, a, b, f]
}

fn put_up(client: TestClient, route: Route, day: Int) {
  plan = Plan {
    ..plan_for(route, day, day),
    vehicle: Vehicle { model: word("V") },
    note: word("N"),
  }

  client.send(Server.trips.enter(plan))
}

fn get_ready_to_leave(admin: TestClient, drivers: [TestClient], route: Route) {
  for client in drivers { put_up(client, route, 1) }
  confirm_for(admin, word("A"), at_dawn(1, note: word("M")))
  for client in drivers { accept_place(client) }
}

// The parts of the page that something spills out of, on a phone or on a laptop.
fn spills(tab: BrowserTab) -> List<Text> {
  expect tab.screen().contains("W".repeat(59))
  [390, 1280].flat_map(width => {
    tab.resize(width, 800)
    parts: List<Text> = [
      "html", ".card", ".alert", "dialog", "label", "h1", "h2", "p", "li", ":has(> table)",
    ]
    parts
      .filter(it => tab.count(css(it)) > 0 and tab.overflows_horizontally(css(it)))
      .map(it => "{it} at {width}")
  })
}

// Each view is who is looking, at which address, and any button that they press there.
fn spills_in(views: [(TestClient, Text, Text?)]) -> List<Text> {
  views.flat_map(((client, address, button)) => {
    tab = client.open_tab(address)
    if button is some(label) { tab.click(label) }
    here = spills(tab).map(it => "{address}: {it}")
    tab.close()
    here
  })
}

test "a long word wraps on every screen and in every dialog" {
  set_time_limit(2m)
  play(() => {
    [admin, placed, tripless, alone] = fill_with_long_words() else never
    (pair, suggested) = ("{word("A")}, {word("C")}", "{word("D")}, {word("E")}")
    views: List<(TestClient, Text, Text?)> = [
      (anonymous(), "/", none),
      (copy placed, "/", none),
      (copy placed, "/trip", none),
      (copy placed, "/trip/edit", none),
      (placed, "/account", none),
      (tripless, "/trip", none),
      (alone, "/trip", none),
      (copy admin, "/tracks", none),
      (copy admin, "/tracks", "Remove {word("T")}"),
      (copy admin, "/workshop", none),
      (copy admin, "/workshop", "Confirm {suggested}"),
      (copy admin, "/workshop", "Rearrange {pair}"),
      (copy admin, "/workshop", "About {word("A")}"),
      (copy admin, "/workshop", "Take {word("A")} out"),
      (copy admin, "/logbook", none),
      (copy admin, "/logbook", "Mon 1 Mar 2027"),
      (copy admin, "/people", none),
      (admin, "/people", "Disable {word("A").lower_ascii()}@example.com"),
    ]

    expect spills_in(views) == []
  })
}

test "a long word wraps wherever a driver is out or going alone" {
  set_time_limit(2m)
  play(() => {
    [admin, out, _, alone] = fill_with_long_words() else never
    admin.send(
      Server.departures.mark(
        Seen.of(party_of(admin, word("A"))),
        march(5),
        left_before_closure: true,
      )
    )
    admin.send(Server.reports.set_due(news_of(admin, out), march(6), word("Q")))
    go_alone(alone, 1)
    views: List<(TestClient, Text, Text?)> = [
      (copy out, "/trip", "{word("A")} arrived"),
      (copy admin, "/workshop", none),
      (copy admin, "/workshop", "About {word("A")}"),
      (copy admin, "/workshop", "New due day for {word("A")}"),
      (copy admin, "/workshop", "Mark {word("F")} as departed"),
      (admin, "/logbook/{departure_of(out)}", none),
    ]

    expect spills_in(views) == []
  })
}

test "a long word wraps as convoys are put off" {
  play(() => {
    tab = fill_with_long_words()[0].open_tab("/tracks")
    tab.click("Put off its convoys: {word("T")}")
    expect spills(tab) == []
    tab.type("Put off until", "2027-03-02")
    tab.click("List the convoys")
    expect tab.has_text(css("dialog .alert"), word("C")) and spills(tab) == []
  })
}

test "a long word wraps wherever the mechanic is told who may have left" {
  set_time_limit(2m)
  play(() => {
    [admin, _, _, alone] = fill_with_long_words() else never
    go_alone(alone, 1)
    pair = "{word("A")}, {word("C")}"
    views: List<(TestClient, Text, Text?)> = [
      (copy admin, "/workshop", "Mark {pair} as departed"),
      (copy admin, "/workshop", "Add {word("F")} to {pair}"),
    ]

    expect spills_in(views) == []
    wait_for_evening(5)
    tab = admin.open_tab("/workshop")
    expect tab.has_text(css(".lapsed"), word("D")) and spills(tab) == []
  })
}
