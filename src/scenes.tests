// The helpers that scenes share. Those for accounts are where Stet's guide has them, in
// account.tests and people.tests, and `play` is in main.tests.
import calls { Edit, Seen }
import test_tabs { BrowserTab }
import tzdata
import extra/data_table { Query }
import server/scenarios { TestClient, wait }
import ../share/days { day_label, march }
import ../share/geography { Route, Track }
import ../share/parties { Arrangements, Driver, Party, at_dawn }
import ../share/plans { Plan, plan_for }
import ../share/progress { Ending }
import ../share/wording { progress_label }
import ./account { joined, signed_in }
import ./board
import ./departures
import ./going_alone { LoneDriver }
import ./logbook { LoggedDriver }
import ./outlook
import ./people { invited }
import ./places { Place }
import ./putting_off { Listed }
import ./reports { Revision }
import ./roadhouse { Roadhouse }
import ./state { Contact }
import ./tracks
import ./trips
import ./watch
import ./workshop

// The roadhouse

pub const birdsville = Track {
  name: "Birdsville Track",
  first_end: "Marree",
  second_end: "Birdsville",
}

pub const tanami = Track {
  name: "Tanami Road",
  first_end: "Alice Springs",
  second_end: "Halls Creek",
}

// A roadhouse with its mechanic and two tracks. `north` and `south` are both the Birdsville Track.
pub data Scene { mick: TestClient, north: Route, south: Route, west: Route }

pub fn set_scene() -> Scene {
  (mick, _) = invited("Mick", :mechanic)
  track_id = mick.send(Server.tracks.add(birdsville))
  Scene {
    north: Route { track_id, direction: :to_second_end },
    south: Route { track_id, direction: :to_first_end },
    west: Route { track_id: mick.send(Server.tracks.add(tanami)), direction: :to_second_end },
    mick,
  }
}

pub fn close_track(scene: Scene) {
  closing = Edit.of(birdsville, Track { ..birdsville, is_closed: true })
  _ = signed_in("admin").send(Server.tracks.update(scene.north.track_id, closing))
}

pub fn move_west() {
  admin = signed_in("admin")
  saved = admin.send(Server.roadhouse.settings())
  _ = admin.send(Server.roadhouse.update(Edit.of(saved, Roadhouse {
    ..saved,
    time_zone: :western_australia,
  })))
}

// Time

// Waits until South Australia's clocks show this, on a day of March. A scene starts just after
// 7:30 pm on Monday the 1st.
pub fn wait_for_clock(day: Int, hour: Int, minute: Int = 0) {
  local_zone = tzdata.load("Australia/Adelaide") else never
  moment = local_zone.start_of_day(march(day)) + 1h * hour + 1m * minute
  expect Clock.now() <= moment
  wait(moment - Clock.now())
}

// For a scene in which only the day matters.
pub fn wait_for_evening(day: Int) { wait_for_clock(day, 19, minute: 30) }

// Drivers and the board

// Has someone join, and enter a trip between two days of March.
pub fn driver(name: Str, route: Route, earliest: Int, latest: Int) -> TestClient {
  client = joined(name)
  client.send(Server.trips.enter(plan_for(route, earliest, latest)))
  client
}

pub fn plan_of(client: TestClient) -> Plan {
  client.send(Server.trips.my_plan()) else panic("they have no trip")
}

pub fn go_alone(client: TestClient, day: Int) {
  client.send(Server.going_alone.choose(Seen.of(plan_of(client)), march(day)))
}

// What a mechanic would have seen if the driver had chosen that day.
pub fn as_lone(client: TestClient, day: Int) -> Seen<LoneDriver> {
  (id, name) = (client.send(Server.account.my_id()), client.send(Server.account.my_name()))
  Seen.of(LoneDriver { driver: Driver { id, name, plan: plan_of(client) }, day: march(day) })
}

pub fn party_of(client: TestClient, name: Str) -> Party {
  all_parties = client.send(Server.board.show()).parties
  all_parties.first_where(party => party.drivers.any(it => it.name == name)) else panic("not shown")
}

// Gives each party on the board as in "confirmed 3: Ann, Bo".
pub fn board_summary(client: TestClient) -> List<Text> {
  client.send(Server.board.show()).parties
    .map(it => "{it.standing.name} {it.day.day}: {it.names()}")
}

// Convoys

// Confirms the whole of someone's suggestion.
pub fn confirm_for(staff: TestClient, name: Str, arranged: Arrangements) {
  party = party_of(staff, name)
  staff.send(Server.workshop.confirm(Seen.of(party), party.drivers.map(it => it.id), arranged))
}

// Confirms a convoy of new drivers, of whom the first `accepting` then accept. They can all leave
// from 1 March until `latest`, and are going north unless they're given a route.
pub fn confirmed_convoy(
  scene: Scene,
  names: [Str],
  accepting: Size = 0,
  arranged: Arrangements = at_dawn(3),
  route: Route? = none,
  latest: Int = 5,
) -> List<TestClient> {
  drivers = names.map(name => driver(name, route else scene.north, 1, latest))
  confirm_for(scene.mick, names[0], arranged)
  for client in drivers[..accepting] { accept_place(client) }
  drivers
}

pub fn place_of(client: TestClient) -> Seen<Place> {
  party = client.send(Server.outlook.mine())?.party else panic("they have no trip")
  :confirmed(arrangements) = party.standing else panic("they have no place")
  Seen.of(Place { convoy_id: party.id, arrangements })
}

pub fn accept_place(client: TestClient) { client.send(Server.places.accept(place_of(client))) }

// These drivers' convoys, as they are now.
pub fn as_listed(client: TestClient, names: [Str]) -> List<Listed> {
  names.map(name => party_of(client, name)).map(party => Listed { id: party.id, day: party.day })
}

// Leaving

pub fn send_off(mick: TestClient, name: Str, due: Int = 5) {
  mick.send(Server.departures.mark(Seen.of(party_of(mick, name)), march(due)))
}

// Logs Ann and Bo at 7:30 pm on Wed 3 March, as due on the 5th.
pub fn convoy_out(scene: Scene) -> (TestClient, TestClient) {
  [ann, bo] = confirmed_convoy(scene, ["Ann", "Bo"], accepting: 2) else never
  wait_for_evening(3)
  send_off(scene.mick, "Ann")
  (ann, bo)
}

// Has two drivers who are in leave again on the 3rd, as due on the 5th.
pub fn leave_again(scene: Scene, drivers: [TestClient]) {
  for client in drivers { client.send(Server.trips.enter(plan_for(scene.north, 3, 3))) }
  confirm_for(scene.mick, "Ann", at_dawn(3))
  for client in drivers { accept_place(client) }
  send_off(scene.mick, "Ann")
}

pub fn departure_of(driver: TestClient) -> Text {
  driver.send(Server.departures.my_last())?.departure_id else panic("they haven't left")
}

// Gives each entry as in "Wed 3 Mar: Ann, Bo".
pub fn logbook_summary(mick: TestClient) -> List<Text> {
  mick.send(Server.logbook.list(Query {})).rows.map(it => "{day_label(it.day)}: {it.drivers}")
}

// The watch

pub fn report_for(reporter: TestClient, driver: TestClient, ending: Ending = :arrived) {
  reporter.send(
    Server.reports.report(departure_of(driver), driver.send(Server.account.my_id()), ending)
  )
}

pub fn report_in(driver: TestClient) { report_for(driver, driver) }

pub fn standing_of(driver: TestClient) -> Text {
  progress_label(
    driver.send(Server.departures.my_last())?.progress,
    driver.send(Server.roadhouse.today()),
  )
}

// The driver's part of their latest entry in the logbook.
pub fn logged(mick: TestClient, driver: TestClient) -> LoggedDriver {
  id = driver.send(Server.account.my_id())
  mick.send(Server.logbook.manifest(departure_of(driver))).drivers
      .first_where(it => it.driver.id == id)
    else never
}

pub fn news_of(mick: TestClient, driver: TestClient) -> Seen<Revision> {
  Seen.of(logged(mick, driver).revision)
}

// Gives each driver who is out as in "Ann, due 5".
pub fn watch_summary(client: TestClient) -> List<Text> {
  client.send(Server.watch.list()).map(it => "{it.driver.name}, due {it.progress.due.day}")
}

// Emergency details

pub const anns_details = Contact {
  plate: "S123-ABC",
  phone: "0491 570 156",
  next_of_kin: "Joan, 0491 570 006",
}

pub const bos_contact = Contact {
  plate: "S123-ABC",
  phone: "0491 570 006",
  next_of_kin: "Joan Smith",
}

pub const not_saved = "Not saved yet."

pub fn type_details(tab: BrowserTab, contact: Contact) {
  tab.type("Number plate", contact.plate)
  tab.type("Mobile or sat phone", contact.phone)
  tab.type("Emergency contact", contact.next_of_kin)
}

pub fn in_fields(tab: BrowserTab) -> Contact {
  Contact {
    plate: tab.value("Number plate"),
    phone: tab.value("Mobile or sat phone"),
    next_of_kin: tab.value("Emergency contact"),
  }
}
