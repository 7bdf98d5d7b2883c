import calls { Seen }
import random
import test_tabs { css }
import server/scenarios
import ../share/days { long_day_label, march }
import ../share/parties { at_dawn }
import ../share/plans { north, plan_for, south }
import ./account { joined }
import ./convoy { Convoy, Member }
import ./main { play }
import ./plain_board { PlainBoard, PlainConvoy, PlainTrip, as_plain_outlook, as_plain_parties }
import ./scenes { board_summary, confirmed_convoy, driver, plan_of, set_scene, wait_for_clock }
import ./state { Waiting, empty_state }
import ./trips

with scenarios, test_tabs

test "a lone driver is offered two waits, and takes the one that strands nobody" {
  play(() => {
    scene = set_scene()
    _ = driver("Bo", scene.north, 4, 8)
    _ = driver("Cy", scene.north, 7, 8)
    _ = driver("Di", scene.south, 3, 8)
    tab = driver("Ann", scene.north, 1, 2).open_tab("/trip")
    expect tab.texts(css(".offer p")) == [
      "2 days of waiting, until Thu 4 Mar, would bring Bo. That would leave Cy alone.",
      "5 days of waiting, until Sun 7 Mar, would bring Bo and Cy.",
    ]

    tab.click("Wait 5 days")
    expect tab.is_visible("You could leave together on Sunday 7 March")
    expect tab.texts(css(".drivers strong")) == ["Bo", "Cy", "Ann (you)"]
    expect tab.has_text(css(".plan"), "Mon 1 Mar to Sun 7 Mar")
  })
}

test "a driver whose only company is going with others isn't told that nobody can leave with them" {
  play(() => {
    route = set_scene().north
    _ = (driver("Ann", route, 1, 3), driver("Bo", route, 2, 6), driver("Cy", route, 3, 3))
    di = driver("Di", route, 4, 4)
    expect board_summary(di) == ["suggested 3: Ann, Bo, Cy", "alone 4: Di"]
    expect di.open_tab("/trip").texts(css(".outlook h2")) == ["You're alone so far"]
  })
}

test "whichever day a driver can leave, their card's heading says just how they're grouped" {
  play(() => {
    route = set_scene().north
    windows: List<(Text, Int, Int)> = [("Ann", 1, 3), ("Bo", 2, 6), ("Cy", 3, 3)]
    day = each(1..=7)
    trips = (windows + [("Di", day, day)]).map(((name, first, last)) => PlainTrip {
      name,
      route,
      first,
      last,
    })

    drivers = trips.map(it => driver(it.name, route, it.first, it.last))
    for i, trip in trips {
      party = PlainBoard { waiting: trips }.party_of(trip.name) else never
      heading = if party.trips.size == 1 {
        "You're alone so far"
      } else {
        "You could leave together on {long_day_label(march(party.day))}"
      }

      expect drivers[i].open_tab("/trip").texts(css(".outlook h2")) == [heading]
    }
  })
}

test "the form says who would come along, before anything is saved" {
  play(() => {
    scene = set_scene()
    bo = driver("Bo", scene.north, 4, 8)
    tab = joined("Ann").open_tab("/trip")
    tab.type("Track", scene.north.track_id)
    tab.click("To Birdsville")
    tab.type("Latest day", "2027-03-03")
    expect tab.texts(css(".preview p")) == [
      "With these days you'd be alone, for now.",
      "1 day of waiting, until Thu 4 Mar, would bring Bo.",
    ]

    tab.type("Latest day", "2027-03-10")
    expect tab.texts(css(".preview p")) == ["With these days you'd leave on Mon 8 Mar with Bo."]
    expect bo.send(Server.outlook.mine())?.party.standing == :alone(none)
  })
}

test "a driver who is changing their trip isn't company for themselves" {
  play(() => {
    tab = driver("Ann", set_scene().north, 4, 8).open_tab("/trip/edit")
    tab.type("Earliest day", "2027-03-01")
    tab.type("Latest day", "2027-03-02")
    expect tab.texts(css(".preview p")) == ["With these days you'd be alone, for now."]
  })
}

test "the form doesn't offer other company to a driver who has a place" {
  play(() => {
    scene = set_scene()
    [ann, _] = confirmed_convoy(scene, ["Ann", "Bo"]) else never
    _ = driver("Cy", scene.north, 1, 2)
    tab = ann.open_tab("/trip/edit")
    expect tab.texts(css(".preview p")) == ["With these days you'd leave on Wed 3 Mar with Bo."]
    tab.type("Latest day", "2027-03-02")
    expect tab.count(css(".preview")) == 0
  })
}

test "a driver whose last day has passed is told, and comes back with new days" {
  play(() => {
    ann = driver("Ann", set_scene().north, 1, 1)
    wait_for_clock(2, 0, minute: 30)
    tab = ann.open_tab("/trip")
    expect tab.is_visible("Your last day has passed")
    tab.click("Change my trip")
    tab.type("Latest day", "2027-03-04")
    tab.click("Save my trip")
    expect tab.is_visible("You're alone so far")
  })
}

test "a wait that's taken from an old screen doesn't undo a newer change" {
  play(() => {
    ann = driver("Ann", set_scene().north, 1, 2)
    as_it_was = Seen.of(plan_of(ann))
    ann.send(Server.trips.wait_until(as_it_was, march(9)))
    expect ann.send(Server.trips.wait_until(as_it_was, march(4))) fails e
      and e.code == "changed_elsewhere"
    expect ann.send(Server.trips.wait_until(Seen.of(plan_of(ann)), march(200))) fails e
      and e.message == "The board only looks 90 days ahead."
  })
}

// Up to nine waiting drivers and three convoys, some of them past their day. It's drawn from a
// seed, since generated lists are seldom crowded enough for a wait to strand anyone.
fn drawn_board(seed: u64) -> PlainBoard {
  var rng = random.new(seed)
  var plain = PlainBoard { today: 24 + rng.below(4) }  // so that windows run into April
  for i in 0..rng.below(10) {
    (route, first) = (if rng.below(5) == 0 { south } else { north }, 23 + rng.below(12))
    plain.waiting.push(PlainTrip { name: "driver {i}", route, first, last: first + rng.below(5) })
  }

  for i in 0..rng.below(4) {
    (route, day) = (if rng.below(3) == 0 { south } else { north }, 23 + rng.below(14))
    trips = ["a", "b"].map(it => PlainTrip { name: "{i}{it}", route, first: day, last: day + 1 })
    plain.convoys.push(PlainConvoy { route, day, trips })
  }

  plain
}

fn saved_as_rows(plain: PlainBoard) -> State {
  var db = empty_state()
  for trip in plain.waiting + plain.convoys.flat_map(it => it.trips) {
    db.names.put("id of {trip.name}", trip.name)
  }

  for it in plain.waiting {
    db.put_waiting("id of {it.name}", Waiting { plan: plan_for(it.route, it.first, it.last) })
  }

  for i, convoy in plain.convoys {
    members = convoy.trips.map(it => {
      Member { driver_id: "id of {it.name}", plan: plan_for(it.route, it.first, it.last) }
    })

    db.add_convoy("{i}", Convoy { route: convoy.route, arrangements: at_dawn(convoy.day), members })
  }

  db
}

// Gives the offers that it compared.
fn compare_with_plain(plain: PlainBoard) -> List<Offer> {
  (db, today) = (saved_as_rows(plain), march(plain.today))
  expect as_plain_parties(board.parties_on(db, today)) == plain.parties()
  plain.waiting.flat_map(trip => {
    plan = plan_for(trip.route, trip.first, trip.last)
    outlook = outlook_for(db, today, Trip { driver_id: "id of {trip.name}", plan })
    expect outlook.map(it => as_plain_outlook(it.party, it.offers)) == plain.outlook(trip.name)

    // A trip that's only being typed has the outlook that it would have once it's saved.
    var unsaved = copy db
    unsaved.remove_waiting("id of {trip.name}")
    expect outlook_for(unsaved, today, Trip { driver_id: "id of {trip.name}", plan }) == outlook
    outlook?.offers else []
  })
}

test "the board and each driver's offers are those of a plain version" (seed: u64) {
  _ = compare_with_plain(drawn_board(seed))
}

test "the drawn boards have every kind of offer" {
  offers =
    List.filled_by(500, seed => compare_with_plain(drawn_board(u64(seed)))).flat_map(it => it)
  expect offers.count(it => it.wait.is_for_convoy and it.wait.days == 0) >= 20
  expect offers.count(it => it.wait.is_for_convoy and it.wait.days > 0) >= 20
  expect offers.count(it => not it.stranded.is_empty()) >= 20
  expect offers.count(it => it.companions.size >= 2) >= 20
}
