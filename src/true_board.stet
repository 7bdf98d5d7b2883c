// What the board's claims say of the parties that it shows.
part of board

pub spec fn is_true_board(db: State, today: Date, parties: [Party]) -> Bool {
  shows_everyone(db, today, parties) and every party in parties {
    can_leave_as_shown(party)
      and (party.standing is :confirmed(_)
        or (is_made_of_waiting_drivers(db, party)
          and has_nobody_lapsed_or_held(db, today, party)
          and is_a_group_of(waiting_trips(db, today), party)
          and shows_shortest_wait(db, today, party)))
  }
}

// The brief's first rule, in the terms that the page is sent. A single driver is shown as alone,
// and never as a convoy.
pub spec fn can_leave_as_shown(party: Party) -> Bool {
  has_right_size = match party.standing {
    :alone(_) => party.drivers.size == 1
    :suggested => party.drivers.size >= 2
    :confirmed(arrangements) => party.drivers.size >= 2 and arrangements.day == party.day
  }

  has_right_size and every driver in party.drivers { driver.plan.suits(party.route, party.day) }
}

// Each confirmed convoy is shown as it's saved, and each driver who is to be grouped is in a party.
spec fn shows_everyone(db: State, today: Date, parties: [Party]) -> Bool {
  shows_convoys = every id: Text {
    if db.convoys.row(id) is some(convoy) { parties.has(convoy_party(db, id, convoy)) }
  }

  shows_convoys and every id: Text {
    if db.waiting.row(id) is some(waiting) and is_to_be_grouped(waiting, today) {
      any party in parties { party.has(id) }
    }
  }
}

// Neither their last day nor a day that they chose to go alone has passed.
spec fn is_to_be_grouped(waiting: Waiting, today: Date) -> Bool {
  waiting.plan.window.latest >= today and (waiting.alone_on else today) >= today
}

// Nobody is told to count on a driver whose last day has passed, or who is held.
spec fn has_nobody_lapsed_or_held(db: State, today: Date, party: Party) -> Bool {
  every driver in party.drivers {
    db.waiting.row(driver.id) is some(waiting) and is_to_be_grouped(waiting, today)
  }
}

spec fn is_a_group_of(waiting: [Trip], party: Party) -> Bool {
  any group in grouping.gather(waiting) {
    (party.route, party.day) == (group.route, group.day)
      and party.drivers.map(it => (it.id, it.plan))
        == group.trips.map(it => (it.driver_id, it.plan))
  }
}

spec fn shows_shortest_wait(db: State, today: Date, party: Party) -> Bool {
  :alone(wait) = party.standing else return true
  every driver in party.drivers {
    company.is_shortest_wait(
      wait,
      driver.plan,
      waiting_trips(db, today),
      db.convoys.all().values(),
      today,
    )
  }
}

// The party's drivers are all waiting with just these plans, and none of them is in it twice.
spec fn is_made_of_waiting_drivers(db: State, party: Party) -> Bool {
  every at, driver in party.drivers {
    db.waiting.row(driver.id)?.plan == driver.plan
      and every earlier in 0..at { party.drivers[earlier].id != driver.id }
  }
}

spec fn are_waiting(db: State, trips: [Trip]) -> Bool {
  grouping.has_nobody_twice(trips)
    and every trip in trips { db.waiting.row(trip.driver_id)?.plan == trip.plan }
}
