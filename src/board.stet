// The board. Suggestions aren't saved, but are worked out afresh from whoever is waiting, so the
// grouping never sees a driver who is in a confirmed convoy.
import time { Date }
import server/backend { Now, User }
import ../share/parties { Board, Driver, Party, Standing }
import ../share/plans { Trip }
import ./account
import ./company
import ./convoy { Convoy }
import ./grouping { Group }
import ./state { State }
import ./tracks

export query show(_: User, db: State, now: Now) -> Board {
  claim if succeeds {
    every party in result.parties { can_leave_as_shown(party) }
  }

  claim if succeeds { result.today == db.today(now) }
  claim if succeeds { shows_everyone(db, result.today, result.parties) }
  claim if succeeds {
    every party in result.parties { shows_shortest_wait(db, result.today, party) }
  }

  as_of(db, now)
}

// The brief's first rule, in the terms that the page is sent. A single driver is shown as alone,
// and never as a convoy.
pub spec fn can_leave_as_shown(party: Party) -> Bool {
  has_right_size = match party.standing {
    :alone(_) => party.drivers.size == 1
    :suggested => party.drivers.size >= 2
    :confirmed(arrangements) => party.drivers.size >= 2 and arrangements.day == party.day
  }

  has_right_size and every driver in party.drivers { driver.plan.suits(party.route, party.day) }
}

// Each confirmed convoy is shown as it's saved, and each driver whose last day hasn't passed is in
// a party.
spec fn shows_everyone(db: State, today: Date, parties: [Party]) -> Bool {
  shows_convoys = every id: Text {
    if db.convoys.row(id) is some(convoy) { parties.has(convoy_party(db, id, convoy)) }
  }

  shows_convoys and every id: Text {
    if db.waiting.row(id) is some(waiting) and waiting.plan.window.latest >= today {
      any party in parties { party.has(id) }
    }
  }
}

spec fn shows_shortest_wait(db: State, today: Date, party: Party) -> Bool {
  :alone(wait) = party.standing else return true
  every driver in party.drivers {
    company.is_shortest_wait(
      wait,
      driver.plan,
      waiting_trips(db, today),
      db.convoys.all().values(),
      today,
    )
  }
}

// The party's drivers are all waiting with just these plans, and none of them is in it twice.
pub spec fn is_made_of_waiting_drivers(db: State, party: Party) -> Bool {
  every at, driver in party.drivers {
    db.waiting.row(driver.id)?.plan == driver.plan
      and every earlier in 0..at { party.drivers[earlier].id != driver.id }
  }
}

spec fn are_waiting(db: State, trips: [Trip]) -> Bool {
  grouping.has_nobody_twice(trips)
    and every trip in trips { db.waiting.row(trip.driver_id)?.plan == trip.plan }
}

pub fn as_of(db: State, now: Moment) -> Board {
  today = db.today(now)
  Board { today, tracks: tracks.in_order(db), parties: parties_on(db, today) }
}

pub fn parties_on(db: State, today: Date) -> List<Party> {
  claim every party in result { can_leave_as_shown(party) }
  claim every party in result {
    party.standing is :confirmed(_) or is_made_of_waiting_drivers(db, party)
  }

  claim shows_everyone(db, today, result)
  claim every party in result { shows_shortest_wait(db, today, party) }

  confirmed = db.convoys.all().map(row => convoy_party(db, row.key(), row.value()))
  prove every id: Text {
    if db.convoys.row(id) is some(convoy) { confirmed.has(convoy_party(db, id, convoy)) }
  }

  parties = confirmed + parties_of(db, today, waiting_trips(db, today))
  prove shows_everyone(db, today, parties)
  parties.sorted_by(party => party.day)
}

pub fn convoy_party(db: State, id: Str, convoy: Convoy) -> Party {
  claim can_leave_as_shown(result)
  claim result.id == id and result.standing == :confirmed(convoy.arrangements)
  claim result.drivers.map(it => (it.id, it.plan, it.has_accepted))
    == convoy.members.map(it => (it.driver_id, it.plan, it.has_accepted))

  Party {
    id,
    route: convoy.route,
    day: convoy.arrangements.day,
    drivers: convoy.members.map(member => Driver {
      id: member.driver_id,
      name: account.name_of(db, member.driver_id),
      plan: member.plan,
      has_accepted: member.has_accepted,
    }),
    standing: :confirmed(convoy.arrangements),
  }
}

pub fn parties_of(db: State, today: Date, waiting: [Trip]) -> List<Party> {
  claim every party in result { can_leave_as_shown(party) }
  claim if are_waiting(db, waiting) {
    every party in result { is_made_of_waiting_drivers(db, party) }
  }

  claim every party in result {
    if party.standing is :alone(wait) {
      every driver in party.drivers {
        company.is_shortest_wait(wait, driver.plan, waiting, db.convoys.all().values(), today)
      }
    }
  }

  claim every trip in waiting {
    any party in result { party.has(trip.driver_id) }
  }

  convoys = db.convoys.all().values()
  grouping.gather(waiting).map(group => {
    [loner] = group.trips else return group_party(db, group, :suggested)
    group_party(db, group, :alone(company.shortest_wait(loner.plan, waiting, convoys, today)))
  })
}

pub fn waiting_trips(db: State, today: Date) -> List<Trip> {
  claim are_waiting(db, result)
  claim every trip in result { trip.plan.window.latest >= today }
  claim every id: Text {
    if db.waiting.row(id) is some(waiting) and waiting.plan.window.latest >= today {
      any trip in result { trip.driver_id == id }
    }
  }

  unplaced_trips(db).filter(trip => trip.plan.window.latest >= today)
}

pub fn lapsed_trips(db: State, today: Date) -> List<Trip> {
  unplaced_trips(db).filter(trip => trip.plan.window.latest < today)
}

fn unplaced_trips(db: State) -> List<Trip> {
  claim are_waiting(db, result)
  claim every id: Text {
    if db.waiting.row(id) is not none {
      any trip in result { trip.driver_id == id }
    }
  }

  db.waiting.all().map(row => Trip { driver_id: row.key(), plan: row.value().plan })
}

fn group_party(db: State, group: Group, standing: Standing) -> Party {
  claim every trip in group.trips { result.has(trip.driver_id) }

  Party {
    id: "{group.route.track_id}/{group.route.direction.name}/{group.day}",
    route: group.route,
    day: group.day,
    drivers: group.trips.map(trip => driver_of(db, trip)),
    standing,
  }
}

pub fn driver_of(db: State, trip: Trip) -> Driver {
  Driver { id: trip.driver_id, name: account.name_of(db, trip.driver_id), plan: trip.plan }
}
