// The board. Suggestions aren't saved, but are worked out afresh from whoever is waiting, so the
// grouping never sees a driver who is in a confirmed convoy.
import time { Date }
import server/backend { Now, User }
import ../share/parties { Board, Driver, Party, Standing }
import ../share/plans { Trip }
import ./account
import ./company
import ./convoy { Convoy }
import ./grouping { Group }
import ./state { State }
import ./tracks

export query show(_: User, db: State, now: Now) -> Board {
  claim if succeeds {
    every party in result.parties { can_leave_as_shown(party) }
  }

  as_of(db, now)
}

// The brief's first rule, in the terms that the page is sent. A single driver is shown as alone,
// and never as a convoy.
pub spec fn can_leave_as_shown(party: Party) -> Bool {
  has_right_size = match party.standing {
    :alone(_) => party.drivers.size == 1
    :suggested => party.drivers.size >= 2
    :confirmed(arrangements) => party.drivers.size >= 2 and arrangements.day == party.day
  }

  has_right_size and every driver in party.drivers { driver.plan.suits(party.route, party.day) }
}

// The party's drivers are all waiting with just these plans, and none of them is in it twice.
pub spec fn is_made_of_waiting_drivers(db: State, party: Party) -> Bool {
  every at, driver in party.drivers {
    db.waiting.row(driver.id)?.plan == driver.plan
      and every earlier in 0..at { party.drivers[earlier].id != driver.id }
  }
}

spec fn are_waiting(db: State, trips: [Trip]) -> Bool {
  grouping.has_nobody_twice(trips)
    and every trip in trips { db.waiting.row(trip.driver_id)?.plan == trip.plan }
}

pub fn as_of(db: State, now: Moment) -> Board {
  today = db.today(now)
  Board { today, tracks: tracks.in_order(db), parties: parties_on(db, today) }
}

pub fn parties_on(db: State, today: Date) -> List<Party> {
  claim every party in result { can_leave_as_shown(party) }
  claim every party in result {
    party.standing is :confirmed(_) or is_made_of_waiting_drivers(db, party)
  }

  confirmed = db.convoys.all().map(row => convoy_party(db, row.key(), row.value()))
  (confirmed + parties_of(db, today, waiting_trips(db, today))).sorted_by(party => party.day)
}

pub fn convoy_party(db: State, id: Str, convoy: Convoy) -> Party {
  claim can_leave_as_shown(result)

  Party {
    id,
    route: convoy.route,
    day: convoy.arrangements.day,
    drivers: convoy.members.map(member => Driver {
      id: member.driver_id,
      name: account.name_of(db, member.driver_id),
      plan: member.plan,
      has_accepted: member.has_accepted,
    }),
    standing: :confirmed(convoy.arrangements),
  }
}

pub fn parties_of(db: State, today: Date, waiting: [Trip]) -> List<Party> {
  claim every party in result { can_leave_as_shown(party) }
  claim if are_waiting(db, waiting) {
    every party in result { is_made_of_waiting_drivers(db, party) }
  }

  convoys = db.convoys.all().values()
  grouping.gather(waiting).map(group => {
    [loner] = group.trips else return group_party(db, group, :suggested)
    group_party(db, group, :alone(company.shortest_wait(loner.plan, waiting, convoys, today)))
  })
}

pub fn waiting_trips(db: State, today: Date) -> List<Trip> {
  claim are_waiting(db, result)

  unplaced_trips(db).filter(trip => trip.plan.window.latest >= today)
}

pub fn lapsed_trips(db: State, today: Date) -> List<Trip> {
  unplaced_trips(db).filter(trip => trip.plan.window.latest < today)
}

fn unplaced_trips(db: State) -> List<Trip> {
  claim are_waiting(db, result)

  db.waiting.all().map(row => Trip { driver_id: row.key(), plan: row.value().plan })
}

fn group_party(db: State, group: Group, standing: Standing) -> Party {
  Party {
    id: "{group.route.track_id}/{group.route.direction.name}/{group.day}",
    route: group.route,
    day: group.day,
    drivers: group.trips.map(trip => driver_of(db, trip)),
    standing,
  }
}

pub fn driver_of(db: State, trip: Trip) -> Driver {
  Driver { id: trip.driver_id, name: account.name_of(db, trip.driver_id), plan: trip.plan }
}
