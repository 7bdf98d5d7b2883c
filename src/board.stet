// The board. Suggestions aren't saved, but are worked out afresh from whoever is waiting, so the
// grouping never sees a driver who is in a confirmed convoy.
part true_board

import time { Date }
import server/backend { Now, User }
import ../share/parties { Board, Driver, Party, Standing }
import ../share/plans { Trip }
import ./account
import ./company
import ./convoy { Convoy }
import ./grouping { Group }
import ./state { State, Waiting }
import ./tracks

export query show(_: User, db: State, now: Now) -> Board {
  claim if succeeds { result.today == db.today(now) }
  claim if succeeds { is_true_board(db, result.today, result.parties) }

  as_of(db, now)
}

pub fn as_of(db: State, now: Moment) -> Board {
  today = db.today(now)
  Board { today, tracks: tracks.in_order(db), parties: parties_on(db, today) }
}

pub fn parties_on(db: State, today: Date) -> List<Party> {
  claim is_true_board(db, today, result)

  confirmed = db.convoys.all().map(row => convoy_party(db, row.key(), row.value()))
  prove every id: Text {
    if db.convoys.row(id) is some(convoy) { confirmed.has(convoy_party(db, id, convoy)) }
  }

  parties = confirmed + parties_of(db, today, waiting_trips(db, today))
  prove shows_everyone(db, today, parties)
  parties.sorted_by(party => party.day)
}

pub fn convoy_party(db: State, id: Str, convoy: Convoy) -> Party {
  claim can_leave_as_shown(result)
  claim result.id == id and result.standing == :confirmed(convoy.arrangements)
  claim result.drivers.map(it => (it.id, it.plan, it.has_accepted))
    == convoy.members.map(it => (it.driver_id, it.plan, it.has_accepted))

  Party {
    id,
    route: convoy.route,
    day: convoy.arrangements.day,
    drivers: convoy.members.map(member => Driver {
      id: member.driver_id,
      name: account.name_of(db, member.driver_id),
      plan: member.plan,
      has_accepted: member.has_accepted,
    }),
    standing: :confirmed(convoy.arrangements),
  }
}

pub fn parties_of(db: State, today: Date, waiting: [Trip]) -> List<Party> {
  claim every party in result { can_leave_as_shown(party) }
  claim if are_waiting(db, waiting) {
    every party in result { is_made_of_waiting_drivers(db, party) }
  }

  claim every party in result {
    if party.standing is :alone(wait) {
      every driver in party.drivers {
        company.is_shortest_wait(wait, driver.plan, waiting, db.convoys.all().values(), today)
      }
    }
  }

  claim every party in result { is_a_group_of(waiting, party) }
  claim every party in result {
    every driver in party.drivers {
      any trip in waiting { trip.driver_id == driver.id }
    }
  }

  claim every trip in waiting {
    any party in result { party.has(trip.driver_id) }
  }

  convoys = db.convoys.all().values()
  grouping.gather(waiting).map(group => {
    [loner] = group.trips else return group_party(db, group, :suggested)
    group_party(db, group, :alone(company.shortest_wait(loner.plan, waiting, convoys, today)))
  })
}

pub fn waiting_trips(db: State, today: Date) -> List<Trip> {
  claim are_waiting(db, result)
  claim every trip in result { trip.plan.window.latest >= today }
  claim every trip in result {
    db.waiting.row(trip.driver_id) is some(waiting) and is_to_be_grouped(waiting, today)
  }

  claim every id: Text {
    if db.waiting.row(id) is some(waiting) and is_to_be_grouped(waiting, today) {
      any trip in result { trip.driver_id == id }
    }
  }

  free_trips(db, today).filter(trip => trip.plan.window.latest >= today)
}

pub fn lapsed_trips(db: State, today: Date) -> List<Trip> {
  free_trips(db, today).filter(trip => trip.plan.window.latest < today)
}

// The trips of those who have no place, and aren't held.
fn free_trips(db: State, today: Date) -> List<Trip> {
  claim every trip in result {
    db.waiting.row(trip.driver_id) is some(waiting) and not waiting.is_held(today)
  }

  claim are_waiting(db, result)
  claim every id: Text {
    if db.waiting.row(id) is some(waiting) and not waiting.is_held(today) {
      any trip in result { trip.driver_id == id }
    }
  }

  free = db.waiting.all().to_list().filter(((_, waiting)) => not waiting.is_held(today))
  free.map(((driver_id, waiting)) => Trip { driver_id, plan: waiting.plan })
}

fn group_party(db: State, group: Group, standing: Standing) -> Party {
  claim every trip in group.trips { result.has(trip.driver_id) }

  Party {
    id: "{group.route.track_id}/{group.route.direction.name}/{group.day}",
    route: group.route,
    day: group.day,
    drivers: group.trips.map(trip => driver_of(db, trip)),
    standing,
  }
}

pub fn driver_of(db: State, trip: Trip) -> Driver {
  Driver { id: trip.driver_id, name: account.name_of(db, trip.driver_id), plan: trip.plan }
}
