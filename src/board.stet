// The board. Suggestions aren't saved, but are worked out afresh from whoever is waiting.
import time { Date }
import server/backend { Now, User }
import ../share/parties { Board, Driver, Party }
import ../share/plans { Trip }
import ./account
import ./grouping { Group }
import ./state { State }
import ./tracks

export query show(_: User, db: State, now: Now) -> Board {
  today = db.today(now)
  Board { today, tracks: tracks.in_order(db), parties: parties_on(db, today) }
}

pub fn parties_on(db: State, today: Date) -> List<Party> {
  grouping.gather(waiting_trips(db, today)).map(group => group_party(db, group))
}

// Leaves out those whose last day has passed.
fn waiting_trips(db: State, today: Date) -> List<Trip> {
  all_trips = db.waiting.all().map(row => Trip { driver_id: row.key(), plan: row.value().plan })
  all_trips.filter(trip => trip.plan.window.latest >= today)
}

fn group_party(db: State, group: Group) -> Party {
  Party {
    id: "{group.route.track_id}/{group.route.direction.name}/{group.day}",
    route: group.route,
    day: group.day,
    drivers: group.trips.map(trip => driver_of(db, trip)),
    standing: if group.trips.size == 1 { :alone } else { :suggested },
  }
}

fn driver_of(db: State, trip: Trip) -> Driver {
  Driver { id: trip.driver_id, name: account.name_of(db, trip.driver_id), plan: trip.plan }
}
