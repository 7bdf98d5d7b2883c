// The drivers who are out on the track, as the mechanics see them.
import fields
import time { Date }
import unicode
import server/backend { Now, Staff }
import ../share/parties { Driver }
import ../share/progress { Progress }
import ./account
import ./board
import ./departures
import ./reports { Revision, revision_of }
import ./state { Crossing, State }

pub data OutDriver {
  driver: Driver,
  revision: Revision,
  route: Text,
  left: Date,
  progress: Progress,
  companions: List<Text>,
}

pub OutDriver is fields.Fields

export query list(_: Staff, db: State) -> List<OutDriver> {
  // It has everyone who is out, with their due day, and nobody else.
  claim succeeds and every id: Text {
    if db.crossings.row(id) is some(crossing) and crossing.progress.ending is none {
      any shown in result { shown.driver.id == id }
    }
  }

  claim succeeds and every shown in result {
    shown.progress.ending is none and db.crossings.row(shown.driver.id)?.progress == shown.progress
  }

  rows = db.crossings.all_by(it => it.due).to_list()
  out = rows.map(((driver_id, crossing)) => out_driver(db, driver_id, crossing))
  prove every id: Text {
    if db.is_out(id) {
      any shown in out { shown.driver.id == id }
    }
  }

  out.sorted_by(it => (it.progress.due, unicode.name_key(it.driver.name)))
}

export query overdue_count(_: Staff, db: State, now: Now) -> Int {
  db.crossings.all_by(it => it.due).before(db.today(now)).count()
}

fn out_driver(db: State, driver_id: Str, crossing: Crossing) -> OutDriver {
  claim result.driver.id == driver_id and result.progress == crossing.progress

  departure = departures.logged(db, crossing.departure_id)
  others = departure.trips().filter(it => it.driver_id != driver_id)
  OutDriver {
    driver: board.driver_of(db, departure.trip_of(driver_id)),
    revision: revision_of(db, crossing.departure_id, driver_id),
    route: departure.route_label(),
    left: departure.day(),
    progress: crossing.progress,
    companions: others.map(it => account.name_of(db, it.driver_id)),
  }
}
