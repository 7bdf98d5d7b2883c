// The roadhouse's name, and what day it is there.
import calls { Edit }
import time { Date }
import server/backend { Now, Staff, Tx, User }
import ../share/days { TimeZone }
import ../share/geography { PlaceName }
import ./roles
import ./state { State }

pub data Roadhouse { name: PlaceName, time_zone: TimeZone }

// The welcome screen shows this.
export query name(_: User?, db: State) -> Text by anyone { db.roadhouse_name }

export query today(_: User, db: State, now: Now) -> Date { db.today(now) }

export query settings(_: Staff, db: State) -> Roadhouse { saved(db) }

export mutation update(
  _: Staff,
  edit db: State,
  edit tx: Tx,
  change: Edit<Roadhouse>,
) -> Roadhouse {
  roles.check_at_least(tx.role, :admin)
  Roadhouse { name: new_name, time_zone } = change.over(saved(db))
  db.roadhouse_name = new_name
  db.time_zone = time_zone
  saved(db)
}

fn saved(db: State) -> Roadhouse {
  Roadhouse { name: db.roadhouse_name, time_zone: db.time_zone }
}
