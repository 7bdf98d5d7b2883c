// All that My trip says about a driver, apart from the tracks and their company.
import time { Date }
import server/backend { Now, User }
import ../share/parties { Hold, Setback }
import ../share/plans { Plan }
import ./account
import ./departures { LastTrip }
import ./going_alone
import ./places
import ./roadhouse
import ./state { State }
import ./trips

pub data MyTrip {
  my_id: Text,
  my_name: Text,
  today: Date,
  plan: Plan?,
  alone_on: Date?,
  hold: Hold?,
  setback: Setback?,
  last: LastTrip?,
}

export query show(user: User, db: State, now: Now) -> MyTrip {
  MyTrip {
    my_id: user.id,
    my_name: account.my_name(user, db),
    today: roadhouse.today(user, db, now),
    plan: trips.my_plan(user, db),
    alone_on: going_alone.my_day(user, db),
    hold: places.my_hold(user, db, now),
    setback: places.my_setback(user, db),
    last: departures.my_last(user, db),
  }
}
