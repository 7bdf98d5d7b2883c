// Marking a convoy or a lone driver as departed, which moves them from the board to the logbook and
// the watch.
part true_departure

import calls { Seen }
import time { Date }
import server/backend { Now, Staff, Tx, User }
import ../share/days { day_label, days_between }
import ../share/geography { Route, Track }
import ../share/parties { Party }
import ../share/plans { Plan, Trip }
import ../share/progress { Progress, max_days_due }
import ./convoys
import ./going_alone { LoneDriver }
import ./moves
import ./state { Crossing, Departure, State, Travellers }
import ./tracks

// It's recorded as leaving on its own day, even if it's marked later. One that leaves on another
// day has to be moved first, which checks everyone's window. `left_before_closure` is the
// mechanic's answer to a question of its own, and "They've left" doesn't give it.
export mutation mark(
  _: Staff,
  edit db: State,
  now: Now,
  seen: Seen<Party>,
  due: Date,
  left_before_closure: Bool = false,
) {
  // true_departure.stet spells these out.
  spec id = seen.value.id
  claim if succeeds { logs_convoy_as_agreed(old db, db, id, db.today(now)) }
  claim if succeeds { logs_just_those_shown_as_accepted(db, seen.value) }
  claim if succeeds {
    logs_details(db, id, (old db.convoys).row(id)?.route, due, left_before_closure)
  }

  claim if succeeds { watches_just_those_logged(old db, db, id, due) }
  claim if succeeds and (old db).is_valid() { leaves_only_the_rest_waiting(old db, db, id) }
  claim if succeeds { touches_nobody_else(old db, db, id) }

  convoy = convoys.unchanged_convoy(db, seen)
  (day, today) = (convoy.arrangements.day, db.today(now))
  if day > today {
    fail calls.invalid("It isn't due until {day_label(day)}. To leave sooner, move its day first.")
  }

  check_track(db, convoy.route, day == today, left_before_closure)
  leaving = convoy.with_only_accepted()
    else fail calls.invalid("At least two drivers have to accept before it can leave.")

  // This ties the saved convoy to the one that the mechanic was shown.
  prove every driver_id: Text {
    leaving.has(driver_id)
      == any driver in seen.value.drivers { driver.id == driver_id and driver.has_accepted }
  }

  log(edit db, seen.value.id, :convoy(leaving), now, due, left_before_closure)
  db.remove_convoy(seen.value.id)
  moves.send_back(edit db, convoy, convoy.members.filter(it => not it.has_accepted), :left_behind)

  // Without these, `leaves_only_the_rest_waiting` takes a long search.
  prove if (old db).is_valid() {
    every it in convoy.members { not it.has_accepted or db.waiting.row(it.driver_id) is none }
  }

  prove if (old db).is_valid() {
    every it in convoy.members {
      it.has_accepted or db.waiting.row(it.driver_id)?.plan == it.plan
    }
  }
}

// They're recorded as leaving on the day that they chose, even if they're marked later.
export mutation mark_alone(
  _: Staff,
  edit db: State,
  edit tx: Tx,
  seen: Seen<LoneDriver>,
  due: Date,
  left_before_closure: Bool = false,
) {
  spec route = (old db.waiting).row(seen.value.driver.id)?.plan.route
  claim identical(db.convoys, old db.convoys)

  // They're off the board and on the watch.
  claim if succeeds {
    db.waiting.row(seen.value.driver.id) is none
      and db.crossings.row(seen.value.driver.id) is some(crossing)
      and crossing.progress == Progress { due }
      and logs_details(db, crossing.departure_id, route, due, left_before_closure)
  }

  (driver_id, day, today) = (seen.value.driver.id, seen.value.day, db.today(tx.now))
  plan = going_alone.unchanged(db, seen).plan
  if day > today {
    fail calls.invalid("They aren't going until {day_label(day)}.")
  }

  check_track(db, plan.route, day == today, left_before_closure)
  log(edit db, tx.new_id(), :alone(Trip { driver_id, plan }, day), tx.now, due, left_before_closure)
  db.remove_waiting(driver_id)
}

// Whoever left on an earlier day may have gone before the track closed.
fn check_track(db: State, route: Route, left_today: Bool, left_before_closure: Bool) {
  track = tracks.find(db, route.track_id).track
  if track.is_closed and left_today and not left_before_closure {
    fail calls.invalid("{track.name} is closed.")
  }
}

// Adds a departure to the logbook, and its drivers to the watch.
fn log(
  edit db: State,
  id: Str,
  travellers: Travellers,
  now: Moment,
  due: Date,
  left_before_closure: Bool,
) {
  // Both mutations' claims rest on these, so the loop below only has to be proved once.
  claim if succeeds {
    (old db.departures).row(id) is none and db.departures.row(id)?.travellers == travellers
  }

  claim if succeeds {
    logs_details(db, id, travellers.route(), due, left_before_closure)
  }

  claim if succeeds { db.departures.differs_only_at(old db.departures, id) }
  claim if succeeds { watches_just_those_logged(old db, db, id, due) }

  check_due_day(travellers.day(), due)
  route = travellers.route()
  track = tracks.find(db, route.track_id).track
  departure = Departure {
    travellers,
    track_name: track.name,
    destination: track.destination(route.direction),
    marked_at: now,
    left_before_closure,
    due,
  }

  db.departures.insert(id, departure)
  for trip in departure.trips() {
    db.crossings.put(trip.driver_id, Crossing { departure_id: id, progress: Progress { due } })
  }
}

pub fn check_due_day(earliest: Date, due: Date) {
  if not (0 <= days_between(earliest, due) <= max_days_due) {
    fail calls.invalid(
      "Choose a day from {day_label(earliest)} to {max_days_due} days after it.",
      field: "due",
    )
  }
}

pub fn logged(db: State, id: Str) -> Departure {
  db.departures.get(id) else panic("nothing leaves the logbook")
}

// `progress` is none if they left before there was a watch.
pub data LastTrip {
  departure_id: Text,
  day: Date,
  destination: Text,
  went_alone: Bool,
  progress: Progress?,
}

export query my_last(user: User, db: State) -> LastTrip? {
  crossing = db.crossings.get(user.id)
  departure_id = crossing?.departure_id else try last_unwatched(db, user.id)
  last = logged(db, departure_id)
  LastTrip {
    departure_id,
    day: last.day(),
    destination: last.destination,
    went_alone: last.travellers is :alone(_, _),
    progress: crossing?.progress,
  }
}

fn last_unwatched(db: State, driver_id: Str) -> Text? {
  db.departures
    .all_with_key(it => it.driver, driver_id)
    .keys()
    .max_by(id => logged(db, id).marked_at)
}
