// Marking a convoy or a lone driver as departed, which moves them from the board to the logbook and
// the watch.
import calls { Seen }
import time { Date }
import server/backend { Now, Staff, Tx, User }
import ../share/days { day_label, days_between }
import ../share/geography { Route, Track }
import ../share/parties { Party }
import ../share/plans { Plan, Trip }
import ../share/progress { Progress, max_days_due }
import ./convoys
import ./going_alone { LoneDriver }
import ./moves
import ./state { Crossing, Departure, State }
import ./tracks

// It's recorded as leaving on its own day, even if it's marked later. One that leaves on another
// day has to be moved first, which checks everyone's window. `left_before_closure` is the
// mechanic's answer to a question of its own, and "They've left" doesn't give it.
export mutation mark(
  _: Staff,
  edit db: State,
  now: Now,
  seen: Seen<Party>,
  due: Date,
  left_before_closure: Bool = false,
) {
  spec id = seen.value.id
  claim if succeeds { db.convoys.differs_only_at(old db.convoys, id) }

  // `State.rules` takes this for the mechanic's word.
  claim if succeeds {
    db.departures.row(id)?.left_before_closure == left_before_closure
  }

  claim if succeeds { db.departures.row(id)?.due == due }

  // Those who are logged are just those whom the mechanic was shown as having accepted.
  claim if succeeds {
    db.departures.row(id) is some(departure) and every driver_id: Text {
      departure.has(driver_id)
        == any driver in seen.value.drivers { driver.id == driver_id and driver.has_accepted }
    }
  }

  // These are in the terms of `State.rules`, whose proofs need them.
  claim if succeeds { db.departures.differs_only_at(old db.departures, id) }
  claim if succeeds {
    (old db.departures).row(id) is none
      and db.convoys.row(id) is none
      and (old db.convoys).row(id) is some(convoy)
      and db.departures.row(id)?.travellers is some(:convoy(left))
      and left.route == convoy.route
      and left.arrangements == convoy.arrangements
      and left.arrangements.day <= db.today(now)
      and left.members == convoy.members.filter(member => member.has_accepted)
  }

  claim if succeeds {
    every driver_id: Text {
      identical(db.crossings.row(driver_id), (old db.crossings).row(driver_id))
        or (db.crossings.row(driver_id)?.departure_id == id
          and db.departures.row(id)?.has(driver_id) == true
          and (old db.convoys).row(id)?.has(driver_id) == true)
    }
  }

  claim if succeeds and (old db).is_valid() { db.is_valid() }
  claim if succeeds and (old db).is_valid() {
    every driver_id: Text {
      every plan: Plan {
        if db.has_trip(driver_id, plan) { (old db).has_trip(driver_id, plan) }
      }
    }
  }

  claim if succeeds and (old db).is_valid() {
    every driver_id: Text {
      identical(db.crossings.row(driver_id), (old db.crossings).row(driver_id))
        or ((old db.convoys).row(id)?.has(driver_id) == true and db.waiting.row(driver_id) is none)
    }
  }

  // Whoever was already waiting is left as they were.
  claim if succeeds and (old db).is_valid() {
    every driver_id: Text {
      (old db.waiting).row(driver_id) is none
        or identical(db.waiting.row(driver_id), (old db.waiting).row(driver_id))
    }
  }

  // A search would start from these names.
  claim if succeeds {
    (old db.convoys).row(id) is some(convoy)
      and db.tracks.row(convoy.route.track_id)?.track is some(track)
      and db.departures.row(id) is some(departure)
      and departure.track_name == track.name
      and departure.destination == match convoy.route.direction {
        :to_first_end => track.first_end
        :to_second_end => track.second_end
      }
  }

  // Whoever had accepted is in the logbook and off the board, and everyone else is waiting again.
  claim if succeeds and (old db).is_valid() {
    (old db.convoys).row(id) is some(convoy)
      and db.departures.row(id) is some(departure)
      and every member in convoy.members {
        if member.has_accepted {
          departure.travellers is :convoy(left)
            and left.members.has(member)
            and not db.is_on_board(member.driver_id)
        } else {
          db.waiting.row(member.driver_id)?.plan == member.plan
        }
      }
  }

  convoy = convoys.unchanged_convoy(db, seen)
  (day, today) = (convoy.arrangements.day, db.today(now))
  if day > today {
    fail calls.invalid("It isn't due until {day_label(day)}. To leave sooner, move its day first.")
  }

  track = track_taken(db, convoy.route, day == today, left_before_closure)
  leaving = convoy.with_only_accepted()
    else fail calls.invalid("At least two drivers have to accept before it can leave.")
  prove every driver_id: Text {
    leaving.has(driver_id)
      == any driver in seen.value.drivers { driver.id == driver_id and driver.has_accepted }
  }

  check_due_day(day, due)
  db.remove_convoy(seen.value.id)
  log(edit db, seen.value.id, Departure {
    travellers: :convoy(leaving),
    track_name: track.name,
    destination: track.destination(convoy.route.direction),
    marked_at: now,
    left_before_closure,
    due,
  })

  moves.send_back(edit db, convoy, convoy.members.filter(it => not it.has_accepted), :left_behind)
}

// They're recorded as leaving on the day that they chose, even if they're marked later.
export mutation mark_alone(
  _: Staff,
  edit db: State,
  edit tx: Tx,
  seen: Seen<LoneDriver>,
  due: Date,
  left_before_closure: Bool = false,
) {
  claim identical(db.convoys, old db.convoys)

  // They're off the board and on the watch. A search would start from what's logged.
  claim if succeeds {
    db.waiting.row(seen.value.driver.id) is none
      and db.crossings.row(seen.value.driver.id) is some(crossing)
      and crossing.progress == Progress { due }
      and db.departures.row(crossing.departure_id) is some(departure)
      and departure.left_before_closure == left_before_closure
      and (old db.waiting).row(seen.value.driver.id)?.plan.route is some(route)
      and db.tracks.row(route.track_id)?.track is some(track)
      and departure.track_name == track.name
      and departure.destination == match route.direction {
        :to_first_end => track.first_end
        :to_second_end => track.second_end
      }
  }

  (driver_id, day, today) = (seen.value.driver.id, seen.value.day, db.today(tx.now))
  plan = going_alone.unchanged(db, seen).plan
  if day > today {
    fail calls.invalid("They aren't going until {day_label(day)}.")
  }

  track = track_taken(db, plan.route, day == today, left_before_closure)
  check_due_day(day, due)
  db.remove_waiting(driver_id)
  log(edit db, tx.new_id(), Departure {
    travellers: :alone(Trip { driver_id, plan }, day),
    track_name: track.name,
    destination: track.destination(plan.route.direction),
    marked_at: tx.now,
    left_before_closure,
    due,
  })
}

// Whoever left on an earlier day may have gone before the track closed.
fn track_taken(db: State, route: Route, left_today: Bool, left_before_closure: Bool) -> Track {
  track = tracks.find(db, route.track_id).track
  if track.is_closed and left_today and not left_before_closure {
    fail calls.invalid("{track.name} is closed.")
  }

  track
}

// Adds a departure to the logbook, and its drivers to the watch.
fn log(edit db: State, id: Str, departure: Departure) {
  claim (old db.departures).row(id) is none and db.departures.row(id) == departure
  claim db.departures.differs_only_at(old db.departures, id)
  claim departure.due is some(due) and every driver_id: Text {
    if departure.has(driver_id) {
      db.crossings.row(driver_id) == Crossing { departure_id: id, progress: Progress { due } }
    } else {
      identical(db.crossings.row(driver_id), (old db.crossings).row(driver_id))
    }
  }

  progress = Progress { due: departure.due else panic("a new departure has a due day") }
  db.departures.insert(id, departure)
  for trip in departure.trips() {
    db.crossings.put(trip.driver_id, Crossing { departure_id: id, progress })
  }
}

pub fn check_due_day(earliest: Date, due: Date) {
  if not (0 <= days_between(earliest, due) <= max_days_due) {
    fail calls.invalid(
      "Choose a day from {day_label(earliest)} to {max_days_due} days after it.",
      field: "due",
    )
  }
}

pub fn logged(db: State, id: Str) -> Departure {
  db.departures.get(id) else panic("nothing leaves the logbook")
}

// `progress` is none if they left before there was a watch.
pub data LastTrip {
  departure_id: Text,
  day: Date,
  destination: Text,
  went_alone: Bool,
  progress: Progress?,
}

export query my_last(user: User, db: State) -> LastTrip? {
  crossing = db.crossings.get(user.id)
  departure_id = crossing?.departure_id else try last_unwatched(db, user.id)
  last = logged(db, departure_id)
  LastTrip {
    departure_id,
    day: last.day(),
    destination: last.destination,
    went_alone: last.travellers is :alone(_, _),
    progress: crossing?.progress,
  }
}

fn last_unwatched(db: State, driver_id: Str) -> Text? {
  db.departures
    .all_with_key(it => it.driver, driver_id)
    .keys()
    .max_by(id => logged(db, id).marked_at)
}
