// Moves a track's convoys to a later day, all in one change.
import calls
import time { Date }
import server/backend { Now, Staff }
import ../share/days { days_between }
import ../share/plans { max_days_ahead }
import ./account
import ./convoy { Convoy, Member }
import ./state { State }
import ./tracks

pub data DueConvoy {
  key id: Text,
  day: Date,
  destination: Text,
  drivers: List<Text>,
  cannot_wait: List<Text>,  // The drivers whose last day is before the new one.
  may_have_left: Bool,
}

// The track's convoys that are due to leave before `day`, earliest first.
export query list(_: Staff, db: State, now: Now, track_id: Text, day: Date) -> List<DueConvoy> {
  claim if succeeds {
    every id: Text {
      if db.convoys.row(id) is some(convoy) and convoy.is_due_before(track_id, day) {
        any it in result { it.id == id }
      }
    }
  }

  claim if succeeds {
    every it in result {
      db.convoys.row(it.id) is some(convoy)
        and convoy.is_due_before(track_id, day)
        and it.day == convoy.arrangements.day
        and it.may_have_left == convoy.may_have_left(db.local_time(now))
    }
  }

  clock = db.local_time(now)
  check_day(clock.date, day)
  track = tracks.find(db, track_id).track
  due_before(db, track_id, day).map(((id, convoy)) => DueConvoy {
    id,
    day: convoy.arrangements.day,
    destination: track.destination(convoy.route.direction),
    drivers: names_of(db, convoy.members),
    cannot_wait: names_of(db, convoy.members.filter(it => not it.plan.suits(convoy.route, day))),
    may_have_left: convoy.may_have_left(clock),
  })
}

fn due_before(db: State, track_id: Str, day: Date) -> List<(Text, Convoy)> {
  claim every id: Text {
    if db.convoys.row(id) is some(convoy) and convoy.is_due_before(track_id, day) {
      any row in result { row.0 == id }
    }
  }

  due = db.convoys.all().to_list().filter(((_, convoy)) => convoy.is_due_before(track_id, day))
  due.sorted_by(((_, it)) => (it.arrangements.day, it.arrangements.time))
}

fn names_of(db: State, members: [Member]) -> List<Text> {
  members.map(member => account.name_of(db, member.driver_id))
}

// A convoy as the mechanic was shown it. This isn't a `Seen`, since a change to one convoy mustn't
// stop the rest from moving.
pub data Listed { id: Text, day: Date }

// Returns the ids of the convoys that it moved.
export mutation save(
  _: Staff,
  edit db: State,
  now: Now,
  track_id: Text,
  day: Date,
  listed: List<Listed>,
) -> List<Text> {
  spec today = (old db).today(now)
  spec clock = (old db).local_time(now)
  claim succeeds == (1 <= day.day_number() - today.day_number() <= 90)
  claim identical(db.waiting, old db.waiting) and identical(db.tracks, old db.tracks)
  claim if succeeds and (old db).is_valid() { db.has_same_trips(old db) }

  // No convoy is brought forward, and none on another track is touched.
  claim every id: Text {
    if (old db.convoys).row(id) is some(was) {
      db.convoys.row(id) is some(convoy)
        and convoy.arrangements.day >= was.arrangements.day
        and (was.route.track_id == track_id or convoy == was)
    }
  }

  // Whoever may be out on the track can still be logged afterwards, and nobody's hold ends.
  claim every id: Text {
    if (old db.convoys).row(id) is some(was) and was.may_have_left(clock) {
      db.convoys.row(id) == was
    }
  }

  claim every id: Text {
    every driver_id: Text {
      if (old db.convoys).row(id)?.holds(driver_id, today) == true {
        db.convoys.row(id)?.holds(driver_id, today) == true
      }
    }
  }

  // It moves each listed convoy that it can, and leaves every other as it is.
  claim if succeeds {
    every id: Text {
      if (old db.convoys).row(id) is some(was)
          and is_to_move(id, was, track_id, day, listed)
          and not was.may_have_left(clock) {
        result.has(id) and db.convoys.row(id) == was.moved_to(day)
      } else {
        not result.has(id) and identical(db.convoys.row(id), (old db.convoys).row(id))
      }
    }
  }

  check_day(db.today(now), day)
  saved_at = db.local_time(now)
  var moved = List<Text>()
  for it in listed {
    convoy = db.convoys.get(it.id) else continue
    if convoy.arrangements.day != it.day or not convoy.is_due_before(track_id, day) { continue }
    if convoy.may_have_left(saved_at) { continue }
    db.put_convoy(it.id, convoy.moved_to(day) else continue)
    moved.push(it.id)
  }

  moved
}

spec fn is_to_move(id: Text, convoy: Convoy, track_id: Text, day: Date, listed: [Listed]) -> Bool {
  listed.has(Listed { id, day: convoy.arrangements.day })
    and convoy.route.track_id == track_id
    and convoy.arrangements.day < day
    and every member in convoy.members { day <= member.plan.window.latest }
}

fn check_day(today: Date, day: Date) {
  if not (1 <= days_between(today, day) <= max_days_ahead) {
    fail calls.invalid("Choose a day from tomorrow to {max_days_ahead} days ahead.", field: "day")
  }
}
