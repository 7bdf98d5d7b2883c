// Moves a track's convoys to a later day, all in one change.
import calls
import time { Date }
import server/backend { Now, Staff }
import ../share/days { days_between }
import ../share/plans { max_days_ahead }
import ./account
import ./convoy { Member }
import ./state { State }
import ./tracks

pub data DueConvoy {
  key id: Text,
  day: Date,
  destination: Text,
  drivers: List<Text>,
  cannot_wait: List<Text>,  // The drivers whose last day is before the new one.
  may_have_left: Bool,
}

// The track's convoys that are due to leave before `day`, earliest first.
export query list(_: Staff, db: State, now: Now, track_id: Text, day: Date) -> List<DueConvoy> {
  today = db.today(now)
  check_day(today, day)
  track = tracks.find(db, track_id).track
  due = db.convoys.all().to_list().filter(((_, convoy)) => convoy.is_due_before(track_id, day))
  due
    .sorted_by(((_, it)) => (it.arrangements.day, it.arrangements.time))
    .map(((id, convoy)) => DueConvoy {
      id,
      day: convoy.arrangements.day,
      destination: track.destination(convoy.route.direction),
      drivers: names_of(db, convoy.members),
      cannot_wait: names_of(db, convoy.members.filter(it => not it.plan.suits(convoy.route, day))),
      may_have_left: convoy.members.any(it => convoy.holds(it.driver_id, today)),
    })
}

fn names_of(db: State, members: [Member]) -> List<Text> {
  members.map(member => account.name_of(db, member.driver_id))
}

// A convoy as the mechanic was shown it. This isn't a `Seen`, since a change to one convoy mustn't
// stop the rest from moving.
pub data Listed { id: Text, day: Date }

// Returns the ids of the convoys that it moved.
export mutation save(
  _: Staff,
  edit db: State,
  now: Now,
  track_id: Text,
  day: Date,
  listed: List<Listed>,
) -> List<Text> {
  check_day(db.today(now), day)
  var moved = List<Text>()
  for it in listed {
    convoy = db.convoys.get(it.id) else continue
    if convoy.arrangements.day != it.day or not convoy.is_due_before(track_id, day) { continue }
    db.put_convoy(it.id, convoy.moved_to(day) else continue)
    moved.push(it.id)
  }

  moved
}

fn check_day(today: Date, day: Date) {
  if not (1 <= days_between(today, day) <= max_days_ahead) {
    fail calls.invalid("Choose a day from tomorrow to {max_days_ahead} days ahead.", field: "day")
  }
}
