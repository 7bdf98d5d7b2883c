// Moves a track's convoys to a later day, all in one change.
import calls
import time { Date }
import server/backend { Now, Staff }
import ../share/days { days_between }
import ../share/plans { max_days_ahead }
import ./state { State }

// A convoy as the mechanic was shown it. This isn't a `Seen`, since a change to one convoy mustn't
// stop the rest from moving.
pub data Listed { id: Text, day: Date }

// Returns the ids of the convoys that it moved.
export mutation save(
  _: Staff,
  edit db: State,
  now: Now,
  track_id: Text,
  day: Date,
  listed: List<Listed>,
) -> List<Text> {
  check_day(db.today(now), day)
  var moved = List<Text>()
  for it in listed {
    convoy = db.convoys.get(it.id) else continue
    if convoy.arrangements.day != it.day or not convoy.is_due_before(track_id, day) { continue }
    db.put_convoy(it.id, convoy.moved_to(day) else continue)
    moved.push(it.id)
  }

  moved
}

fn check_day(today: Date, day: Date) {
  if not (1 <= days_between(today, day) <= max_days_ahead) {
    fail calls.invalid("Choose a day from tomorrow to {max_days_ahead} days ahead.", field: "day")
  }
}
