import ../share/days { march }
import ../share/plans { north, south, trip_for, west }

// Gives each group as its day of March and its drivers, as in "3: ann bo".
fn summary(waiting: [Trip]) -> List<Text> {
  gather(waiting).map(group => "{group.day.day}: {group.trips.map(it => it.driver_id).join(" ")}")
}

expect summary([]).is_empty()

test "the most pressing last day goes first, whatever order the drivers came in" {
  waiting = [
    trip_for("di", 5, 9), trip_for("cy", 4, 6), trip_for("bo", 2, 8), trip_for("ann", 1, 3),
  ]
  expect summary(waiting) == ["3: bo ann", "6: di cy"]
}

test "one shared day is enough, and the day after isn't" {
  expect summary([trip_for("ann", 1, 3), trip_for("bo", 3, 5)]) == ["3: ann bo"]
  expect summary([trip_for("ann", 1, 3), trip_for("bo", 4, 5)]) == ["3: ann", "5: bo"]
}

test "drivers on another track, or coming the other way, are no company" {
  expect summary([trip_for("ann", 1, 3), trip_for("bo", 1, 3, route: each(south, west))])
    == ["3: ann", "3: bo"]
}

test "a window can run into the next month" {
  expect summary([trip_for("ann", 30, 33), trip_for("bo", 29, 31)]) == ["31: ann bo"]
}

// Small numbers make for many ties and near misses.
pub data Drawn { start: Int where 1 <= it <= 12, length: Int where 0 <= it <= 4, is_south: Bool }

pub fn drawn_trips(drawn: [Drawn]) -> List<Trip> {
  List.filled_by(min(drawn.size, 12), i => {
    route = if drawn[i].is_south { south } else { north }
    trip_for("{i}", drawn[i].start, drawn[i].start + drawn[i].length, route: route)
  })
}

// Lives through the month a day at a time. Whenever someone can wait no longer, everyone who is
// ready and going their way leaves with them.
fn leaving_days(waiting: [Trip]) -> Map<Text, Date> {
  var left_on = Map<Text, Date>()
  for day in march(1).through(march(31)) {
    ready = waiting.filter(it => not left_on.has(it.driver_id) and it.plan.window.earliest <= day)
    for trip in ready {
      if ready.any(it => it.plan.window.latest == day and it.plan.route == trip.plan.route) {
        left_on[trip.driver_id] = day
      }
    }
  }

  left_on
}

test "the groups are those that would form a day at a time" (drawn: List<Drawn>) {
  waiting = drawn_trips(drawn)
  var gathered = Map<Text, Date>()
  for group in gather(waiting) {
    for trip in group.trips { gathered[trip.driver_id] = group.day }
  }

  expect gathered == leaving_days(waiting)
}
