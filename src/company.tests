import ../share/days { march }
import ../share/parties { at_dawn }
import ../share/plans { Window, south, trip_for }
import ./convoy { convoy_of }
import ./grouping { Drawn, drawn_trips, loners }

const ann = trip_for("ann", 1, 2)

expect waits_worth_offering(ann, [ann]).is_empty()
expect waits_worth_offering(ann, [ann, trip_for("bo", 4, 8, route: south)]).is_empty()

test "the wait is until the next driver is ready, and not until their last day" {
  expect waits_worth_offering(ann, [trip_for("cy", 9, 9), ann, trip_for("bo", 4, 8)])
    == [Outcome { until: march(4), companions: ["bo"], stranded: [] }]
}

test "waiting doesn't bring back someone who leaves with an earlier group" {
  cy = trip_for("cy", 4, 6)
  expect waits_worth_offering(cy, [ann, trip_for("bo", 2, 9), cy]).is_empty()
}

test "a wait that would strand someone is followed by one that wouldn't" {
  expect waits_worth_offering(ann, [ann, trip_for("bo", 4, 8), trip_for("cy", 7, 8)]) == [
    Outcome { until: march(4), companions: ["bo"], stranded: ["cy"] },
    Outcome { until: march(7), companions: ["bo", "cy"], stranded: [] },
  ]
}

fn convoy_on(day: Int) -> Convoy {
  Convoy { ..convoy_of(["di", "eve"]), arrangements: at_dawn(day) }
}

test "a confirmed convoy counts as company, unless other drivers would come as soon" {
  waiting = [copy ann, trip_for("bo", 4, 8)]
  for_bo = Wait { days: 2, until: march(4) }
  expect shortest_wait(ann.plan, waiting, [convoy_on(each(4, 5))], march(1)) == for_bo
  expect shortest_wait(ann.plan, waiting, [convoy_on(5), convoy_on(3)], march(1))
    == Wait { days: 1, until: march(3), is_for_convoy: true }
  expect shortest_wait(ann.plan, waiting, [convoy_on(1)], march(1))
    == Wait { days: 0, until: march(1), is_for_convoy: true }
}

test "a convoy is no company if its day has passed, or it goes too soon or another way" {
  expect shortest_wait(ann.plan, [], [convoy_on(1)], march(2)) is none
  other = each(trip_for("bo", 4, 8), trip_for("bo", 1, 8, route: south))
  expect shortest_wait(other.plan, [], [convoy_on(3)], march(1)) is none
}

// Adds a day at a time to one driver's window, and gathers everyone again.
fn first_day_by_trying(waiting: [Trip], at: Size) -> Date? {
  var changed = waiting.map(trip => copy trip)
  for day in waiting[at].plan.window.latest.through(march(31)) {
    changed[at].plan.window = Window { earliest: waiting[at].plan.window.earliest, latest: day }
    if not loners(gather(changed)).has(waiting[at].driver_id) { return day }
  }

  none
}

test "the wait really brings company, and no shorter one does" (drawn: List<Drawn>) {
  waiting = drawn_trips(drawn)
  alone = loners(gather(waiting))
  for at, trip in waiting {
    if not alone.has(trip.driver_id) { continue }
    expect first_day_with_company(trip.plan, waiting) == first_day_by_trying(waiting, at)
    expect waits_worth_offering(trip, waiting).all(outcome => not outcome.companions.is_empty())
  }
}
