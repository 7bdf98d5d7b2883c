// Gathers waiting drivers into groups that can leave together.
import time { Date }
import ../share/geography { Route }
import ../share/plans { Trip }

// A group of one is a driver who is left alone, and any other is a suggested convoy.
pub data Group { route: Route, day: Date, trips: List<Trip> }

// Takes the most pressing last day, gathers everyone who can leave then, and repeats with the rest.
pub fn gather(waiting: [Trip]) -> List<Group> {
  // Nobody is sent the wrong way, or on a day when they can't go.
  claim every group in result {
    every trip in group.trips { trip.plan.suits(group.route, group.day) }
  }

  // Nobody is forgotten, made up or put in two groups.
  claim is_permutation(result.flat_map(group => group.trips), waiting)

  // Each group leaves on the last day of one of its drivers.
  claim every group in result {
    any trip in group.trips { trip.plan.window.latest == group.day }
  }

  // No later group has a driver whose last day was more pressing, or who could have come along.
  claim is_most_pressing_first(result)

  claim if has_nobody_twice(waiting) {
    every group in result { has_nobody_twice(group.trips) }
  }

  claim every group in result {
    every trip in group.trips { waiting.has(trip) }
  }

  claim every trip in waiting {
    any group in result { group.trips.has(trip) }
  }

  claim is_grouping(result, waiting)
  claim terminates

  var groups = List<Group>(), rest = List<Trip>()
  rest.extend(waiting)
  while rest.min_by(trip => trip.plan.window.latest) is some(pressing) {
    decreases rest.size
    invariant is_permutation(groups.flat_map(group => group.trips) + rest, waiting)
    invariant if has_nobody_twice(waiting) {
      has_nobody_twice(rest) and every group in groups { has_nobody_twice(group.trips) }
    }

    invariant every group in groups {
      every trip in rest { is_left_for_later(trip, group) }
    }

    (route, day) = (copy pressing.plan.route, pressing.plan.window.latest)
    groups.push(Group { route, day, trips: rest.filter(trip => trip.plan.suits(route, day)) })
    rest = rest.filter(trip => not trip.plan.suits(route, day))
  }

  groups
}

// The ids of the drivers who are left alone.
pub fn loners(groups: [Group]) -> List<Text> {
  groups.filter(group => group.trips.size == 1).map(group => group.trips[0].driver_id)
}

// The same rule from a driver's side: each leaves with the first group that suits them.
pub spec fn is_grouping(groups: [Group], waiting: [Trip]) -> Bool {
  (every trip in waiting {
    any group in groups { group.trips.has(trip) }
  })
    and every group in groups {
      (any trip in group.trips { trip.plan.window.latest == group.day })
        and (every trip in group.trips {
          waiting.has(trip) and is_first_chance(groups, group, trip)
        })
        and every trip in waiting {
          if is_first_chance(groups, group, trip) { group.trips.has(trip) }
        }
    }
}

pub spec fn is_first_chance(groups: [Group], group: Group, trip: Trip) -> Bool {
  trip.plan.suits(group.route, group.day) and every other in groups {
    if trip.plan.suits(other.route, other.day) { group.day <= other.day }
  }
}

pub spec fn has_nobody_twice(trips: [Trip]) -> Bool {
  every later in 0..trips.size {
    every earlier in 0..later { trips[earlier].driver_id != trips[later].driver_id }
  }
}

spec fn is_most_pressing_first(groups: [Group]) -> Bool {
  every later in 0..groups.size {
    every earlier in 0..later {
      every trip in groups[later].trips { is_left_for_later(trip, groups[earlier]) }
    }
  }
}

spec fn is_left_for_later(trip: Trip, group: Group) -> Bool {
  trip.plan.window.latest >= group.day and not trip.plan.suits(group.route, group.day)
}
