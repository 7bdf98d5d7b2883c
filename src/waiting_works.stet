// Proves that the wait which `first_day_with_company` finds is the one that the brief asks for: a
// lone driver who waits that long is gathered with someone, and one who waits any less isn't.
part of company

// `changed` is the waiting drivers, in any order, once the loner has put off their last day.
pub proof fn waiting_works(loner: Trip, waiting: [Trip], day: Date, changed: [Trip]) {
  spec patient = Trip { ..loner, plan: loner.plan.waiting_until(day) }

  require differ_only_in(waiting, changed, loner, patient)
  require not has_company(gather(waiting), loner)

  claim has_company(gather(changed), patient)
    == (first_day_with_company(loner.plan, waiting) is some(first) and first <= day)

  company_after_waiting(Change {
    loner,
    patient,
    waiting,
    changed,
    groups: gather(waiting),
    regrouped: gather(changed),
  })
}

spec fn has_company(groups: [Group], trip: Trip) -> Bool {
  any group in groups {
    group.trips.has(trip) and any other in group.trips { other.driver_id != trip.driver_id }
  }
}

// The lists have the same trips, except that one driver's is `loner` in one and `patient` in the
// other.
spec fn differ_only_in(waiting: [Trip], changed: [Trip], loner: Trip, patient: Trip) -> Bool {
  waiting.has(loner)
    and changed.has(patient)
    and (every trip in waiting {
      trip == loner or (trip.driver_id != loner.driver_id and changed.has(trip))
    })
    and every trip in changed {
      trip == patient or (trip.driver_id != loner.driver_id and waiting.has(trip))
    }
}

// The waiting drivers and their groups, before and after the wait.
spec data Change {
  loner: Trip,
  patient: Trip,
  waiting: [Trip],
  changed: [Trip],
  groups: [Group],
  regrouped: [Group],
}

spec fn Change.is_a_longer_wait(self) -> Bool {
  is_grouping(@groups, @waiting)
    and is_grouping(@regrouped, @changed)
    and differ_only_in(@waiting, @changed, @loner, @patient)
    and @patient.driver_id == @loner.driver_id
    and @patient.plan.route == @loner.plan.route
    and @patient.plan.window.earliest == @loner.plan.window.earliest
    and @patient.plan.window.latest >= @loner.plan.window.latest
}

spec fn leaves_on(groups: [Group], route: Route, day: Date) -> Bool {
  any group in groups { group.route == route and group.day == day }
}

// A group leaves on just the days when someone who is still there can wait no longer.
proof fn leaves_when_pressed(groups: [Group], waiting: [Trip], route: Route, day: Date) {
  require is_grouping(groups, waiting)
  claim leaves_on(groups, route, day) == any trip in waiting {
    trip.plan.route == route and trip.plan.window.latest == day and every group in groups {
      if group.route == route and group.day < day { group.day < trip.plan.window.earliest }
    }
  }
}

// Before the loner's old last day, groups leave on the same days as they did.
proof fn same_days_before(change: Change, day: Date) {
  require change.is_a_longer_wait() and day < change.loner.plan.window.latest

  spec route = change.loner.plan.route
  claim leaves_on(change.groups, route, day) == leaves_on(change.regrouped, route, day)

  decreases day.day_number() + 1_000_000  // No date is that many days before 1970.

  leaves_when_pressed(change.groups, change.waiting, route, day)
  leaves_when_pressed(change.regrouped, change.changed, route, day)
  prove every group in change.groups {
    if group.route == route and group.day < day { leaves_on(change.regrouped, route, group.day) }
  } by {
    same_days_before(change, group.day)
  }

  prove every group in change.regrouped {
    if group.route == route and group.day < day { leaves_on(change.groups, route, group.day) }
  } by {
    same_days_before(change, group.day)
  }
}

// Whoever was ready by the loner's old last day has still left before it, so only those who come
// later can be company.
proof fn company_after_waiting(change: Change) {
  require change.is_a_longer_wait() and not has_company(change.groups, change.loner)

  spec (loner, route, last) =
    (change.loner, change.loner.plan.route, change.loner.plan.window.latest)
  claim has_company(change.regrouped, change.patient) == any trip in change.waiting {
    comes_later(trip, loner.plan) and trip.plan.window.earliest <= change.patient.plan.window.latest
  }

  prove every group in change.groups {
    if group.route == route and group.day < last { leaves_on(change.regrouped, route, group.day) }
  } by {
    same_days_before(change, group.day)
  }

  prove every group in change.regrouped {
    if group.route == route and group.day < last { leaves_on(change.groups, route, group.day) }
  } by {
    same_days_before(change, group.day)
  }
}
