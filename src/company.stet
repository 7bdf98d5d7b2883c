// What waiting longer would do for a driver who is left alone.
part waiting_works

import time { Date }
import ../share/days { days_between }
import ../share/geography { Route }
import ../share/parties { Wait }
import ../share/plans { Plan, Trip }
import ./convoy { Convoy }
import ./grouping { Group, gather, is_grouping }

// The fewest days that would bring a lone driver company, of either kind. If it's a tie, other
// waiting drivers win, since one of them may be alone too.
pub fn shortest_wait(loner: Plan, waiting: [Trip], convoys: [Convoy], today: Date) -> Wait? {
  claim is_shortest_wait(result, loner, waiting, convoys, today)

  // A driver who takes the wait can leave on its day, and isn't told to wait if they already can.
  claim if result is some(wait) {
    loner.waiting_until(wait.until).suits(loner.route, wait.until)
      and (wait.days == 0) == loner.suits(loner.route, wait.until)
  }

  for_drivers = first_day_with_company(loner, waiting).map(day => wait_until(loner, day))
  for_convoy = wait_until(loner, first_convoy_day(loner, convoys, today) else return for_drivers)
  if for_drivers is some(wait) and wait.days <= for_convoy.days { return wait }
  Wait { ..for_convoy, is_for_convoy: true }
}

// The wait ends when someone comes, its days are counted rightly, and nobody would come sooner.
// It's none only if nobody is coming at all.
pub spec fn is_shortest_wait(
  shown: Wait?,
  loner: Plan,
  waiting: [Trip],
  convoys: [Convoy],
  today: Date,
) -> Bool {
  wait = shown
    else return not (any trip in waiting { comes_later(trip, loner) })
      and not (any convoy in convoys { could_join(convoy, loner, today) })

  brings_someone = if wait.is_for_convoy {
    any convoy in convoys {
      could_join(convoy, loner, today) and convoy.arrangements.day == wait.until
    }
  } else {
    any trip in waiting {
      comes_later(trip, loner) and trip.plan.window.earliest == wait.until
    }
  }

  none_sooner = every trip in waiting {
    if comes_later(trip, loner) {
      days = days_past_last(loner, trip.plan.window.earliest)
      if wait.is_for_convoy { wait.days < days } else { wait.days <= days }
    }
  }

  brings_someone
    and wait.days == days_past_last(loner, wait.until)
    and none_sooner
    and every convoy in convoys {
      if could_join(convoy, loner, today) {
        wait.days <= days_past_last(loner, convoy.arrangements.day)
      }
    }
}

pub spec fn comes_later(trip: Trip, loner: Plan) -> Bool {
  trip.plan.route == loner.route and trip.plan.window.earliest > loner.window.latest
}

spec fn could_join(convoy: Convoy, loner: Plan, today: Date) -> Bool {
  day = convoy.arrangements.day
  convoy.route == loner.route and not (day < today or day < loner.window.earliest)
}

spec fn days_past_last(loner: Plan, day: Date) -> Int {
  if day <= loner.window.latest { 0 } else { day.day_number() - loner.window.latest.day_number() }
}

pub fn wait_until(loner: Plan, until: Date) -> Wait {
  Wait { days: max(0, days_between(loner.window.latest, until)), until }
}

fn first_convoy_day(loner: Plan, convoys: [Convoy], today: Date) -> Date? {
  days = convoys.filter(it => it.route == loner.route).map(it => it.arrangements.day)
  days.filter(day => day >= today and day >= loner.window.earliest).min()
}

// Returns the first day until which a lone driver could wait to be gathered with someone. Whoever
// was ready by their last day has already left with a more pressing group, so only those who are
// ready after it count.
pub fn first_day_with_company(loner: Plan, waiting: [Trip]) -> Date? {
  // Nobody is told to wait for a day on which no one new is ready to leave with them.
  claim if result is some(day) {
    day > loner.window.latest and any trip in waiting {
      trip.plan.suits(loner.route, day) and trip.plan.window.earliest == day
    }
  }

  // Nobody is told to wait past someone who is coming sooner, or that no one is coming.
  claim every trip in waiting {
    if trip.plan.route == loner.route and trip.plan.window.earliest > loner.window.latest {
      result is some(day) and day <= trip.plan.window.earliest
    }
  }

  coming_later(loner, waiting).min_by(trip => trip.plan.window.earliest)?.plan.window.earliest
}

fn coming_later(loner: Plan, waiting: [Trip]) -> List<Trip> {
  waiting.filter(trip => {
    trip.plan.route == loner.route and trip.plan.window.earliest > loner.window.latest
  })
}

// `stranded` is those who have company now, and would lose it.
pub data Outcome { until: Date, companions: List<Text>, stranded: List<Text> }

// Gives the shortest wait. If that would take somebody else's only company, it's followed by the
// shortest that wouldn't, if there is one. `waiting` includes the loner.
pub fn waits_worth_offering(loner: Trip, waiting: [Trip]) -> List<Outcome> {
  claim result.first()?.until == first_day_with_company(loner.plan, waiting)
  claim result.size <= 2
  claim if result is [shortest, longer] {
    not shortest.stranded.is_empty()
      and longer.stranded.is_empty()
      and longer.until > shortest.until
  }

  shortest = try_waiting(loner, waiting, first_day_with_company(loner.plan, waiting) else return [])
  if shortest.stranded.is_empty() { return [shortest] }

  later_days =
    Set.of(coming_later(loner.plan, waiting).map(trip => trip.plan.window.earliest).sorted())
  for day in later_days {
    outcome = try_waiting(loner, waiting, day)
    if outcome.stranded.is_empty() { return [shortest, outcome] }
  }

  [shortest]
}

fn try_waiting(loner: Trip, waiting: [Trip], until: Date) -> Outcome {
  patient = Trip { ..loner, plan: loner.plan.waiting_until(until) }
  groups = gather(waiting.map(trip => if trip == loner { copy patient } else { copy trip }))
  own_group = groups.first_where(group => group.trips.has(patient)) else panic("nobody is lost")
  alone_already = grouping.loners(gather(waiting))
  Outcome {
    until,
    companions: own_group.trips.map(trip => trip.driver_id).filter(id => id != loner.driver_id),
    stranded: grouping.loners(groups).filter(id => not alone_already.has(id)),
  }
}
