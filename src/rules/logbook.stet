// The rules about who is logged as departed, and when.
part of state

fn check_logbook_rules(before: State, after: State, edit tx: Tx) {
  left_as_agreed = after.departures.all_changes(before.departures, (id, was, now) => {
    was is none and now is some(departure) and is_by_mechanic(tx) and match departure.travellers {
      :convoy(convoy) => not after.convoys.has(id)
        and leaves_as_agreed(before.convoys.get(id), convoy, before.today(tx.now))
      :alone(trip, day) =>
        leaves_as_chosen(before.waiting.get(trip.driver_id), trip, day, before.today(tx.now))
    }
  })

  kept_logbook =
    tx.keeps_rule("only a mechanic logs a departure, once, and as it was agreed", left_as_agreed)
  proved require kept_logbook

  left_by_open_track = after.departures.all_changes(before.departures, (_, _, now) => {
    departure = now else return true
    departure.left_before_closure
      or had_open_track(before, before.today(tx.now), departure.travellers)
  })

  kept_closures = tx.keeps_rule("nobody is sent down a closed track", left_by_open_track)
  proved require kept_closures
}

// Those who are logged as leaving are exactly those who had accepted, and their day has come.
fn leaves_as_agreed(confirmed: Convoy?, logged: Convoy, today: Date) -> Bool {
  confirmed is some(convoy)
    and logged.route == convoy.route
    and logged.arrangements == convoy.arrangements
    and logged.arrangements.day <= today
    and logged.members == convoy.members.filter(member => member.has_accepted)
}

// It's the trip that they had, on the day that they chose, which has come.
fn leaves_as_chosen(was: Waiting?, trip: Trip, day: Date, today: Date) -> Bool {
  was is some(waiting) and waiting.plan == trip.plan and waiting.alone_on == day and day <= today
}

// Whoever left on an earlier day may have gone before their track closed.
fn had_open_track(before: State, today: Date, travellers: Travellers) -> Bool {
  (route, day) = match travellers {
    :convoy(convoy) => (convoy.route, convoy.arrangements.day)
    :alone(trip, chosen) => (trip.plan.route, chosen)
  }

  day < today or before.tracks.get(route.track_id)?.track.is_closed == false
}
