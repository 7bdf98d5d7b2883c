// What's claimed of marking someone as departed. A convoy keeps its `id` in the logbook.
part of departures

// It leaves the board for the logbook, once its day has come, with the drivers who had accepted.
spec fn logs_convoy_as_agreed(before: State, after: State, id: Text, today: Date) -> Bool {
  before.departures.row(id) is none
    and after.convoys.row(id) is none
    and before.convoys.row(id) is some(convoy)
    and after.departures.row(id)?.travellers is some(:convoy(left))
    and left.route == convoy.route
    and left.arrangements == convoy.arrangements
    and left.arrangements.day <= today
    and left.members == convoy.members.filter(member => member.has_accepted)
}

spec fn logs_just_those_shown_as_accepted(after: State, shown: Party) -> Bool {
  after.departures.row(shown.id) is some(departure) and every driver_id: Text {
    departure.has(driver_id)
      == any driver in shown.drivers { driver.id == driver_id and driver.has_accepted }
  }
}

// It has the track and the destination, from which a search would start, and the mechanic's
// answers. `State.rules` takes `left_before_closure` for the mechanic's word.
spec fn logs_details(
  after: State,
  id: Str,
  taken: Route?,
  due: Date,
  left_before_closure: Bool,
) -> Bool {
  taken is some(route)
    and after.tracks.row(route.track_id)?.track is some(track)
    and after.departures.row(id) is some(departure)
    and departure.due == due
    and departure.left_before_closure == left_before_closure
    and departure.track_name == track.name
    and departure.destination == match route.direction {
      :to_first_end => track.first_end
      :to_second_end => track.second_end
    }
}

// Its drivers are out, and due within 30 days of leaving. Nobody else's crossing changes.
spec fn watches_just_those_logged(before: State, after: State, id: Str, due: Date) -> Bool {
  after.departures.row(id) is some(departure)
    and 0 <= due.day_number() - departure.day().day_number() <= 30
    and every driver_id: Text {
      if departure.has(driver_id) {
        after.crossings.row(driver_id) == Crossing { departure_id: id, progress: Progress { due } }
      } else {
        identical(after.crossings.row(driver_id), before.crossings.row(driver_id))
      }
    }
}

// Whoever had accepted is off the board, and everyone else is waiting again.
spec fn leaves_only_the_rest_waiting(before: State, after: State, id: Text) -> Bool {
  before.convoys.row(id) is some(convoy) and every member in convoy.members {
    if member.has_accepted {
      not after.is_on_board(member.driver_id)
    } else {
      after.waiting.row(member.driver_id)?.plan == member.plan
    }
  }
}

// No other convoy, entry in the logbook or waiting driver changes.
spec fn touches_nobody_else(before: State, after: State, id: Text) -> Bool {
  after.convoys.differs_only_at(before.convoys, id)
    and after.departures.differs_only_at(before.departures, id)
    and before.convoys.row(id) is some(convoy)
    and every driver_id: Text {
      convoy.has(driver_id)
        or identical(after.waiting.row(driver_id), before.waiting.row(driver_id))
    }
}
