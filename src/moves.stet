// Moves drivers in and out of confirmed convoys. The callers have already checked who is asking.
import calls
import time { Date }
import ../share/parties { Reason, Setback }
import ../share/plans { Plan }
import ../share/wording { hold_label }
import ./account
import ./convoy { Convoy, Member }
import ./state { State, Waiting }

// Gives waiting drivers their places in a new convoy.
pub fn start_convoy(edit db: State, id: Str, convoy: Convoy) {
  proved require convoy.has_nobody_twice()
  proved require every member in convoy.members {
    db.waiting.row(member.driver_id)?.plan == member.plan
  }

  claim if (old db).is_valid() { db.is_valid() and db.has_same_trips(old db) }
  claim (old db.convoys).row(id) is none and db.convoys.row(id) == convoy
  claim db.convoys.differs_only_at(old db.convoys, id)
  claim every driver_id: Text {
    if convoy.has(driver_id) {
      db.waiting.row(driver_id) is none
    } else {
      identical(db.waiting.row(driver_id), (old db.waiting).row(driver_id))
    }
  }

  db.add_convoy(id, convoy)
  for member in convoy.members { db.remove_waiting(member.driver_id) }
}

// Whatever would drop or alter a trip starts with this, unless it's one of a mechanic's ways to
// end a hold.
pub fn check_not_held(db: State, now: Moment, driver_id: Str) {
  if db.hold_on(driver_id, db.today(now)) is some(hold) { fail calls.invalid(hold_label(hold)) }
}

// Giving drivers a place starts with this, since it cancels their day to go alone.
pub fn check_not_gone(db: State, now: Moment, driver_ids: [Text], still_here: [Text]) {
  claim if succeeds {
    every id in driver_ids {
      if db.waiting.row(id)?.alone_on is some(day) and day <= db.today(now) {
        day == db.today(now) and still_here.has(id)
      }
    }
  }

  today = db.today(now)
  for id in driver_ids {
    check_not_held(db, now, id)
    if db.waiting.get(id)?.alone_on == today and not still_here.has(id) {
      fail calls.invalid(
        "{account.name_of(db, id)} was to go alone today, and may already have left. Try again if they're still here."
      )
    }
  }
}

// Whoever may have gone alone is still waiting, with their day, and so can still be logged. The
// exceptions are those whose day is today, and who a mechanic has said are still here.
pub spec fn keeps_lone_drivers(
  before: State,
  after: State,
  today: Date,
  still_here: [Text],
) -> Bool {
  every id: Text {
    if before.waiting.row(id)?.alone_on is some(day)
        and (day < today or (day == today and not still_here.has(id))) {
      after.waiting.row(id) == before.waiting.row(id)
    }
  }
}

// Takes a trip off the board, wherever it is.
pub fn remove_trip(edit db: State, driver_id: Str) {
  claim if (old db).is_valid() { db.is_valid() }

  // The trip has gone, and everyone else's is still on the board, as it was.
  claim if (old db).is_valid() {
    every id: Text {
      every plan: Plan {
        db.has_trip(id, plan) == (id != driver_id and (old db).has_trip(id, plan))
      }
    }
  }

  claim only_takes_out(old db, db, driver_id)
  claim every other_id: Text {
    other_id == driver_id
      or identical(db.waiting.row(other_id), (old db.waiting).row(other_id))
      or ((old db).place_of(driver_id) is some((_, convoy)) and convoy.has(other_id))
  }

  claim every id: Text {
    db.waiting.row(id)?.alone_on is none or identical(db.waiting.row(id), (old db.waiting).row(id))
  }

  // If that ends their convoy, the driver who is left is told why.
  claim every id: Text {
    if (old db.convoys).row(id) is some(convoy) and db.convoys.row(id) is none {
      every member in convoy.members {
        member.driver_id == driver_id or db.waiting.row(member.driver_id)?.setback is not none
      }
    }
  }

  db.remove_waiting(driver_id)
  (id, convoy) = db.place_of(driver_id) else return
  if convoy.without(driver_id) is some(smaller) {
    db.put_convoy(id, smaller)
    return
  }

  db.remove_convoy(id)
  send_back(edit db, convoy, convoy.members_besides(driver_id), :others_left)
}

// The driver's own convoy goes on without them, if it can, and no other is touched.
pub spec fn only_takes_out(before: State, after: State, driver_id: Str) -> Bool {
  every id: Text {
    if before.convoys.row(id) is some(convoy) and convoy.has(driver_id) {
      after.convoys.row(id) == convoy.without(driver_id)
    } else {
      identical(after.convoys.row(id), before.convoys.row(id))
    }
  }
}

// No convoy's arrangements change, and nor does anyone else's place.
pub spec fn only_changes_place_of(before: State, after: State, driver_id: Str) -> Bool {
  every id: Text {
    if before.convoys.row(id) is some(was) {
      after.convoys.row(id) is some(convoy)
        and convoy.arrangements == was.arrangements
        and convoy.members_besides(driver_id) == was.members_besides(driver_id)
    }
  }
}

// Puts members back among the waiting drivers, with the reason to show them.
pub fn send_back(edit db: State, convoy: Convoy, members: [Member], reason: Reason) {
  claim every id: Text {
    if members.any(member => member.driver_id == id) {
      db.waiting.row(id)?.setback is not none
        and db.waiting.row(id)?.alone_on is none
        and any member in members {
          member.driver_id == id and db.waiting.row(id)?.plan == member.plan
        }
    } else {
      identical(db.waiting.row(id), (old db.waiting).row(id))
    }
  }

  setback = Setback { day: convoy.arrangements.day, reason }
  for member in members {
    db.put_waiting(member.driver_id, Waiting { plan: member.plan, setback })
  }
}
