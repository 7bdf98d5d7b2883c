// Moves drivers out of confirmed convoys. The callers have already checked who is asking.
import ../share/parties { Reason, Setback }
import ../share/plans { Plan }
import ./convoy { Convoy, Member }
import ./state { State, Waiting }

// Takes a trip off the board, wherever it is.
pub fn remove_trip(edit db: State, driver_id: Str) {
  claim if (old db).is_valid() { db.is_valid() }

  // The trip has gone, and everyone else's is still on the board, as it was.
  claim if (old db).is_valid() {
    every id: Text {
      every plan: Plan {
        db.has_trip(id, plan) == (id != driver_id and (old db).has_trip(id, plan))
      }
    }
  }

  // Their own convoy goes on without them, if it can, and no other is touched.
  claim every id: Text {
    if (old db.convoys).row(id) is some(convoy) and convoy.has(driver_id) {
      db.convoys.row(id) == convoy.without(driver_id)
    } else {
      identical(db.convoys.row(id), (old db.convoys).row(id))
    }
  }

  db.waiting.remove(driver_id)
  (id, convoy) = db.place_of(driver_id) else return
  if convoy.without(driver_id) is some(smaller) {
    db.convoys.put(id, smaller)
    return
  }

  db.convoys.remove(id)
  send_back(edit db, convoy, convoy.members_besides(driver_id), :others_left)
}

// Puts members back among the waiting drivers, with the reason to show them.
pub fn send_back(edit db: State, convoy: Convoy, members: [Member], reason: Reason) {
  claim every id: Text {
    if members.any(member => member.driver_id == id) {
      any member in members {
        member.driver_id == id and db.waiting.row(id)?.plan == member.plan
      }
    } else {
      identical(db.waiting.row(id), (old db.waiting).row(id))
    }
  }

  setback = Setback { day: convoy.arrangements.day, reason }
  for member in members {
    db.waiting.put(member.driver_id, Waiting { plan: member.plan, setback })
  }
}
