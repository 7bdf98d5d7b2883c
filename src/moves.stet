// Moves drivers out of confirmed convoys. The callers have already checked who is asking.
import ../share/parties { Reason, Setback }
import ./convoy { Convoy, Member }
import ./state { State, Waiting }

// Takes a trip off the board, wherever it is.
pub fn remove_trip(edit db: State, driver_id: Str) {
  db.waiting.remove(driver_id)
  (id, convoy) = db.place_of(driver_id) else return
  if convoy.without(driver_id) is some(smaller) {
    db.convoys.put(id, smaller)
    return
  }

  db.convoys.remove(id)
  send_back(edit db, convoy, convoy.members_besides(driver_id), :others_left)
}

// Puts members back among the waiting drivers, with the reason to show them.
pub fn send_back(edit db: State, convoy: Convoy, members: [Member], reason: Reason) {
  setback = Setback { day: convoy.arrangements.day, reason }
  for member in members {
    db.waiting.put(member.driver_id, Waiting { plan: member.plan, setback })
  }
}
