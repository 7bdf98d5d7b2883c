// A driver is on the board once at most, either waiting or in one convoy, and never while they're
// out. It's proved that every change keeps this true, and that the server doesn't start on rows of
// which it's false.
part of state

pub spec fn State.is_valid(self) -> Bool {
  every id: Text {
    if @convoys.row(id) is some(convoy) { @is_their_only_place(id, convoy) }
  }
}

spec fn State.is_their_only_place(self, id: Str, convoy: Convoy) -> Bool {
  convoy.has_nobody_twice() and every driver_id: Text {
    if convoy.has(driver_id) {
      @waiting.row(driver_id) is none and every other_id: Text {
        if @convoys.row(other_id) is some(other) and other.has(driver_id) { other_id == id }
      }
    }
  }
}

pub spec fn State.has_nobody_out_on_board(self) -> Bool {
  every driver_id: Text {
    if @crossings.row(driver_id) is some(crossing) and crossing.progress.ending is none {
      @waiting.row(driver_id) is none and every id: Text {
        if @convoys.row(id) is some(convoy) { not convoy.has(driver_id) }
      }
    }
  }
}

pub proof fn new_state_is_valid() {
  claim State {}.is_valid() and State {}.has_nobody_out_on_board()
}

// Without `inline`, the proof about a start can't tell what these guards have tested.
inline fn check_invariants(before: State, after: State, edit checks: saved_state.Checks) {
  State { waiting, convoys, crossings, .. } = after
  only_waiting = waiting.all_changes(before.waiting, (id, _, now) => {
    now is none or after.place_of(id) is none
  })

  only_placed = convoys.all_new_values(
    before.convoys,
    convoy => convoy.members.map(member => member.driver_id),
    ids => Set.of(ids).size == ids.size and not ids.any(id => waiting.has(id)),
  )
  checks.guard_rule("a driver is on the board once at most", only_waiting and only_placed)

  waiting_are_in =
    waiting.all_changes(before.waiting, (id, _, now) => now is none or not after.is_out(id))
  placed_are_in = convoys.all_changes(before.convoys, (_, _, now) => {
    (now?.members else []).all(member => not after.is_out(member.driver_id))
  })

  out_have_no_trip = crossings.all_changes(before.crossings, (id, _, _) => {
    not after.is_out(id) or (not waiting.has(id) and after.place_of(id) is none)
  })

  checks.guard_rule(
    "nobody is both out and on the board",
    waiting_are_in and placed_are_in and out_have_no_trip,
  )

  // At a start `before` is empty, and the proofs need to know that the saved rows are valid.
  if before.convoys.size() == 0 {
    checks.guard_rule("nobody was saved on the board twice", after.has_nobody_twice())
  }
}

// This reads every convoy, so it's only for a start.
fn State.has_nobody_twice(self) -> Bool {
  claim if result { @is_valid() }

  for row in @convoys.all() {
    if not @has_drivers_only_in(row.key(), row.value()) { return false }
  }

  true
}

fn State.has_drivers_only_in(self, id: Str, convoy: Convoy) -> Bool {
  claim if result { @is_their_only_place(id, convoy) }

  var seen = Set<Text>()
  for member in convoy.members {
    if seen.has(member.driver_id) or @waiting.has(member.driver_id) { return false }
    if @place_of(member.driver_id)?.0 != id { return false }
    seen.add(member.driver_id)
  }

  true
}
