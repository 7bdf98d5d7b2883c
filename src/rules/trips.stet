// The rules about who may change or drop a trip. A trip moves between two tables, so most of them
// follow each driver whom either one mentions.
part of state

fn check_trip_rules(before: State, after: State, edit tx: Tx) {
  waiting_keep_plans =
    after.waiting.all_changes(before.waiting, (id, _, _) => keeps_plan(before, after, tx, id))
  placed_keep_plans = after.convoys.all_changes(before.convoys, (_, was, now) => {
    mentioned = (was?.members else []) + (now?.members else [])
    mentioned.all(member => keeps_plan(before, after, tx, member.driver_id))
  })

  tx.guard_rule("only its driver changes a trip", waiting_keep_plans and placed_keep_plans)
  if not tx.skips_proof {
    proved require if before.is_valid() { waiting_keep_plans }
    proved require if before.is_valid() { placed_keep_plans }
  }

  waiting_stay_on_board = after.waiting.all_changes(before.waiting, (id, _, _) => {
    stays_unless_withdrawn(after, tx, id) or only_clears(before, after, id)
  })

  placed_stay_on_board = after.convoys.all_changes(before.convoys, (id, was, _) => {
    (was?.members else []).all(member => {
      stays_unless_withdrawn(after, tx, member.driver_id)
        or (not before.departures.has(id) and is_logged(after, id, member))
    })
  })

  tx.guard_rule(
    "a trip stays until it's withdrawn, cleared or logged",
    waiting_stay_on_board and placed_stay_on_board,
  )
  if not tx.skips_proof {
    proved require if before.is_valid() { waiting_stay_on_board }
    proved require if before.is_valid() { placed_stay_on_board }
  }

  only_own_choice = after.waiting.all_changes(before.waiting, (id, was, now) => {
    row = now else return true
    day = row.alone_on else return true
    (was?.alone_on == day and was?.plan == row.plan)
      or (id == tx.user_id
        and before.today(tx.now) <= day
        and row.plan.window.earliest <= day <= row.plan.window.latest)
  })

  kept_choice = tx.keeps_rule("only a driver chooses their day to go alone", only_own_choice)
  proved require kept_choice
}

// A mechanic can take someone's trip off the board, but can't make one up or alter it.
fn keeps_plan(before: State, after: State, tx: Tx, driver_id: Str) -> Bool {
  plan = after.plan_of(driver_id)
  driver_id == tx.user_id
    or plan == before.plan_of(driver_id)
    or (plan is none and is_by_mechanic(tx))
}

// A trip goes with its own driver's say, or with their account.
fn stays_unless_withdrawn(after: State, tx: Tx, driver_id: Str) -> Bool {
  claim if after.is_valid() and after.is_on_board(driver_id) { result }

  after.plan_of(driver_id) is not none
    or driver_id == tx.user_id
    or tx.members.get(driver_id)?.disabled == true
}

// Clearing or logging a waiting driver's trip is a change of its own, and never part of another.
fn only_clears(before: State, after: State, driver_id: Str) -> Bool {
  after.waiting.all_changes(before.waiting, (id, _, _) => id == driver_id)
    and after.convoys.all_changes(before.convoys, (_, _, _) => false)
}

fn is_logged(after: State, id: Str, member: Member) -> Bool {
  after.departures.get(id)?.travellers is some(:convoy(convoy)) and convoy.members.has(member)
}
