// The rules about drivers who are held, since their leaving day has passed and they aren't logged.
part of state

fn check_hold_rules(before: State, after: State, edit tx: Tx) {
  held_places_stay = after.convoys.all_changes(before.convoys, (id, was, now) => {
    convoy = was else return true
    not holds_places(convoy, before.today(tx.now)) or convoy.members.all(member => {
      not member.has_accepted
        or (now?.arrangements == convoy.arrangements and now?.members.has(member) == true)
        or (is_by_mechanic(tx) and is_accounted_for(after, id, convoy, member))
    })
  })

  tx.guard_rule("only a mechanic ends the hold on a convoy's drivers", held_places_stay)
  if not tx.skips_proof {
    proved require if before.is_valid() { held_places_stay }
  }

  held_lone_trips_stay = after.waiting.all_changes(before.waiting, (id, was, now) => {
    row = was else return true
    day = row.alone_on else return true
    day >= before.today(tx.now)
      or now == was
      or (is_by_mechanic(tx)
        and (now == Waiting { ..row, alone_on: none } or (now is none and after.is_out(id))))
  })

  tx.guard_rule("only a mechanic ends the hold on a lone driver", held_lone_trips_stay)
  if not tx.skips_proof {
    proved require if before.is_valid() { held_lone_trips_stay }
  }
}

// Its day has passed, and enough of its drivers had accepted for it to go.
fn holds_places(convoy: Convoy, today: Date) -> Bool {
  convoy.arrangements.day < today and convoy.members.count(member => member.has_accepted) >= 2
}

// The driver is logged, moved to another day, or sent back to waiting. A mechanic who gives up
// their own place has no setback, so that doesn't count.
fn is_accounted_for(after: State, id: Str, was: Convoy, member: Member) -> Bool {
  is_logged(after, id, member)
    or (after.convoys.get(id) is some(now)
      and now.has(member.driver_id)
      and now.arrangements.day != was.arrangements.day)
    or after.waiting.get(member.driver_id)?.setback is not none
}
