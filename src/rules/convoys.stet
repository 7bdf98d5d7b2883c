// The rules about who may change a confirmed convoy, and what may change along with it. `was` is
// none for one that's being confirmed, and `now` is none for one that's ending.
part of state

fn check_convoy_rules(before: State, after: State, edit tx: Tx) {
  State { waiting, convoys, .. } = after
  only_own_place = convoys.all_changes(before.convoys, (_, was, now) => {
    is_by_mechanic(tx) or touches_only_own_place(tx.user_id, was, now)
  })

  kept_convoys = tx.keeps_rule("only a mechanic confirms or regroups a convoy", only_own_place)
  proved require kept_convoys

  has_consent =
    convoys.all_changes(before.convoys, (_, was, now) => keeps_consent(tx.user_id, was, now))
  kept_consent =
    tx.keeps_rule("only a driver accepts their place, and only for that day", has_consent)
  proved require kept_consent

  touches_one_convoy = convoys.all_changes(before.convoys, (id, was, now) => {
    convoys.all_changes(before.convoys, (other_id, _, _) => other_id == id)
      and waiting.all_changes(before.waiting, (driver_id, _, _) => {
        was?.has(driver_id) == true or now?.has(driver_id) == true
      })
  })

  only_puts_off = waiting.all_changes(before.waiting, (_, _, _) => false)
    and convoys.all_changes(before.convoys, (_, was, now) => is_only_put_off(was, now))
  tx.guard_rule(
    "a change to a convoy touches no outsider's trip, and no other convoy unless both are put off",
    touches_one_convoy or only_puts_off,
  )
  if not tx.skips_proof {
    proved require if before.is_valid() { touches_one_convoy or only_puts_off }
  }
}

// A driver can only change or give up their own place, which ends a convoy of two.
fn touches_only_own_place(user_id: Str, was: Convoy?, now: Convoy?) -> Bool {
  old_convoy = was else return false
  others = old_convoy.members.filter(member => member.driver_id != user_id)
  if not old_convoy.members.any(member => member.driver_id == user_id) { return false }

  new_convoy = now else return others.size < 2
  new_convoy.route == old_convoy.route
    and new_convoy.arrangements == old_convoy.arrangements
    and new_convoy.members.filter(member => member.driver_id != user_id) == others
}

// Whoever counts as having accepted has just done so, or had already accepted the same day.
fn keeps_consent(user_id: Str, was: Convoy?, now: Convoy?) -> Bool {
  new_convoy = now else return true
  new_convoy.members.all(member => {
    not member.has_accepted or member.driver_id == user_id or had_accepted(member, was, new_convoy)
  })
}

fn had_accepted(member: Member, was: Convoy?, now: Convoy) -> Bool {
  was is some(old_convoy)
    and old_convoy.arrangements.day == now.arrangements.day
    and old_convoy.members.has(member)
}

// It has a later day, for which nobody has accepted, and is otherwise as it was.
fn is_only_put_off(was: Convoy?, now: Convoy?) -> Bool {
  was is some(old_convoy)
    and now is some(new_convoy)
    and new_convoy.route == old_convoy.route
    and new_convoy.arrangements.day > old_convoy.arrangements.day
    and new_convoy.arrangements
      == Arrangements { ..old_convoy.arrangements, day: new_convoy.arrangements.day }
    and new_convoy.members == old_convoy.members.map(it => Member { ..it, has_accepted: false })
}
