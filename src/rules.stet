// What `State.rules` asks of each change to a convoy. `was` is none for one that's being confirmed,
// and `now` is none for one that's ending. No mutation calls these, so a slip in a mutation isn't
// repeated here.
import time { Date }
import ../share/parties { Arrangements }
import ./convoy { Convoy, Member }

// A driver can only change or give up their own place, which ends a convoy of two.
pub fn touches_only_own_place(user_id: Str, was: Convoy?, now: Convoy?) -> Bool {
  old_convoy = was else return false
  others = old_convoy.members.filter(member => member.driver_id != user_id)
  if not old_convoy.members.any(member => member.driver_id == user_id) { return false }

  new_convoy = now else return others.size < 2
  new_convoy.route == old_convoy.route
    and new_convoy.arrangements == old_convoy.arrangements
    and new_convoy.members.filter(member => member.driver_id != user_id) == others
}

// Whoever counts as having accepted has just done so, or had already accepted the same day.
pub fn keeps_consent(user_id: Str, was: Convoy?, now: Convoy?) -> Bool {
  new_convoy = now else return true
  new_convoy.members.all(member => {
    not member.has_accepted or member.driver_id == user_id or had_accepted(member, was, new_convoy)
  })
}

fn had_accepted(member: Member, was: Convoy?, now: Convoy) -> Bool {
  was is some(old_convoy)
    and old_convoy.arrangements.day == now.arrangements.day
    and old_convoy.members.has(member)
}

// It has a later day, for which nobody has accepted, and is otherwise as it was.
pub fn is_only_put_off(was: Convoy?, now: Convoy?) -> Bool {
  was is some(old_convoy)
    and now is some(new_convoy)
    and new_convoy.route == old_convoy.route
    and new_convoy.arrangements.day > old_convoy.arrangements.day
    and new_convoy.arrangements
      == Arrangements { ..old_convoy.arrangements, day: new_convoy.arrangements.day }
    and new_convoy.members == old_convoy.members.map(it => Member { ..it, has_accepted: false })
}

// Those who are logged as leaving are exactly those who had accepted, and their day has come.
pub fn leaves_as_agreed(confirmed: Convoy?, logged: Convoy, today: Date) -> Bool {
  confirmed is some(convoy)
    and logged.route == convoy.route
    and logged.arrangements == convoy.arrangements
    and logged.arrangements.day <= today
    and logged.members == convoy.members.filter(member => member.has_accepted)
}

// Its day has passed, and enough of its drivers had accepted for it to go.
pub fn holds_places(convoy: Convoy, today: Date) -> Bool {
  convoy.arrangements.day < today and convoy.members.count(member => member.has_accepted) >= 2
}
