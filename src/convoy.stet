// A confirmed convoy. It holds its members' plans, so its type can say what makes it a convoy, and
// one that breaks the brief's rules can't be built, saved or read back.
import time { Date }
import zone { LocalTime }
import ../share/geography { Route }
import ../share/parties { Arrangements }
import ../share/plans { Plan }

pub data Member { driver_id: Text, plan: Plan, has_accepted: Bool = false }

pub data Convoy { route: Route, arrangements: Arrangements, members: List<Member> }
  where can_travel_together(members, route, arrangements.day)

pub fn can_travel_together(members: [Member], route: Route, day: Date) -> Bool {
  claim result == (members.size >= 2 and every member in members { member.plan.suits(route, day) })

  members.size >= 2 and members.all(member => member.plan.suits(route, day))
}

pub fn Convoy.has(self, driver_id: Str) -> Bool {
  claim result == any member in @members { member.driver_id == driver_id }

  @members.any(member => member.driver_id == driver_id)
}

pub spec fn Convoy.has_nobody_twice(self) -> Bool {
  every later in 0..@members.size {
    every earlier in 0..later { @members[earlier].driver_id != @members[later].driver_id }
  }
}

pub fn Convoy.member(self, driver_id: Str) -> Member? {
  @members.first_where(member => member.driver_id == driver_id)
}

pub fn Convoy.members_besides(self, driver_id: Str) -> List<Member> {
  @members.filter(member => member.driver_id != driver_id)
}

// Gives none if that leaves a single driver, who is no convoy.
pub fn Convoy.without(self, driver_id: Str) -> Convoy? {
  claim never panics
  claim (result is none) == (@members_besides(driver_id).size < 2)
  claim if result is some(smaller) {
    smaller.route == @route
      and smaller.arrangements == @arrangements
      and smaller.members == @members.filter(member => member.driver_id != driver_id)
  }

  // The same in the terms of the store's rule about who may regroup, whose proof needs it.
  claim if result is some(smaller) {
    smaller.members_besides(driver_id) == @members_besides(driver_id)
  }

  members = @members_besides(driver_id)
  if members.size < 2 { none } else { Convoy { ..self, members } }
}

// The convoy that would really leave, or none if fewer than two have accepted.
pub fn Convoy.with_only_accepted(self) -> Convoy? {
  claim never panics
  claim (result is none) == (@members.count(member => member.has_accepted) < 2)

  members = @members.filter(member => member.has_accepted)
  if members.size < 2 { none } else { Convoy { ..self, members } }
}

// Once its day has passed, those who accepted may be out on the track, if there were enough to go.
pub fn Convoy.holds(self, driver_id: Str, today: Date) -> Bool {
  @arrangements.day < today
    and @members.count(member => member.has_accepted) >= 2
    and @members.any(member => member.driver_id == driver_id and member.has_accepted)
}

// Enough have accepted for it to go, and the roadhouse's clock has reached its day and time.
pub fn Convoy.may_have_left(self, clock: LocalTime) -> Bool {
  // Putting off and its claims both call this.
  spec days_ago = clock.date.day_number() - @arrangements.day.day_number()
  claim result
    == (@with_only_accepted() is not none
      and (days_ago > 0 or (days_ago == 0 and not (clock.time < @arrangements.time))))

  @members.count(member => member.has_accepted) >= 2
    and (@arrangements.day, @arrangements.time) <= (clock.date, clock.time)
}

// It may be going either way along the track.
pub fn Convoy.is_due_before(self, track_id: Str, day: Date) -> Bool {
  // The list and its claims both call this.
  claim result
    == (@route.track_id == track_id and day.day_number() > @arrangements.day.day_number())

  @route.track_id == track_id and @arrangements.day < day
}

// Everyone has to accept again. Gives none if any of them can't leave on that day.
pub fn Convoy.moved_to(self, day: Date) -> Convoy? {
  claim (result is none) == any member in @members { not member.plan.suits(@route, day) }
  claim if result is some(moved) {
    moved.route == @route
      and moved.arrangements == Arrangements { ..@arrangements, day }
      and moved.members == @members.map(member => Member { ..member, has_accepted: false })
  }

  claim if result is some(moved) {
    every driver_id: Text { moved.has(driver_id) == @has(driver_id) }
  }

  claim if result is some(moved) and @has_nobody_twice() { moved.has_nobody_twice() }

  members = @members.map(member => Member { ..member, has_accepted: false })
  if not can_travel_together(members, @route, day) { return none }
  Convoy { route: @route, arrangements: Arrangements { ..@arrangements, day }, members }
}

// Puts `changed` in the place of the member who has its id.
pub fn Convoy.with_member(self, changed: Member) -> Convoy {
  proved require changed.plan.suits(@route, @arrangements.day)
  claim never panics
  claim result.route == @route and result.arrangements == @arrangements
  claim result.members_besides(changed.driver_id) == @members_besides(changed.driver_id)
  claim every member in result.members { member == changed or @members.has(member) }
  claim result.members.size == @members.size and every i, member in @members {
    result.members[i] == if member.driver_id == changed.driver_id { changed } else { member }
  }

  claim every driver_id: Text { result.has(driver_id) == @has(driver_id) }
  claim if @has_nobody_twice() { result.has_nobody_twice() }

  var members = List<Member>()
  for member in @members {
    members.push(if member.driver_id == changed.driver_id { changed } else { member })
  }

  Convoy { ..self, members }
}
