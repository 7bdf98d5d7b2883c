// What the code and its claims ask of the saved rows.
part of state

// The date at the roadhouse. Every rule about days goes by this.
pub fn State.today(self, now: Moment) -> Date { @local_time(now).date }

pub fn State.local_time(self, at: Moment) -> LocalTime {
  local_zone = tzdata.load(@time_zone.id) else panic("every TimeZone is in tzdata")
  local_zone.to_local(at)
}

pub fn State.is_out(self, driver_id: Str) -> Bool {
  @crossings.get(driver_id) is some(crossing) and crossing.progress.is_out()
}

pub fn State.updates_on(self, departure_id: Str, driver_id: Str) -> List<Update> {
  @updates.get((Text(departure_id), Text(driver_id))) else []
}

// The convoy that a driver has a place in, and its id.
pub fn State.place_of(self, driver_id: Str) -> (Text, Convoy)? {
  claim if result is some((id, convoy)) { @convoys.row(id) == convoy and convoy.has(driver_id) }
  claim every id: Text {
    if @convoys.row(id) is some(convoy) and convoy.has(driver_id) { result?.0 == id }
  }

  @convoys.find(it => it.driver, driver_id)
}

pub fn State.hold_on(self, driver_id: Str, today: Date) -> Hold? {
  if @waiting.get(driver_id) is some(waiting) and waiting.is_held(today) {
    return :alone(try waiting.alone_on)
  }

  (_, convoy) = try @place_of(driver_id)
  if convoy.holds(driver_id, today) { :in_convoy(convoy.arrangements.day) } else { none }
}

pub fn State.plan_of(self, driver_id: Str) -> Plan? {
  // The rules and the mutations both call this, so only these claims would notice a slip in it.
  claim if result is some(plan) { @has_trip(driver_id, plan) }
  claim if @is_valid() {
    every plan: Plan {
      if @has_trip(driver_id, plan) { result == plan }
    }
  }

  if @waiting.get(driver_id) is some(waiting) { return waiting.plan }
  (_, convoy) = try @place_of(driver_id)
  convoy.member(driver_id)?.plan
}

// Whether a driver is on the board with this plan, either waiting or in a convoy.
pub spec fn State.has_trip(self, driver_id: Str, plan: Plan) -> Bool {
  @waiting.row(driver_id)?.plan == plan or any id: Text {
    @convoys.row(id) is some(convoy)
      and any member in convoy.members { member.driver_id == driver_id and member.plan == plan }
  }
}

pub spec fn State.is_on_board(self, driver_id: Str) -> Bool {
  any plan: Plan { @has_trip(driver_id, plan) }
}

// Nobody's trip has been dropped, made up or altered, though it may have moved.
pub spec fn State.has_same_trips(self, earlier: State) -> Bool {
  every id: Text {
    every plan: Plan { @has_trip(id, plan) == earlier.has_trip(id, plan) }
  }
}
