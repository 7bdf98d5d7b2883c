// What each action should do to the plain board, written from NOTES.md. Each method returns false,
// and changes nothing, if the action should be refused.
import ../share/days { march }
import ../share/parties { Reason, Setback }
import ../share/progress { Ending }
import ./people { Loss }
import ./plain_board { PlainBoard, PlainConvoy, PlainTrip }

// One driver's part in one departure.
pub data PlainCrossing { name: Text, day: Int, due: Int, ending: Ending? = none }

// It has one track, which can be closed.
pub data PlainRoadhouse {
  board: PlainBoard = PlainBoard {},
  is_closed: Bool = false,
  logbook: List<PlainConvoy> = [],
  setbacks: Map<Text, Setback> = Map(),
  crossings: List<PlainCrossing> = [],
}

pub fn PlainRoadhouse.trip_of(self, name: Str) -> PlainTrip? {
  (@board.waiting + @board.convoys.flat_map(it => it.trips)).first_where(it => it.name == name)
}

pub fn PlainRoadhouse.convoy_of(self, name: Str) -> Size? {
  @board.convoys.find_where(convoy => convoy.trips.any(it => it.name == name))
}

// They may be out on the track, so only the mechanic can let them go.
pub fn PlainRoadhouse.is_held(self, name: Str) -> Bool {
  if @board.is_held_alone(name) { return true }
  convoy = @board.convoys[@convoy_of(name) else return false]
  accepted = convoy.trips.filter(it => it.has_accepted).map(it => it.name)
  @board.today > convoy.day and accepted.size > 1 and accepted.has(name)
}

// Enters a trip or changes it.
pub fn PlainRoadhouse.put_up(edit self, trip: PlainTrip) -> Bool {
  if @is_held(trip.name) or @is_out(trip.name) { return false }
  at = @convoy_of(trip.name) else {
    @forget(trip.name)
    @board.waiting.push(trip)
    return true
  }

  edit convoy = @board.convoys[at]
  if not trip.can_leave(convoy.route, convoy.day) { return false }
  for edit it in convoy.trips {
    if it.name == trip.name { it = PlainTrip { ..trip, has_accepted: it.has_accepted } }
  }

  true
}

// What the mechanic has to be told before disabling them.
pub fn PlainRoadhouse.loss_of(self, name: Str) -> Loss {
  if @is_out(name) { return :own_report }
  if @convoy_of(name) is some(at) and @board.convoys[at].trips.size == 2 { return :trip_and_convoy }
  if @trip_of(name) is none { :no_trip } else { :trip }
}

// Disabling a driver does the same.
pub fn PlainRoadhouse.withdraw(edit self, name: Str) -> Bool {
  if @is_held(name) { return false }
  @forget(name)
  true
}

fn PlainRoadhouse.forget(edit self, name: Str) {
  @board.waiting.retain(it => it.name != name)
  _ = @setbacks.swap_remove(name)
  _ = @board.going_alone.swap_remove(name)
  at = @convoy_of(name) else return
  @board.convoys[at].trips.retain(it => it.name != name)
  if @board.convoys[at].trips.size == 1 { @break_up(at, :others_left) }
}

// The driver leaves their convoy and stays on the board. There's no reason if it's their own doing.
pub fn PlainRoadhouse.take_out(edit self, name: Str, reason: Reason?) -> Bool {
  if reason is none and @is_held(name) { return false }
  day = @board.convoys[@convoy_of(name) else return false].day
  trip = @trip_of(name) else never
  @forget(name)
  @send_back(trip, day, reason)
  true
}

pub fn PlainRoadhouse.accept(edit self, name: Str) -> Bool {
  edit convoy = @board.convoys[@convoy_of(name) else return false]
  if convoy.day < @board.today { return false }
  for edit it in convoy.trips {
    if it.name == name { it.has_accepted = true }
  }

  true
}

fn PlainRoadhouse.is_unaccounted_for(self, name: Str, still_here: [Text]) -> Bool {
  @board.going_alone.get(name) == @board.today and not still_here.has(name)
}

pub fn PlainRoadhouse.confirm(edit self, names: [Text], day: Int, still_here: [Text]) -> Bool {
  if names.any(name => @is_unaccounted_for(name, still_here)) { return false }
  trips = @board.waiting.filter(it => names.has(it.name))
  if trips.size < 2 or day < @board.today { return false }
  route = copy trips[0].route
  if not trips.all(it => it.can_leave(route, day)) { return false }
  for name in names { @forget(name) }
  @board.convoys.push(PlainConvoy { route, day, trips })
  true
}

// Adds a waiting driver to the convoy that `host` is in.
pub fn PlainRoadhouse.add(edit self, name: Str, host: Str, still_here: [Text]) -> Bool {
  if @is_held(name) or @is_unaccounted_for(name, still_here) { return false }
  trip = copy @board.waiting.first_where(it => it.name == name) else return false
  edit convoy = @board.convoys[@convoy_of(host) else return false]
  if convoy.day < @board.today or not trip.can_leave(convoy.route, convoy.day) { return false }
  convoy.trips.push(trip)
  @board.waiting.retain(it => it.name != name)
  _ = @setbacks.swap_remove(name)
  _ = @board.going_alone.swap_remove(name)
  true
}

pub fn PlainRoadhouse.move(edit self, name: Str, day: Int) -> Bool {
  edit convoy = @board.convoys[@convoy_of(name) else return false]
  if day < @board.today or not convoy.trips.all(it => it.can_leave(convoy.route, day)) {
    return false
  }

  if day != convoy.day {
    for edit it in convoy.trips { it.has_accepted = false }
  }

  convoy.day = day
  true
}

// The weeks' convoys leave at dawn, and their steps are taken in the evening.
pub fn PlainRoadhouse.may_have_left(self, convoy: PlainConvoy) -> Bool {
  convoy.day <= @board.today and convoy.trips.count(it => it.has_accepted) > 1
}

// A convoy stays where it is if it may have left, or if any of its drivers can't wait that long.
pub fn PlainRoadhouse.put_off(edit self, day: Int) -> Bool {
  if day <= @board.today or day > @board.today + 90 { return false }
  for at in 0..@board.convoys.size {
    if @may_have_left(@board.convoys[at]) { continue }
    edit convoy = @board.convoys[at]
    if convoy.day >= day or convoy.trips.any(it => it.last < day) { continue }
    convoy.day = day
    for edit it in convoy.trips { it.has_accepted = false }
  }

  true
}

pub fn PlainRoadhouse.call_off(edit self, name: Str) -> Bool {
  @break_up(@convoy_of(name) else return false, :called_off)
  true
}

pub fn PlainRoadhouse.depart(edit self, name: Str, due: Int, left_before_closure: Bool) -> Bool {
  at = @convoy_of(name) else return false
  convoy = copy @board.convoys[at]
  leaving = convoy.trips.filter(it => it.has_accepted)
  if leaving.size < 2 or convoy.day > @board.today { return false }
  if @is_closed and convoy.day == @board.today and not left_before_closure { return false }
  if due < convoy.day or due > convoy.day + 30 { return false }
  @logbook.push(PlainConvoy { ..convoy, trips: leaving })
  for it in leaving {
    @crossings.push(PlainCrossing { name: it.name, day: convoy.day, due })
  }

  @board.convoys[at].trips.retain(it => not it.has_accepted)
  @break_up(at, :left_behind)
  true
}

pub fn PlainRoadhouse.is_out(self, name: Str) -> Bool {
  @crossings.any(it => it.name == name and it.ending is none)
}

// `at` is a place in `crossings`.
pub fn PlainRoadhouse.report(edit self, at: Size, ending: Ending) -> Bool {
  if @crossings[at].ending is not none { return false }
  @crossings[at].ending = ending
  true
}

pub fn PlainRoadhouse.undo(edit self, at: Size) -> Bool {
  name = copy @crossings[at].name
  has_left_again = @crossings[at + 1..].any(it => it.name == name)
  if @crossings[at].ending is none or has_left_again or @trip_of(name) is not none { return false }
  @crossings[at].ending = none
  true
}

pub fn PlainRoadhouse.set_due(edit self, at: Size, due: Int) -> Bool {
  if @crossings[at].ending is not none or due < @board.today or due > @board.today + 30 {
    return false
  }

  @crossings[at].due = due
  true
}

pub fn PlainRoadhouse.go_alone(edit self, name: Str, day: Int) -> Bool {
  trip = @board.waiting.first_where(it => it.name == name) else return false
  if @is_held(name) or day < @board.today or day < trip.first or day > trip.last { return false }
  @board.going_alone[name] = day
  true
}

pub fn PlainRoadhouse.take_back(edit self, name: Str) -> Bool {
  if @is_held(name) { return false }
  @board.going_alone.swap_remove(name) is not none
}

pub fn PlainRoadhouse.mark_stayed(edit self, name: Str) -> Bool {
  if not @board.is_held_alone(name) { return false }
  @board.going_alone.swap_remove(name) is not none
}

pub fn PlainRoadhouse.depart_alone(
  edit self,
  name: Str,
  due: Int,
  left_before_closure: Bool,
) -> Bool {
  day = copy @board.going_alone.get(name) else return false
  if day > @board.today or due < day or due > day + 30 { return false }
  if @is_closed and day == @board.today and not left_before_closure { return false }
  trip = @trip_of(name) else never
  @forget(name)
  @logbook.push(PlainConvoy { route: trip.route, day, trips: [trip] })
  @crossings.push(PlainCrossing { name, day, due })
  true
}

pub fn PlainRoadhouse.clear(edit self, name: Str) -> Bool {
  if @is_held(name) or not @board.waiting.any(it => it.name == name) { return false }
  @forget(name)
  true
}

fn PlainRoadhouse.break_up(edit self, at: Size, reason: Reason) {
  convoy = @board.convoys.remove(at)
  for trip in convoy.trips { @send_back(trip, convoy.day, reason) }
}

fn PlainRoadhouse.send_back(edit self, trip: PlainTrip, day: Int, reason: Reason?) {
  @board.waiting.push(PlainTrip { ..trip, has_accepted: false })
  if reason is some(it) {
    @setbacks[trip.name] = Setback { day: march(day), reason: it }
  }
}
