// Five drivers and a mechanic do whatever is drawn, both to the server and to a plain version of
// it. After each step, the two have to agree on whether it was refused and on all that's shown, and
// the board has to keep the brief's rules.
import calls { Edit, Seen }
import random
import extra/data_table { Query }
import server/scenarios { Reply, TestClient, wait }
import ../share/days { march }
import ../share/geography { Track }
import ../share/parties { Board, Party, at_dawn }
import ../share/plans { plan_for }
import ../share/progress { Ending, Progress }
import ./account { joined, signed_in }
import ./convoys
import ./departures
import ./going_alone
import ./logbook
import ./main { play }
import ./places
import ./plain_board { PlainTrip, as_plain_outlook, as_plain_parties, of_march }
import ./plain_roadhouse { PlainRoadhouse }
import ./putting_off { Listed }
import ./reports
import ./scenes { Scene, as_lone, birdsville, departure_of, place_of, plan_of, set_scene }
import ./tracks
import ./trips
import ./watch
import ./workshop
import ./board
import ./outlook
import ./people

with scenarios

// `who` is the driver who acts, or whose trip, party or crossing the mechanic acts on.
data Step { who: Who, act: Act }

type Who = ann | bo | cy | di | eve

const names: List<Text> = ["Ann", "Bo", "Cy", "Di", "Eve"]

type Act =
  | put_up(days_ahead: DaysAhead, spare_days: SpareDays, way: Way)
  | take_wait(offer: Position)
  | withdraw
  | accept
  | give_up
  | confirm(days_ahead: DaysAhead, ticked: Ticked, still_here: StillHere)
  | add(convoy: Position, still_here: StillHere)
  | take_out
  | move(days_ahead: DaysAhead)
  | put_off(until: Until)
  | call_off
  | depart(due: Due, left_before_closure: Bool)
  | go_alone(days_ahead: DaysAheadOrYesterday)
  | take_back
  | depart_alone(due: Due, left_before_closure: Bool)
  | mark_stayed
  | report(crossing: Which, reporter: Reporter, ending: Ending)
  | undo(crossing: Which)
  | set_due(crossing: Which, due: Due)
  | clear
  | disable
  | close_or_open
  | sleep

type DaysAhead = Int where 0 <= it <= 2
type DaysAheadOrYesterday = Int where -1 <= it <= 2
type SpareDays = Int where 0 <= it <= 3  // from a trip's first day to its last
type Position = Int where 0 <= it <= 2   // among those shown, going round again if there are fewer
type Way = north | south
type Ticked = everyone | all_but_them
type Which = latest | first
type Reporter = mechanic | driver

// It's counted from the leaving day, or for a new due day, from today.
table Due     | days: Int {
  too_early   | -1
  same_day    | 0
  next_day    | 1
  in_two_days | 2
  at_limit    | 30
  too_late    | 31
}

table Until     | days_ahead: Int {
  today         | 0
  tomorrow      | 1
  in_two_days   | 2
  in_three_days | 3
  too_late      | 91
}

// The drivers who the mechanic says are still here, whether or not they were to go alone.
type StillHere = nobody | just_them | everyone

fn StillHere.among(self, drivers: [Text], who: Int) -> List<Text> {
  match self {
    :nobody => []
    :just_them => [drivers[who]]
    :everyone => drivers
  }
}

const put_up_from_today: Act = :put_up(days_ahead: 0, spare_days: 2, way: :north)
const confirm_for_today: Act = :confirm(days_ahead: 0, ticked: :everyone, still_here: :nobody)

const one_of_each_kind: List<Act> = [
  put_up_from_today,
  :take_wait(offer: 0),
  :withdraw,
  :accept,
  :give_up,
  confirm_for_today,
  :add(convoy: 0, still_here: :nobody),
  :take_out,
  :move(days_ahead: 0),
  :put_off(until: :tomorrow),
  :call_off,
  :depart(due: :at_limit, left_before_closure: true),
  :go_alone(days_ahead: 0),
  :take_back,
  :depart_alone(due: :at_limit, left_before_closure: true),
  :mark_stayed,
  :report(crossing: :latest, reporter: :mechanic, ending: :arrived),
  :undo(crossing: :latest),
  :set_due(crossing: :latest, due: :at_limit),
  :clear,
  :disable,
  :close_or_open,
  :sleep,
]

test "no kind of act is left out of the list" (act: Act) {
  expect one_of_each_kind.count(it => it.name == act.name) == 1
}

type Week {
  scene: Scene,
  drivers: List<TestClient>,
  ids: List<Text>,
  board: Board,
  plain: PlainRoadhouse = PlainRoadhouse {},
  departure_ids: List<Text> = [],  // one for each of the plain version's crossings
}

// Starting with a convoy that's ready to leave lets a short run reach every kind of step.
fn Week.new() -> Week {
  scene = set_scene()
  drivers = names.map(name => joined(name))
  ids = drivers.map(client => client.send(Server.account.my_id()))
  var week = Week { board: scene.mick.send(Server.board.show()), scene, drivers, ids }
  for (who, act) in [
    (Who.ann, put_up_from_today),
    (Who.bo, put_up_from_today),
    (Who.cy, put_up_from_today),
    (Who.ann, confirm_for_today),
    (:ann, :accept),
    (:bo, :accept),
    (Who.di, put_up_from_today),
  ] {
    expect week.take_step(who, act)
  }

  week
}

// Returns whether the step did anything. It may be refused, but never by `State.rules`, which would
// be a 500.
fn Week.take_step(edit self, who: Who, act: Act) -> Bool {
  outcome = @try_step(Int(who), act)
  if outcome is some((reply, is_allowed)) {
    expect reply.status() == if is_allowed { 200 } else { 400 }
  }

  for it in @plain.crossings[@departure_ids.size..] {
    @departure_ids.push(departure_of(@drivers[names.find(it.name) else never]))
  }

  before = replace(edit @board, @scene.mick.send(Server.board.show()))
  check_board(@board)
  @compare_with_plain(Int(who))

  // Neither time nor an outsider changes a confirmed convoy, unless it's one of those put off.
  for party in confirmed(before) {
    if act is :put_off(until) and party.day < march(@plain.board.today + until.days_ahead) {
      continue
    }

    if act is :sleep | :close_or_open or (act is not :add(_, _) and not party.has(@ids[Int(who)])) {
      expect @board.parties.has(party)
    }
  }

  act is :sleep or outcome?.1 == true
}

// Gives the server's reply, and whether the plain version allowed the step. It's none if there's
// nothing for the step to act on.
fn Week.try_step(edit self, who: Int, act: Act) -> (Reply, Bool)? {
  today = @plain.board.today
  match act {
    :put_up(days_ahead, spare_days, way) =>
      @put_up(who, way, today + days_ahead, today + days_ahead + spare_days)
    :take_wait(offer) => @take_wait(who, offer)
    :withdraw => @withdraw(who)
    :go_alone(_) | :take_back | :depart_alone(_, _) | :mark_stayed => @act_alone(who, act)
    :report(which, _, _) | :undo(which) | :set_due(which, _) => @act_on_crossing(who, which, act)
    :put_off(until) => @put_off(today + until.days_ahead)
    :clear => @clear(who)
    :disable => @disable(who)
    :close_or_open => @close_or_open()
    :sleep => {
      @sleep()
      none
    }
    else => @act_on_party(who, act)
  }
}

fn Week.sleep(edit self) {
  wait(24h, jumps: 2)
  @plain.board.today += 1

  // A long run outlasts a session.
  if @plain.board.today % 7 == 0 {
    (@scene.mick, @drivers) = (signed_in("Mick"), names.map(name => signed_in(name)))
  }
}

fn Week.put_up(edit self, who: Int, way: Way, first: Int, last: Int) -> (Reply, Bool) {
  client = @drivers[who]
  route = if way is :south { @scene.south } else { @scene.north }
  plan = plan_for(route, first, last)
  reply = match client.send(Server.trips.my_plan()) {
    some(saved) => client.post_call(Server.trips.change(Edit.of(saved, plan)))
    none => client.post_call(Server.trips.enter(plan))
  }

  (reply, @plain.put_up(PlainTrip { name: names[who], route, first, last }))
}

// The driver presses one of the buttons on their screen, and has to get what it promised.
fn Week.take_wait(edit self, who: Int, position: Position) -> (Reply, Bool)? {
  (client, name) = (@drivers[who], names[who])
  offers = (try client.send(Server.outlook.mine())).offers.filter(it => it.wait.days > 0)
  if offers.is_empty() { return none }
  offer = offers[position % offers.size]
  reply = client.post_call(Server.trips.wait_until(Seen.of(plan_of(client)), offer.wait.until))

  party = client.send(Server.outlook.mine())?.party else never
  expect party.drivers.map(it => it.name).filter(it => it != name) == offer.companions
  if offer.wait.is_for_convoy {
    expect party.standing is :alone(some(wait)) and wait.days == 0
  }

  trip = @plain.trip_of(name) else never
  (reply, @plain.put_up(PlainTrip { ..trip, last: trip.last + offer.wait.days }))
}

fn Week.withdraw(edit self, who: Int) -> (Reply, Bool)? {
  plan = try @drivers[who].send(Server.trips.my_plan())
  (@drivers[who].post_call(Server.trips.withdraw(Seen.of(plan))), @plain.withdraw(names[who]))
}

fn Week.act_on_crossing(edit self, who: Int, which: Which, act: Act) -> (Reply, Bool)? {
  at = try match which {
    :first => @plain.crossings.find_where(it => it.name == names[who])
    :latest => @plain.crossings.find_last_where(it => it.name == names[who])
  }

  mick = @scene.mick
  if act is :report(_, reporter, ending) {
    client = if reporter is :mechanic { mick } else { @drivers[who] }
    reporting = Server.reports.report(@departure_ids[at], @ids[who], ending)
    return (client.post_call(reporting), @plain.report(at, ending))
  }

  logged = mick.send(Server.logbook.manifest(@departure_ids[at])).drivers
  seen = Seen.of(logged.first_where(it => it.driver.id == @ids[who])?.revision else never)
  match act {
    :undo(_) => (mick.post_call(Server.reports.undo(seen)), @plain.undo(at))
    :set_due(_, due) => {
      day = @plain.board.today + due.days
      (mick.post_call(Server.reports.set_due(seen, march(day), "Rang")), @plain.set_due(at, day))
    }
    else => never
  }
}

fn Week.act_alone(edit self, who: Int, act: Act) -> (Reply, Bool)? {
  (client, mick, name) = (@drivers[who], @scene.mick, names[who])
  plan = try client.send(Server.trips.my_plan())
  chosen = copy @plain.board.going_alone.get(name) else @plain.board.today
  match act {
    :go_alone(days_ahead) => {
      day = @plain.board.today + days_ahead
      (
        client.post_call(Server.going_alone.choose(Seen.of(plan), march(day))),
        @plain.go_alone(name, day),
      )
    }
    :take_back => (
      client.post_call(Server.going_alone.take_back(Seen.of(march(chosen)))),
      @plain.take_back(name),
    )
    :mark_stayed => (
      mick.post_call(Server.going_alone.mark_stayed(as_lone(client, chosen))),
      @plain.mark_stayed(name),
    )
    :depart_alone(due, left_before_closure) => {
      day = chosen + due.days
      marking =
        Server.departures.mark_alone(as_lone(client, chosen), march(day), left_before_closure)
      (mick.post_call(marking), @plain.depart_alone(name, day, left_before_closure))
    }
    else => never
  }
}

// Every convoy is sent, and not just those that were listed, so the server has to choose too.
fn Week.put_off(edit self, day: Int) -> (Reply, Bool) {
  (mick, track_id) = (@scene.mick, @scene.north.track_id)
  if @plain.board.today < day <= @plain.board.today + 90 {
    expect mick.send(Server.putting_off.list(track_id, march(day)))
        .map(
          it => (of_march(it.day), it.drivers.sorted(), it.cannot_wait.sorted(), it.may_have_left)
        )
        .sorted()
      == @plain.board.convoys
        .filter(it => it.day < day)
        .map(
          convoy => (
            convoy.day,
            convoy.trips.map(it => it.name).sorted(),
            convoy.trips.filter(it => it.last < day).map(it => it.name).sorted(),
            @plain.may_have_left(convoy),
          )
        )
        .sorted()
  }

  listed = confirmed(@board).map(it => Listed { id: it.id, day: it.day })
  (mick.post_call(Server.putting_off.save(track_id, march(day), listed)), @plain.put_off(day))
}

fn Week.clear(edit self, who: Int) -> (Reply, Bool)? {
  shown = @board.parties.flat_map(it => it.drivers) + @scene.mick.send(Server.workshop.lapsed())
  driver = try shown.first_where(it => it.id == @ids[who])
  (@scene.mick.post_call(Server.workshop.clear_trip(Seen.of(driver))), @plain.clear(names[who]))
}

// They're let back in at once, which doesn't bring their trip back.
fn Week.disable(edit self, who: Int) -> (Reply, Bool) {
  told = @plain.loss_of(names[who])
  reply = @scene.mick.post_call(Server.people.set_disabled(@ids[who], true, told))
  if not @plain.withdraw(names[who]) { return (reply, false) }
  @scene.mick.send(Server.people.set_disabled(@ids[who], false))
  @drivers[who] = signed_in(names[who])
  (reply, true)
}

fn Week.close_or_open(edit self) -> (Reply, Bool) {
  saved = Track { ..birdsville, is_closed: @plain.is_closed }
  @plain.is_closed = not @plain.is_closed
  change = Edit.of(saved, Track { ..saved, is_closed: @plain.is_closed })
  (@scene.mick.post_call(Server.tracks.update(@scene.north.track_id, change)), true)
}

fn Week.act_on_party(edit self, who: Int, act: Act) -> (Reply, Bool)? {
  (client, mick, id, name) = (@drivers[who], @scene.mick, @ids[who], names[who])
  party = copy (try @board.parties.first_where(it => it.has(id)))
  (seen, today) = (Seen.of(party), @plain.board.today)
  match (act, party.standing) {
    (:accept, :confirmed(_)) =>
      (client.post_call(Server.places.accept(place_of(client))), @plain.accept(name))
    (:give_up, :confirmed(_)) =>
      (client.post_call(Server.places.give_up(place_of(client))), @plain.take_out(name, none))
    (:confirm(days_ahead, ticked, here), _) => {
      (going, day) =
        (party.drivers.filter(it => ticked is :everyone or it.id != id), today + days_ahead)
      confirming =
        Server.workshop.confirm(seen, going.map(it => it.id), at_dawn(day), here.among(@ids, who))
      (
        mick.post_call(confirming),
        @plain.confirm(going.map(it => it.name), day, here.among(names, who)),
      )
    }
    (:add(position, here), _) => {
      hosts = confirmed(@board)
      host = try hosts.get(position % max(hosts.size, 1))
      adding = Server.convoys.add_driver(Seen.of(host), id, here.among(@ids, who))
      (mick.post_call(adding), @plain.add(name, host.drivers[0].name, here.among(names, who)))
    }
    (:take_out, _) =>
      (mick.post_call(Server.convoys.take_out(seen, id)), @plain.take_out(name, :taken_out))
    (:move(days_ahead), :confirmed(was)) => {
      moving = Server.convoys.rearrange(party.id, Edit.of(was, at_dawn(today + days_ahead)))
      (mick.post_call(moving), @plain.move(name, today + days_ahead))
    }
    (:call_off, _) => (mick.post_call(Server.convoys.call_off(seen)), @plain.call_off(name))
    (:depart(due, left_before_closure), _) => {
      day = of_march(party.day) + due.days
      marking = Server.departures.mark(seen, march(day), left_before_closure)
      (mick.post_call(marking), @plain.depart(name, day, left_before_closure))
    }
    else => none
  }
}

fn Week.compare_with_plain(self, who: Int) {
  plain = @plain.board
  expect @board.today == march(plain.today) and @board.is_closed(@scene.north) == @plain.is_closed
  expect as_plain_parties(@board.parties) == plain.parties()
  expect @scene.mick.send(Server.workshop.lapsed()).map(it => it.name).sorted()
    == plain.waiting
      .filter(it => it.last < plain.today and not plain.is_held_alone(it.name))
      .map(it => it.name)
      .sorted()

  outlook = @drivers[who].send(Server.outlook.mine())
  expect outlook.map(it => as_plain_outlook(it.party, it.offers)) == plain.outlook(names[who])
  expect @drivers[who].send(Server.places.my_setback()) == @plain.setbacks.get(names[who])

  expect @scene.mick.send(Server.going_alone.list())
      .map(it => (it.driver.name, of_march(it.day)))
      .sorted()
    == plain.going_alone.map((name, day) => (copy name, day)).sorted()
  out = @plain.crossings.filter(it => it.ending is none)
  expect @scene.mick.send(Server.watch.list())
      .map(it => (of_march(it.progress.due), it.driver.name, of_march(it.left)))
    == out.map(it => (it.due, it.name, it.day)).sorted()
  expect @scene.mick.send(Server.watch.overdue_count()) == out.count(it => it.due < plain.today)

  last = @drivers[who].send(Server.departures.my_last())
  crossing = @plain.crossings.last_where(it => it.name == names[who])
  expect last?.day == crossing.map(it => march(it.day))
  expect last?.progress == crossing.map(it => Progress { due: march(it.due), ending: it.ending })
}

// The logbook is only added to, so it's enough to read it at the end.
fn Week.compare_logbook(self) {
  for at, crossing in @plain.crossings {
    shown = @scene.mick.send(Server.logbook.manifest(@departure_ids[at])).drivers
    expect shown.first_where(it => it.driver.name == crossing.name)?.progress
      == Progress { due: march(crossing.due), ending: crossing.ending }
  }

  logged = @scene.mick.send(Server.logbook.list(Query { page_size: 100 })).rows.map(
    it => (of_march(it.day), it.drivers.split_text(", ").list().map(name => Text(name)).sorted())
  )
  expect logged.sorted() == @plain.logbook.map(it => (it.day, logged_names(it.trips))).sorted()
}

fn logged_names(trips: [PlainTrip]) -> List<Text> {
  if trips is [lone] { ["{lone.name} (went alone)"] } else { trips.map(it => it.name).sorted() }
}

fn confirmed(board: Board) -> List<Party> {
  board.parties.filter(it => it.standing is :confirmed(_))
}

fn check_board(board: Board) {
  ids = board.parties.flat_map(party => party.drivers.map(it => it.id))
  expect Set.of(ids).size == ids.size
  for party in board.parties {
    expect (party.drivers.size == 1) == (party.standing is :alone(_))
    for driver in party.drivers {
      expect driver.plan.route == party.route
      expect driver.plan.window.earliest <= party.day <= driver.plan.window.latest
    }
  }
}

test "whatever anyone does, the board keeps the brief's rules" (steps: List<Step>) {
  set_time_limit(2m)
  play(() => {
    var week = Week()
    for step in steps[..min(steps.size, 25)] { _ = week.take_step(step.who, step.act) }
    week.compare_logbook()
  })
}

// Ann has accepted a place for yesterday, Cy has one but hasn't, and Di is waiting.
test "each kind of step goes as the plain version does, once a convoy's day has passed" {
  set_time_limit(2m)
  play(() => {
    var week = Week()
    week.sleep()
    _ = week.take_step(each(:ann, :cy, :di), each(one_of_each_kind))
    _ = week.take_step(:bo, :depart(due: :next_day, left_before_closure: false))
    week.compare_logbook()
  })
}

// Di was to go alone yesterday, Bo is out, and Ann has reported in.
test "each kind of step goes as the plain version does, once drivers have left" {
  set_time_limit(2m)
  play(() => {
    var week = Week()
    expect week.take_step(:di, :go_alone(days_ahead: 0))
    expect week.take_step(:ann, :depart(due: :same_day, left_before_closure: false))
    expect week.take_step(
      :ann,
      :report(crossing: :latest, reporter: :mechanic, ending: :turned_back),
    )
    expect week.take_step(:ann, :sleep)

    _ = week.take_step(each(:ann, :bo, :di), each(one_of_each_kind))
    _ = week.take_step(:di, :depart_alone(due: :next_day, left_before_closure: false))
    week.compare_logbook()
  })
}

// Di and Eve are suggested together. Each may have said that they'll go alone, today or tomorrow.
test "a place is given as the plain version gives it, whoever is going alone and is said to be here" {
  set_time_limit(2m)
  play(() => {
    var week = Week()
    expect week.take_step(:eve, put_up_from_today)
    for who in [Who.di, :eve] {
      if each(none, some(0), some(1)) is some(days_ahead) {
        expect week.take_step(who, :go_alone(days_ahead))
      }
    }

    here = each(StillHere.all)
    placing: Act = each(
      :add(convoy: 0, still_here: here),
      :confirm(days_ahead: 0, ticked: :everyone, still_here: here),
    )
    _ = week.take_step(:di, placing)
  })
}

// This leans toward the usual choices. For instance, most trips go north, so they can be gathered.
fn drawn_act(edit rng: random.Rng) -> Act {
  (days_ahead, position, left_before_closure) = (rng.below(3), rng.below(3), rng.below(2) == 0)
  (due, here) = (drawn_from(edit rng, Due.all), drawn_from(edit rng, StillHere.all))
  way: Way = if rng.below(10) == 0 { :south } else { :north }
  ticked: Ticked = if rng.below(4) == 0 { :all_but_them } else { :everyone }
  which: Which = if rng.below(4) == 0 { :first } else { :latest }
  until: Until = if rng.below(2) == 0 { drawn_from(edit rng, Until.all) } else { :tomorrow }
  kind = drawn_from(edit rng, one_of_each_kind)
  match kind {
    :put_up(_, _, _) => :put_up(days_ahead, rng.below(4), way)
    :take_wait(_) => :take_wait(position)
    :confirm(_, _, _) => :confirm(days_ahead, ticked, here)
    :add(_, _) => :add(position, here)
    :move(_) => :move(days_ahead)
    :put_off(_) => :put_off(until)
    :depart(_, _) => :depart(due, left_before_closure)
    :go_alone(_) => :go_alone(rng.below(4) - 1)
    :depart_alone(_, _) => :depart_alone(due, left_before_closure)
    :report(_, _, _) =>
      :report(which, drawn_from(edit rng, Reporter.all), drawn_from(edit rng, Ending.all))
    :undo(_) => :undo(which)
    :set_due(_, _) => :set_due(which, due)
    else => kind
  }
}

fn drawn_from<T: Copy + Owned>(edit rng: random.Rng, choices: [T]) -> T {
  rng.choice(choices) else never
}

// The chance, out of 100, that a drawn step is taken. Left to itself, a long run keeps the board
// nearly empty, so this favors the steps that lead to a departure.
fn Week.odds_of(self, who: Who, act: Act) -> Int {
  name = names[Int(who)]
  match (act, @plain.board.party_of(name)?.standing) {
    (:put_up(_, _, _), none) => if @plain.is_out(name) { 5 } else { 50 }
    (:report(_, _, _), none) => 25
    (:go_alone(_), some(:alone(_) | :suggested)) => 25
    (:depart_alone(_, _) | :undo(_) | :set_due(_, _), _) => 8
    (:take_back | :mark_stayed, _) => 12
    (:take_wait(_), some(:alone(some(_)))) => 100
    (:confirm(_, _, _), some(:suggested)) | (:add(_, _), some(:alone(_))) => 50
    (:accept | :depart(_, _), some(:confirmed)) => 50
    (:move(_) | :put_off(_), some(:confirmed)) => 15
    (:put_up(_, _, _) | :give_up | :take_out | :call_off, some(:confirmed)) | (:sleep, _) => 5
    else => 2
  }
}

test "a long stretch of days has every kind of step, and goes as the plain version does" {
  set_time_limit(2m)
  play(() => {
    var week = Week(), rng = random.new(each(1, 2, 3))
    var done = 0, yet_to_do = one_of_each_kind.map(it => Text(it.name))
    while done < 300 or (done < 900 and not yet_to_do.is_empty()) {
      (who, act) = (drawn_from(edit rng, Who.all), drawn_act(edit rng))
      if rng.below(100) < week.odds_of(who, act) and week.take_step(who, act) {
        done += 1
        yet_to_do.retain(it => it != act.name)
      }
    }

    week.compare_logbook()
    expect yet_to_do == []
  })
}
