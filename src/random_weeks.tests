// Five drivers and a mechanic do whatever is drawn, both to the server and to a plain version of
// it. After each step, the two have to agree on whether it was refused and on all that's shown, and
// the board has to keep the brief's rules.
import calls { Edit, Seen }
import random
import extra/data_table { Query }
import server/scenarios { Reply, TestClient, wait }
import ../share/days { march }
import ../share/geography { Track }
import ../share/parties { Board, Party, at_dawn }
import ../share/plans { plan_for }
import ../share/progress { Ending, Progress }
import ./account { joined, signed_in }
import ./convoys
import ./departures
import ./going_alone
import ./logbook
import ./main { play }
import ./places
import ./plain_board { PlainTrip, as_plain_outlook, as_plain_parties, of_march }
import ./plain_roadhouse { PlainRoadhouse }
import ./putting_off { Listed }
import ./reports
import ./scenes { Scene, as_lone, birdsville, departure_of, place_of, plan_of, set_scene }
import ./tracks
import ./trips
import ./watch
import ./workshop
import ./board
import ./outlook
import ./people

with scenarios

type Act =
  | put_up
  | take_wait
  | withdraw
  | accept
  | give_up
  | confirm
  | add
  | take_out
  | move
  | put_off
  | call_off
  | depart
  | go_alone
  | take_back
  | depart_alone
  | mark_stayed
  | report
  | undo
  | set_due
  | clear
  | disable
  | close_or_open
  | sleep

// `who` is the driver who acts, or whose party the mechanic acts on. `start` and `length` give a
// trip's days, and settle any other choice that the step has.
data Step {
  act: Act,
  who: Int where 0 <= it < 5,
  start: Int where 0 <= it <= 2,
  length: Int where 0 <= it <= 3,
}

fn Step.days_until_due(self) -> Int { [1, 0, 30, -1, 2, 31][@start + @length] }
fn Step.day_put_off_to(self, today: Int) -> Int { today + [0, 1, 1, 2, 3, 91][@start + @length] }

// The drivers who the mechanic says are still here, whether or not they were to go alone.
fn Step.still_here(self) -> List<Int> {
  [0, 1, 2, 3, 4].filter(it => @length == 3 or (@length == 1 and it == @who))
}

const names: List<Text> = ["Ann", "Bo", "Cy", "Di", "Eve"]

type Week {
  scene: Scene,
  drivers: List<TestClient>,
  ids: List<Text>,
  board: Board,
  plain: PlainRoadhouse = PlainRoadhouse {},
  departure_ids: List<Text> = [],  // one for each of the plain version's crossings
}

// Starting with a convoy that's ready to leave lets a short run reach every kind of step.
fn Week.new() -> Week {
  scene = set_scene()
  drivers = names.map(name => joined(name))
  ids = drivers.map(client => client.send(Server.account.my_id()))
  var week = Week { board: scene.mick.send(Server.board.show()), scene, drivers, ids }
  for (act, who) in [
    (Act.put_up, 0),
    (:put_up, 1),
    (:put_up, 2),
    (:confirm, 0),
    (:accept, 0),
    (:accept, 1),
    (:put_up, 3),
  ] {
    expect week.take_step(Step { act, who, start: 0, length: 2 })
  }

  week
}

// Returns whether the step did anything. It may be refused, but never by `State.rules`, which would
// be a 500.
fn Week.take_step(edit self, step: Step) -> Bool {
  outcome = @try_step(step)
  if outcome is some((reply, is_allowed)) {
    expect reply.status() == if is_allowed { 200 } else { 400 }
  }

  for it in @plain.crossings[@departure_ids.size..] {
    @departure_ids.push(departure_of(@drivers[names.find(it.name) else never]))
  }

  before = replace(edit @board, @scene.mick.send(Server.board.show()))
  check_board(@board)
  @compare_with_plain(step.who)

  // Neither time nor an outsider changes a confirmed convoy, unless it's one of those put off.
  for party in confirmed(before) {
    if step.act is :put_off and party.day < march(step.day_put_off_to(@plain.board.today)) {
      continue
    }

    if step.act is :sleep | :close_or_open
        or (step.act is not :add and not party.has(@ids[step.who])) {
      expect @board.parties.has(party)
    }
  }

  step.act is :sleep or outcome?.1 == true
}

// Gives the server's reply, and whether the plain version allowed the step. It's none if there's
// nothing for the step to act on.
fn Week.try_step(edit self, step: Step) -> (Reply, Bool)? {
  match step.act {
    :put_up => @put_up(step)
    :take_wait => @take_wait(step)
    :withdraw => @withdraw(step.who)
    :go_alone | :take_back | :depart_alone | :mark_stayed => @act_alone(step)
    :report => @report(step)
    :undo | :set_due => @revise(step)
    :put_off => @put_off(step.day_put_off_to(@plain.board.today))
    :clear => @clear(step.who)
    :disable => @disable(step.who)
    :close_or_open => @close_or_open()
    :sleep => {
      @sleep()
      none
    }
    else => @act_on(copy (try @board.parties.first_where(it => it.has(@ids[step.who]))), step)
  }
}

fn Week.sleep(edit self) {
  wait(24h, jumps: 2)
  @plain.board.today += 1

  // A long run outlasts a session.
  if @plain.board.today % 7 == 0 {
    (@scene.mick, @drivers) = (signed_in("Mick"), names.map(name => signed_in(name)))
  }
}

fn Week.put_up(edit self, step: Step) -> (Reply, Bool) {
  client = @drivers[step.who]
  route = if step.who >= 3 and step.length == 0 { @scene.south } else { @scene.north }
  first = @plain.board.today + step.start
  plan = plan_for(route, first, first + step.length)
  reply = match client.send(Server.trips.my_plan()) {
    some(saved) => client.post_call(Server.trips.change(Edit.of(saved, plan)))
    none => client.post_call(Server.trips.enter(plan))
  }

  (
    reply,
    @plain.put_up(PlainTrip { name: names[step.who], route, first, last: first + step.length }),
  )
}

// The driver presses one of the buttons on their screen, and has to get what it promised.
fn Week.take_wait(edit self, step: Step) -> (Reply, Bool)? {
  (client, name) = (@drivers[step.who], names[step.who])
  offers = (try client.send(Server.outlook.mine())).offers.filter(it => it.wait.days > 0)
  if offers.is_empty() { return none }
  offer = offers[step.start % offers.size]
  reply = client.post_call(Server.trips.wait_until(Seen.of(plan_of(client)), offer.wait.until))

  party = client.send(Server.outlook.mine())?.party else never
  expect party.drivers.map(it => it.name).filter(it => it != name) == offer.companions
  if offer.wait.is_for_convoy {
    expect party.standing is :alone(some(wait)) and wait.days == 0
  }

  trip = @plain.trip_of(name) else never
  (reply, @plain.put_up(PlainTrip { ..trip, last: trip.last + offer.wait.days }))
}

fn Week.withdraw(edit self, who: Int) -> (Reply, Bool)? {
  plan = try @drivers[who].send(Server.trips.my_plan())
  (@drivers[who].post_call(Server.trips.withdraw(Seen.of(plan))), @plain.withdraw(names[who]))
}

// It's mostly the driver's latest crossing, and now and then their first.
fn Week.crossing_for(self, step: Step) -> Size? {
  name = names[step.who]
  if step.length == 0 { return @plain.crossings.find_where(it => it.name == name) }
  @plain.crossings.find_last_where(it => it.name == name)
}

fn Week.report(edit self, step: Step) -> (Reply, Bool)? {
  (at, ending) = (try @crossing_for(step), Ending.all[step.length % 2])
  reporter = if step.start == 0 { @scene.mick } else { @drivers[step.who] }
  reporting = Server.reports.report(@departure_ids[at], @ids[step.who], ending)
  (reporter.post_call(reporting), @plain.report(at, ending))
}

fn Week.revise(edit self, step: Step) -> (Reply, Bool)? {
  (at, mick) = (try @crossing_for(step), @scene.mick)
  logged = mick.send(Server.logbook.manifest(@departure_ids[at])).drivers
  seen = Seen.of(logged.first_where(it => it.driver.id == @ids[step.who])?.revision else never)
  if step.act is :undo {
    return (mick.post_call(Server.reports.undo(seen)), @plain.undo(at))
  }

  due = @plain.board.today + step.days_until_due()
  (mick.post_call(Server.reports.set_due(seen, march(due), "Rang")), @plain.set_due(at, due))
}

fn Week.act_alone(edit self, step: Step) -> (Reply, Bool)? {
  (client, mick, name) = (@drivers[step.who], @scene.mick, names[step.who])
  plan = try client.send(Server.trips.my_plan())
  chosen = copy @plain.board.going_alone.get(name) else @plain.board.today
  match step.act {
    :go_alone => {
      day = @plain.board.today + if step.length == 3 { -1 } else { step.start }
      (
        client.post_call(Server.going_alone.choose(Seen.of(plan), march(day))),
        @plain.go_alone(name, day),
      )
    }
    :take_back => (
      client.post_call(Server.going_alone.take_back(Seen.of(march(chosen)))),
      @plain.take_back(name),
    )
    :mark_stayed => (
      mick.post_call(Server.going_alone.mark_stayed(as_lone(client, chosen))),
      @plain.mark_stayed(name),
    )
    else => {
      (due, left_before_closure) = (chosen + step.days_until_due(), step.length >= 2)
      marking =
        Server.departures.mark_alone(as_lone(client, chosen), march(due), left_before_closure)
      (mick.post_call(marking), @plain.depart_alone(name, due, left_before_closure))
    }
  }
}

// Every convoy is sent, and not just those that were listed, so the server has to choose too.
fn Week.put_off(edit self, day: Int) -> (Reply, Bool) {
  (mick, track_id) = (@scene.mick, @scene.north.track_id)
  if @plain.board.today < day <= @plain.board.today + 90 {
    expect mick.send(Server.putting_off.list(track_id, march(day)))
        .map(
          it => (of_march(it.day), it.drivers.sorted(), it.cannot_wait.sorted(), it.may_have_left)
        )
        .sorted()
      == @plain.board.convoys
        .filter(it => it.day < day)
        .map(
          convoy => (
            convoy.day,
            convoy.trips.map(it => it.name).sorted(),
            convoy.trips.filter(it => it.last < day).map(it => it.name).sorted(),
            @plain.may_have_left(convoy),
          )
        )
        .sorted()
  }

  listed = confirmed(@board).map(it => Listed { id: it.id, day: it.day })
  (mick.post_call(Server.putting_off.save(track_id, march(day), listed)), @plain.put_off(day))
}

fn Week.clear(edit self, who: Int) -> (Reply, Bool)? {
  shown = @board.parties.flat_map(it => it.drivers) + @scene.mick.send(Server.workshop.lapsed())
  driver = try shown.first_where(it => it.id == @ids[who])
  (@scene.mick.post_call(Server.workshop.clear_trip(Seen.of(driver))), @plain.clear(names[who]))
}

// They're let back in at once, which doesn't bring their trip back.
fn Week.disable(edit self, who: Int) -> (Reply, Bool) {
  told = @plain.loss_of(names[who])
  reply = @scene.mick.post_call(Server.people.set_disabled(@ids[who], true, told))
  if not @plain.withdraw(names[who]) { return (reply, false) }
  @scene.mick.send(Server.people.set_disabled(@ids[who], false))
  @drivers[who] = signed_in(names[who])
  (reply, true)
}

fn Week.close_or_open(edit self) -> (Reply, Bool) {
  saved = Track { ..birdsville, is_closed: @plain.is_closed }
  @plain.is_closed = not @plain.is_closed
  change = Edit.of(saved, Track { ..saved, is_closed: @plain.is_closed })
  (@scene.mick.post_call(Server.tracks.update(@scene.north.track_id, change)), true)
}

fn Week.act_on(edit self, party: Party, step: Step) -> (Reply, Bool)? {
  (client, mick, id, name) = (@drivers[step.who], @scene.mick, @ids[step.who], names[step.who])
  (seen, day) = (Seen.of(party), @plain.board.today + step.start)
  (here_ids, here_names) =
    (step.still_here().map(i => @ids[i]), step.still_here().map(i => names[i]))
  match (step.act, party.standing) {
    (:accept, :confirmed(_)) =>
      (client.post_call(Server.places.accept(place_of(client))), @plain.accept(name))
    (:give_up, :confirmed(_)) =>
      (client.post_call(Server.places.give_up(place_of(client))), @plain.take_out(name, none))
    (:confirm, _) => {
      going = party.drivers.filter(it => step.length > 0 or it.id != id)
      confirming = Server.workshop.confirm(seen, going.map(it => it.id), at_dawn(day), here_ids)
      (mick.post_call(confirming), @plain.confirm(going.map(it => it.name), day, here_names))
    }
    (:add, _) => {
      hosts = confirmed(@board)
      host = try hosts.get(step.start % max(hosts.size, 1))
      adding = Server.convoys.add_driver(Seen.of(host), id, here_ids)
      (mick.post_call(adding), @plain.add(name, host.drivers[0].name, here_names))
    }
    (:take_out, _) =>
      (mick.post_call(Server.convoys.take_out(seen, id)), @plain.take_out(name, :taken_out))
    (:move, :confirmed(was)) => {
      moving = Server.convoys.rearrange(party.id, Edit.of(was, at_dawn(day)))
      (mick.post_call(moving), @plain.move(name, day))
    }
    (:call_off, _) => (mick.post_call(Server.convoys.call_off(seen)), @plain.call_off(name))
    (:depart, _) => {
      left_before_closure = step.length >= 2
      due = of_march(party.day) + step.days_until_due()
      marking = Server.departures.mark(seen, march(due), left_before_closure)
      (mick.post_call(marking), @plain.depart(name, due, left_before_closure))
    }
    else => none
  }
}

fn Week.compare_with_plain(self, who: Int) {
  plain = @plain.board
  expect @board.today == march(plain.today) and @board.is_closed(@scene.north) == @plain.is_closed
  expect as_plain_parties(@board.parties) == plain.parties()
  expect @scene.mick.send(Server.workshop.lapsed()).map(it => it.name).sorted()
    == plain.waiting
      .filter(it => it.last < plain.today and not plain.may_have_gone(it.name))
      .map(it => it.name)
      .sorted()

  outlook = @drivers[who].send(Server.outlook.mine())
  expect outlook.map(it => as_plain_outlook(it.party, it.offers)) == plain.outlook(names[who])
  expect @drivers[who].send(Server.places.my_setback()) == @plain.setbacks.get(names[who])

  expect @scene.mick.send(Server.going_alone.list())
      .map(it => (it.driver.name, of_march(it.day)))
      .sorted()
    == plain.going_alone.map((name, day) => (copy name, day)).sorted()
  out = @plain.crossings.filter(it => it.ending is none)
  expect @scene.mick.send(Server.watch.list())
      .map(it => (of_march(it.progress.due), it.driver.name, of_march(it.left)))
    == out.map(it => (it.due, it.name, it.day)).sorted()
  expect @scene.mick.send(Server.watch.overdue_count()) == out.count(it => it.due < plain.today)

  last = @drivers[who].send(Server.departures.my_last())
  crossing = @plain.crossings.last_where(it => it.name == names[who])
  expect last?.day == crossing.map(it => march(it.day))
  expect last?.progress == crossing.map(it => Progress { due: march(it.due), ending: it.ending })
}

// The logbook is only added to, so it's enough to read it at the end.
fn Week.compare_logbook(self) {
  for at, crossing in @plain.crossings {
    shown = @scene.mick.send(Server.logbook.manifest(@departure_ids[at])).drivers
    expect shown.first_where(it => it.driver.name == crossing.name)?.progress
      == Progress { due: march(crossing.due), ending: crossing.ending }
  }

  logged = @scene.mick.send(Server.logbook.list(Query { page_size: 100 })).rows.map(
    it => (of_march(it.day), it.drivers.split_text(", ").list().map(name => Text(name)).sorted())
  )
  expect logged.sorted() == @plain.logbook.map(it => (it.day, logged_names(it.trips))).sorted()
}

fn logged_names(trips: [PlainTrip]) -> List<Text> {
  if trips is [lone] { ["{lone.name} (went alone)"] } else { trips.map(it => it.name).sorted() }
}

fn confirmed(board: Board) -> List<Party> {
  board.parties.filter(it => it.standing is :confirmed(_))
}

fn check_board(board: Board) {
  ids = board.parties.flat_map(party => party.drivers.map(it => it.id))
  expect Set.of(ids).size == ids.size
  for party in board.parties {
    expect (party.drivers.size == 1) == (party.standing is :alone(_))
    for driver in party.drivers {
      expect driver.plan.route == party.route
      expect driver.plan.window.earliest <= party.day <= driver.plan.window.latest
    }
  }
}

test "whatever anyone does, the board keeps the brief's rules" (steps: List<Step>) {
  set_time_limit(2m)
  play(() => {
    var week = Week()
    for step in steps[..min(steps.size, 25)] { _ = week.take_step(step) }
    week.compare_logbook()
  })
}

// Ann has accepted a place for yesterday, Cy has one but hasn't, and Di is waiting.
test "each kind of step goes as the plain version does, once a convoy's day has passed" {
  set_time_limit(2m)
  play(() => {
    var week = Week()
    week.sleep()
    _ = week.take_step(Step { act: each(Act.all), who: each(0, 2, 3), start: 0, length: 2 })
    _ = week.take_step(Step { act: :depart, who: 1, start: 0, length: 0 })
    week.compare_logbook()
  })
}

// Di was to go alone yesterday, Bo is out, and Ann has reported in.
test "each kind of step goes as the plain version does, once drivers have left" {
  set_time_limit(2m)
  play(() => {
    var week = Week()
    for (act, who) in [(Act.go_alone, 3), (:depart, 0), (:report, 0), (:sleep, 0)] {
      expect week.take_step(Step { act, who, start: 0, length: 1 })
    }

    _ = week.take_step(Step { act: each(Act.all), who: each(0, 1, 3), start: 0, length: 2 })
    _ = week.take_step(Step { act: :depart_alone, who: 3, start: 0, length: 0 })
    week.compare_logbook()
  })
}

// Di and Eve are suggested together. Each may have said that they'll go alone, today or tomorrow.
test "a place is given as the plain version gives it, whoever is going alone and is said to be here" {
  set_time_limit(2m)
  play(() => {
    var week = Week()
    expect week.take_step(Step { act: :put_up, who: 4, start: 0, length: 2 })
    for who in [3, 4] {
      if each(none, some(0), some(1)) is some(start) {
        expect week.take_step(Step { act: :go_alone, who, start, length: 0 })
      }
    }

    _ = week.take_step(Step { act: each(:add, :confirm), who: 3, start: 0, length: each(1, 2, 3) })
  })
}

// The chance, out of 100, that a drawn step is taken. Left to itself, a long run keeps the board
// nearly empty, so this favors the steps that lead to a departure.
fn Week.odds_of(self, step: Step) -> Int {
  party = @plain.board.party_of(names[step.who])
  match (step.act, party?.standing) {
    (:put_up, none) => if @plain.is_out(names[step.who]) { 5 } else { 50 }
    (:report, none) => 25
    (:go_alone, some(:alone(_) | :suggested)) => 25
    (:depart_alone | :undo | :set_due, _) => 8
    (:take_back | :mark_stayed, _) => 12
    (:take_wait, some(:alone(some(_)))) => 100
    (:confirm, some(:suggested)) | (:add, some(:alone(_))) => 50
    (:accept | :depart, some(:confirmed)) => 50
    (:move | :put_off, some(:confirmed)) => 15
    (:put_up | :give_up | :take_out | :call_off, some(:confirmed)) | (:sleep, _) => 5
    else => 2
  }
}

test "a long stretch of days has every kind of step, and goes as the plain version does" {
  set_time_limit(2m)
  play(() => {
    var week = Week(), rng = random.new(each(1, 2, 3)), done = List<Act>()
    while done.size < 300 or (done.size < 900 and not Act.all.all(it => done.has(it))) {
      act = Act.all[rng.below(Act.all.size)]
      step = Step { act, who: rng.below(5), start: rng.below(3), length: rng.below(4) }
      if rng.below(100) < week.odds_of(step) and week.take_step(step) { done.push(act) }
    }

    week.compare_logbook()
    expect Act.all.filter(act => not done.has(act)).is_empty()
  })
}
