// These tests break each rule on purpose. The mutations never do, so nothing else would notice if a
// rule were weakened or removed.

import ../share/days { march }
import ../share/parties { at_dawn }
import ../share/plans { north, plan_for }
import ./convoy { Member, convoy_of }

const birdsville = SavedTrack {
  track: Track { name: "Birdsville Track", first_end: "Marree", second_end: "Birdsville" },
  updated_at: Moment.epoch(),
}

pub fn empty_state() -> State { State {} }

// Ann and Bo are a convoy, and so are Cy, Di and Eve. Cy and Eve have accepted.
// Flo and Gus are waiting, and Hal and Ivy have left. Hal is out, and Ivy has arrived.
fn sample_state() -> State {
  var sample = State {}
  sample.tracks.insert("birdsville", birdsville)
  sample.convoys.insert("pair", convoy_of(["ann", "bo"]))
  sample.convoys.insert(
    "trio",
    convoy_of(["cy", "di", "eve"]).with_member(accepted("cy")).with_member(accepted("eve")),
  )
  sample.departures.insert("gone", departure_of([accepted("hal"), accepted("ivy")]))
  for id in ["hal", "ivy"] { sample.crossings.insert(id, out_from("gone")) }
  add_update(edit sample, "ivy", :reported(:arrived), "ivy")
  for id in ["flo", "gus"] { put_waiting(edit sample, id) }
  sample
}

fn accepted(driver_id: Str) -> Member {
  Member { driver_id, plan: plan_for(north, 1, 5), has_accepted: true }
}

fn departure_of(members: List<Member>) -> Departure {
  convoy = Convoy { route: north, arrangements: at_dawn(3), members }
  Departure {
    travellers: :convoy(convoy),
    track_name: "Birdsville Track",
    destination: "Birdsville",
    marked_at: Moment.epoch(),
    due: march(5),
  }
}

fn put_waiting(edit db: State, driver_id: Str, latest: Int = 5) {
  db.waiting.put(driver_id, Waiting { plan: plan_for(north, 1, latest) })
}

fn change_trio(edit db: State, change: fn(Convoy) -> Convoy?) {
  db.convoys.put("trio", change(db.convoys.get("trio") else never) else never)
}

// Returns the name of the rule that stops `user_id` from making this edit. Mick is the mechanic.
fn broken_rule(
  user_id: Str,
  make_edit: fn(edit State),
  day: Int = 3,
  before: State = sample_state(),
) -> Text? {
  role: Role = if user_id == "mick" { :mechanic } else { :driver }
  var after = copy before, tx = saved_state.fake_tx(user_id, march(day).start_of_day(), role.rank())
  make_edit(edit after)
  saved_state.run_rules(before, after, edit tx)
  tx.broken_rule.map(error => "{error.text()}")
}

test "only a mechanic sets someone else's name" {
  expect broken_rule(each("ann", "mick"), db => db.names.put("ann", "Ann")) is none
  expect broken_rule("bo", db => db.names.put("ann", "Ann"))
    == "only a mechanic sets someone else's name"
}

test "only a mechanic changes the tracks" {
  expect broken_rule("mick", db => db.tracks.put("other", birdsville)) is none
  expect broken_rule("ann", db => db.tracks.put("other", birdsville))
    == "only a mechanic changes the tracks"
}

test "a route always leads to the same place" {
  expect broken_rule("mick", db => {
    _ = db.tracks.update("birdsville", saved => { saved.track.conditions = "Sandy" })
  }) is none

  track = each(
    Track { ..birdsville.track, name: "Strzelecki Track" },
    Track { ..birdsville.track, first_end: "Lyndhurst" },
    Track { ..birdsville.track, second_end: "Innamincka" },
  )
  expect broken_rule("mick", db => db.tracks.put("birdsville", SavedTrack { ..birdsville, track }))
    == "a route always leads to the same place"
}

test "only an admin sets up the roadhouse" {
  expect broken_rule(each("ann", "mick"), db => db.time_zone = :eucla)
    == "only an admin sets up the roadhouse"
}

const regroups = "only a mechanic confirms or regroups a convoy"
const changes_trip = "only its driver changes a trip"

fn confirm_flo_and_gus(edit db: State) {
  db.convoys.put("new", convoy_of(["flo", "gus"]))
  for id in ["flo", "gus"] { db.waiting.remove(id) }
}

fn take_di_out(edit db: State) {
  change_trio(edit db, trio => trio.without("di"))
  put_waiting(edit db, "di")
}

fn break_up(edit db: State, id: Str) {
  for member in db.convoys.get(id)?.members else [] { put_waiting(edit db, member.driver_id) }
  db.convoys.remove(id)
}

test "only a mechanic confirms a convoy" {
  expect broken_rule("mick", confirm_flo_and_gus) is none
  expect broken_rule("flo", confirm_flo_and_gus) == regroups
}

test "a driver can leave a convoy, but can't put anyone else out, join it or move it" {
  expect broken_rule(each("di", "mick"), take_di_out) is none
  expect broken_rule(each("cy", "flo"), take_di_out) == regroups
  expect broken_rule("ann", db => db.convoys.put("pair", Convoy {
    ..convoy_of(["ann", "bo"]),
    arrangements: at_dawn(4),
  })) == regroups

  expect broken_rule("flo", db => {
    db.waiting.remove("flo")
    db.convoys.put("pair", convoy_of(["ann", "bo", "flo"]))
  }) == regroups
}

test "a driver's leaving only ends a convoy of two" {
  expect broken_rule("ann", db => break_up(edit db, "pair")) is none
  expect broken_rule("cy", db => break_up(edit db, each("pair", "trio"))) == regroups
}

test "only a driver accepts their place, and only for that day" {
  rule = "only a driver accepts their place, and only for that day"
  expect broken_rule("di", db => change_trio(edit db, it => it.with_member(accepted("di")))) is none
  expect broken_rule("mick", db => change_trio(edit db, it => it.with_member(accepted("di"))))
    == rule
  expect broken_rule("mick", db => change_trio(edit db, it => Convoy {
    ..it,
    arrangements: at_dawn(4),
  })) == rule
}

test "only its driver changes a trip, though a mechanic can remove it" {
  expect broken_rule("flo", db => put_waiting(edit db, "flo", latest: 9)) is none
  expect broken_rule(each("bo", "mick"), db => put_waiting(edit db, each("flo", "hal"), latest: 9))
    == changes_trip
  expect broken_rule("mick", db => db.waiting.remove("flo")) is none
  expect broken_rule("gus", db => db.waiting.remove("flo")) == changes_trip

  stretched = Member { driver_id: "di", plan: plan_for(north, 1, 9) }
  expect broken_rule("mick", db => change_trio(edit db, it => it.with_member(stretched)))
    == changes_trip
}

test "the last driver of a convoy isn't dropped from the board" {
  expect broken_rule("ann", db => db.convoys.remove("pair")) == changes_trip
}

const loses_trip = "a trip stays until it's withdrawn, cleared or logged"

test "a mechanic who ends a convoy, or takes a driver out, sends them back to waiting" {
  expect broken_rule("mick", db => break_up(edit db, "trio")) is none
  expect broken_rule("mick", db => db.convoys.remove("trio")) == loses_trip
  expect broken_rule("mick", db => change_trio(edit db, trio => trio.without("di"))) == loses_trip
  expect broken_rule("mick", db => {
    break_up(edit db, "trio")
    db.waiting.remove(each("cy", "di"))
  }) == loses_trip
}

test "a driver whose convoy leaves without them isn't dropped from the board" {
  expect broken_rule("mick", db => {
    send_trio_off(edit db, [accepted("cy"), accepted("eve")])
    db.waiting.remove("di")
  }) == loses_trip
}

const ends_hold = "only a mechanic ends the hold on a convoy's drivers"

test "once a convoy's day has passed, a driver who accepted can't leave it or change their trip" {
  stretched = Member { ..accepted("cy"), plan: plan_for(north, 1, 9) }
  (day, way) = (each(3, 4), each(0..4))
  expect broken_rule("cy", day: day, db => {
    change_trio(edit db, trio => match way {
      0 => trio.with_member(stretched)
      1 => trio.with_member(Member { ..accepted("cy"), has_accepted: false })
      else => trio.without("cy")
    })

    if way == 3 { put_waiting(edit db, "cy") }
  }) == if day == 4 { some(ends_hold) } else { none }

  expect broken_rule("di", take_di_out, day: day) is none
}

test "a mechanic who is held can be taken out of their convoy, but can't just leave it" {
  var before = sample_state()
  change_trio(edit before, trio => Convoy { ..trio, members: trio.members + [accepted("mick")] })
  setback: Setback? = each(none, some(Setback { day: march(3), reason: :taken_out }))
  expect broken_rule("mick", day: 4, before: before, db => {
    change_trio(edit db, trio => trio.without("mick"))
    db.waiting.put("mick", Waiting { plan: accepted("mick").plan, setback })
  }) == if setback is none { some(ends_hold) } else { none }
}

test "a mechanic clears one waiting trip at a time, and not along with a change to a convoy" {
  expect broken_rule("mick", db => for id in ["flo", "gus"] { db.waiting.remove(id) }) == loses_trip
  expect broken_rule("mick", db => {
    move_pair(edit db)
    db.waiting.remove("flo")
  }) == loses_trip
}

fn move_pair(edit db: State) {
  db.convoys.put("pair", Convoy { ..convoy_of(["ann", "bo"]), arrangements: at_dawn(4) })
}

const touches_others =
  "a change to a convoy touches no outsider's trip, and no other convoy unless both are put off"

test "confirming one convoy doesn't regroup another" {
  expect broken_rule("mick", move_pair) is none
  for regroup in [move_pair, take_di_out] {
    expect broken_rule("mick", db => {
      confirm_flo_and_gus(edit db)
      regroup(edit db)
    }) == touches_others
  }

  expect broken_rule("mick", db => {
    move_pair(edit db)
    put_waiting(edit db, "mick")
  }) == touches_others
}

fn put_both_off(edit db: State) {
  move_pair(edit db)
  change_trio(edit db, trio => trio.moved_to(march(4)))
}

test "convoys only change together if a mechanic puts each of them off, and does nothing else" {
  expect broken_rule("mick", put_both_off) is none
  expect broken_rule("ann", put_both_off) == regroups
  slip = each(0..5)
  expect broken_rule("mick", db => {
    put_both_off(edit db)
    match slip {
      0 => change_trio(edit db, trio => trio.moved_to(march(2)))
      1 => change_trio(edit db, trio => trio.moved_to(march(3)))
      2 => _ = db.convoys.update("trio", trio => { trio.arrangements.note = "UHF 18" })
      3 => take_di_out(edit db)
      else => put_waiting(edit db, "mick")
    }
  }) == touches_others
}

test "closing a track doesn't regroup a convoy or drop a trip" {
  expect broken_rule("mick", db => {
    _ = db.tracks.update("birdsville", saved => { saved.track.is_closed = true })
    if each(true, false) { break_up(edit db, "pair") } else { db.waiting.remove("flo") }
  }) == "a change to the tracks or the roadhouse leaves every trip and convoy alone"
}

test "a driver is on the board once at most" {
  rule = "a driver is on the board once at most"
  expect broken_rule("ann", db => put_waiting(edit db, "ann")) == rule
  expect broken_rule("mick", db => db.convoys.put("pair", convoy_of([
    "ann", "bo", each("flo", "bo"),
  ]))) == rule
}

test "a start refuses rows that have a driver on the board twice" {
  var db = sample_state()
  expect db.has_nobody_twice()
  db.convoys.put("pair", convoy_of(["ann", "bo", each("flo", "bo")]))
  expect not db.has_nobody_twice()
}

test "the store refuses a driver a second convoy" {
  expect sample_state().convoys.has_conflict("new", convoy_of(["ann", "flo"]))
}

fn send_trio_off(edit db: State, members: List<Member>) {
  break_up(edit db, "trio")
  for member in members { db.waiting.remove(member.driver_id) }
  db.departures.insert("trio", departure_of(members))
  for member in members { db.crossings.put(member.driver_id, out_from("trio")) }
}

test "only a mechanic logs a departure, once, and as it was agreed" {
  rule = "only a mechanic logs a departure, once, and as it was agreed"
  (cy, di, eve) = (accepted("cy"), accepted("di"), accepted("eve"))
  expect broken_rule("mick", db => send_trio_off(edit db, [cy, eve])) is none
  expect broken_rule("mick", db => send_trio_off(edit db, [cy, eve]), day: 2) == rule
  expect broken_rule("mick", db => send_trio_off(edit db, [
    cy,
    each(copy di, Member { ..di, has_accepted: false }),
  ])) == rule
  expect broken_rule("mick", db => db.departures.put("trio", departure_of([cy, eve]))) == rule
  expect broken_rule("mick", db => db.departures.put("gone", departure_of([cy, eve]))) == rule
  expect broken_rule("mick", db => db.departures.remove("gone")) == rule
  expect broken_rule("cy", db => send_trio_off(edit db, [cy, eve])) is not none
}

test "nobody who accepted is left out of the logbook" {
  var before = sample_state()
  change_trio(edit before, trio => trio.with_member(accepted("di")))
  (cy, di, eve) = (accepted("cy"), accepted("di"), accepted("eve"))
  expect broken_rule("mick", db => send_trio_off(edit db, [cy, di, eve]), before: before) is none
  expect broken_rule("mick", db => send_trio_off(edit db, [cy, eve]), before: before)
    == "only a mechanic logs a departure, once, and as it was agreed"
}

test "no convoy is sent down a closed track, but one that has gone can be logged late" {
  var before = sample_state()
  _ = before.tracks.update("birdsville", saved => { saved.track.is_closed = true })
  leaving: List<Member> = [accepted("cy"), accepted("eve")]
  expect broken_rule("mick", db => send_trio_off(edit db, leaving), before: before)
    == "nobody is sent down a closed track"
  expect broken_rule("mick", db => send_trio_off(edit db, leaving), day: 4, before: before) is none
  expect broken_rule("mick", before: before, db => {
    send_trio_off(edit db, leaving)
    _ = db.departures.update("trio", departure => { departure.left_before_closure = true })
  }) is none
}

test "only a driver changes their contact details" {
  rule = "only a driver changes their contact details"
  file = DriverFile { contact: Contact {} }
  expect broken_rule("ann", db => db.contacts.put("ann", Private("ann", file))) is none
  expect broken_rule("ann", db => db.contacts.put("ann", Private("bo", file))) == rule
  expect broken_rule(each("bo", "mick"), db => db.contacts.put("ann", Private("ann", file))) == rule
}

fn out_from(departure_id: Str, due: Int = 5) -> Crossing {
  Crossing { departure_id, progress: Progress { due: march(due) } }
}

fn add_update(edit db: State, driver_id: Text, news: News, author_id: Str, day: Int = 3) {
  update = Update { news, author_id, at: march(day).start_of_day() }
  db.updates.put(("gone", driver_id), (db.updates.get(("gone", driver_id)) else []) + [update])
  _ = db.crossings.update(driver_id, it => { it.progress = it.progress.after(news) })
}

test "everyone who is logged is watched" {
  slip = each(0..5)
  expect broken_rule("mick", db => {
    send_trio_off(edit db, [accepted("cy"), accepted("eve")])
    match slip {
      0 => db.crossings.remove("eve")
      1 => db.crossings.put("eve", out_from("trio", due: 6))
      2 => _ = db.departures.update("trio", it => { it.due = none })
      else => {
        due = if slip == 3 { 2 } else { 34 }
        _ = db.departures.update("trio", it => { it.due = march(due) })
        for id in ["cy", "eve"] { db.crossings.put(id, out_from("trio", due: due)) }
      }
    }
  }) == "everyone who is logged is watched"
}

test "the watch only changes as the logbook says" {
  slip = each(0..5)
  expect broken_rule(each("mick", "hal"), db => {
    match slip {
      0 => db.crossings.remove("hal")
      1 => _ = db.crossings.update("hal", it => { it.progress.ending = :arrived })
      2 => db.crossings.put("hal", out_from("gone", due: 6))
      3 => db.crossings.put("hal", out_from("other"))
      else => db.crossings.put("jo", out_from("gone"))
    }
  }) == "the watch only changes as the logbook says"
}

const bad_update = "an update is only added, by someone who may"

test "only a driver or a mechanic reports them in, once, under their own name" {
  (who, arrived) = (each("hal", "mick"), News.reported(:arrived))
  expect broken_rule(who, db => add_update(edit db, "hal", arrived, who)) is none
  expect broken_rule("ivy", db => add_update(edit db, "hal", arrived, "ivy")) == bad_update
  expect broken_rule(who, db => add_update(edit db, "hal", arrived, "ivy")) == bad_update
  expect broken_rule(who, db => add_update(edit db, "hal", arrived, who, day: 2)) == bad_update
  expect broken_rule("mick", db => add_update(edit db, "ivy", arrived, "mick")) == bad_update
  expect broken_rule("mick", db => db.updates.remove(("gone", "ivy"))) == bad_update
}

test "only a mechanic undoes a report or gives a new due day, and no update is replaced" {
  (who, news) = each(("ivy", News.undone), ("hal", News.new_due(march(8), "Bogged")))
  expect broken_rule("mick", db => add_update(edit db, who, news, "mick")) is none
  expect broken_rule(who, db => add_update(edit db, who, news, who)) == bad_update
  expect broken_rule(
    "mick",
    db => add_update(edit db, "hal", :new_due(march(each(2, 34)), "Bogged"), "mick"),
  ) == bad_update
  expect broken_rule("mick", db => {
    db.updates.remove(("gone", "ivy"))
    add_update(edit db, "ivy", :undone, "mick")
  }) == bad_update
}

test "a report isn't undone for a driver who is on the board" {
  var before = sample_state()
  if each(false, true) {
    put_waiting(edit before, "ivy")
  } else {
    before.convoys.put("pair", convoy_of(["ann", "ivy"]))
  }

  expect broken_rule("mick", db => add_update(edit db, "ivy", :undone, "mick"), before: before)
    == "nobody is both out and on the board"
}

test "nobody is both out and on the board" {
  expect broken_rule("ivy", db => put_waiting(edit db, "ivy")) is none
  expect broken_rule("hal", db => put_waiting(edit db, "hal"))
    == "nobody is both out and on the board"
}

fn set_alone(edit db: State, day: Int?, latest: Int = 5) {
  db.waiting.put("flo", Waiting { plan: plan_for(north, 1, latest), alone_on: day.map(march) })
}

test "only a driver chooses their day to go alone" {
  rule = "only a driver chooses their day to go alone"
  expect broken_rule("flo", db => set_alone(edit db, each(3, 5))) is none
  expect broken_rule("flo", db => set_alone(edit db, each(2, 6))) == rule
  expect broken_rule(each("gus", "mick"), db => set_alone(edit db, 3)) == rule
}

fn send_flo_off(edit db: State, day: Int, latest: Int = 5) {
  travellers =
    Travellers.alone(Trip { driver_id: "flo", plan: plan_for(north, 1, latest) }, march(day))
  db.waiting.remove("flo")
  db.departures.insert("solo", Departure { ..db.departures.get("gone") else never, travellers })
  db.crossings.put("flo", out_from("solo"))
}

test "a driver is only logged as going alone on the day that they chose, by an open track" {
  rule = "only a mechanic logs a departure, once, and as it was agreed"
  expect broken_rule("mick", db => send_flo_off(edit db, 3)) == rule
  var before = sample_state()
  set_alone(edit before, 3)
  expect broken_rule("mick", db => send_flo_off(edit db, 3), before: before) is none
  expect broken_rule("flo", db => send_flo_off(edit db, 3), before: before) == rule
  expect broken_rule("mick", db => send_flo_off(edit db, 2), before: before) == rule
  expect broken_rule("mick", db => send_flo_off(edit db, 3, latest: 9), before: before) == rule
  expect broken_rule("mick", db => send_flo_off(edit db, 3), day: 2, before: before) == rule
  _ = before.tracks.update("birdsville", saved => { saved.track.is_closed = true })
  expect broken_rule("mick", db => send_flo_off(edit db, 3), before: before)
    == "nobody is sent down a closed track"
}

test "only a mechanic ends the hold on a lone driver" {
  var before = sample_state()
  set_alone(edit before, 3)
  (day, (who, way)) =
    (each(3, 4), each(("flo", 0), ("flo", 1), ("flo", 2), ("mick", 2), ("mick", 3)))
  expect broken_rule(who, day: day, before: before, db => {
    match way {
      0 => set_alone(edit db, none)
      1 => set_alone(edit db, 5)
      2 => db.waiting.remove("flo")
      else => confirm_flo_and_gus(edit db)
    }
  }) == if day == 4 { some("only a mechanic ends the hold on a lone driver") } else { none }

  expect broken_rule("mick", db => set_alone(edit db, none), day: 4, before: before) is none
  expect broken_rule("mick", db => send_flo_off(edit db, 3), day: 4, before: before) is none
}
