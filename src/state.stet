// What the server saves, and the rules that it follows. Rows are held in memory, and each change is
// synced to a log on disk before the reply is sent.
part state/rows, state/old_rows, state/lookups
part valid_state
part watch_rules

import time { Date }
import tzdata
import zone { LocalTime }
import server/members
import server/private_rows { Private }
import server/saved_state
import server/store
import ../share/days { TimeZone, days_between }
import ../share/geography { PlaceName, Track }
import ../share/parties { Hold, Setback }
import ../share/plans { Plan, Trip }
import ../share/progress { News, Progress }
import ./convoy { Convoy, Member }
import ./roles { Role }
import ./rules {
  is_only_put_off, keeps_consent, leaves_as_agreed, holds_places, touches_only_own_place,
}

pub type State {
  pub roadhouse_name: PlaceName = "The Roadhouse",
  pub time_zone: TimeZone = :south_australia,

  // By user id. Show these to others, and not email addresses.
  pub names: store.Table<Text, UserName> = store.Table(),
  pub tracks: store.Table<Text, SavedTrack> = store.Table(),         // by id
  pub readonly waiting: store.Table<Text, Waiting> = store.Table(),  // by driver id

  // The confirmed convoys, by id.
  pub readonly convoys: store.Table<Text, Convoy, store.InMemory, ConvoyIndexes> = store.Table(),
  pub contacts: store.Table<Text, Private<DriverFile>> = store.Table(),  // by driver id

  // The logbook, by id. A convoy keeps the one that it had.
  pub departures: store.Table<Text, Departure, store.InMemory, DepartureIndexes> = store.Table(),

  // What has been added to the logbook since, oldest first, by departure id and driver id.
  pub updates: store.Table<(Text, Text), List<Update>> = store.Table(),

  // By driver id, so that nobody can be out twice.
  pub crossings: store.Table<Text, Crossing, store.InMemory, CrossingIndexes> = store.Table(),
}

pub State is store.Tables

// Trips and convoys are only edited through these, so that main.stet can list who may use them.
pub fn State.put_waiting(edit self, driver_id: Str, take waiting: Waiting) {
  @waiting.put(driver_id, waiting)
}

pub fn State.remove_waiting(edit self, driver_id: Str) { @waiting.remove(driver_id) }
pub fn State.add_convoy(edit self, id: Str, take convoy: Convoy) { @convoys.insert(id, convoy) }
pub fn State.put_convoy(edit self, id: Str, take convoy: Convoy) { @convoys.put(id, convoy) }
pub fn State.remove_convoy(edit self, id: Str) { @convoys.remove(id) }

pub const database = saved_state.Database<State>.new()

// Users sign in with an email address that they've shown is theirs. Their session is in a cookie.
pub const store_options: saved_state.Options = saved_state.Options {
  members: members.Options {
    token_transport: :cookie,
    names: :confirmed_emails,
    // So that an admin who leaves can be removed by another. Any admin can then demote or disable
    // the rest.
    top_role: Role.admin.rank(),
  },
}

pub State is saved_state.Stored {
  keeps_members = true
  keeps_jobs = true
  staff_role = Role.mechanic.rank()  // The lowest rank for an export that takes `Staff`.

  // This runs after every change, whichever mutation, job or sign-up made it. If a rule is broken,
  // nothing is saved. Each `proved require` also has `stet prove` show that none can break it.
  fn rules(before: State, after: State, edit tx: saved_state.Tx) {
    State {
      roadhouse_name,
      time_zone,
      names,
      tracks,
      waiting,
      convoys,
      contacts,
      departures,
      updates,
      crossings,
    } = after

    is_mechanic = tx.role >= Role.mechanic.rank()
    is_admin = tx.role >= Role.admin.rank()

    // No change even tries to put a driver on the board twice, or while they're out. `invariants`
    // also guards that.
    if not tx.skips_proof {
      proved require if before.is_valid() { after.is_valid() }
      proved require if before.is_valid() and before.has_nobody_out_on_board() {
        after.has_nobody_out_on_board()
      }
    }

    same_setup = roadhouse_name == before.roadhouse_name and time_zone == before.time_zone
    kept_setup = tx.keeps_rule("only an admin sets up the roadhouse", same_setup or is_admin)
    proved require kept_setup

    only_own_name = names.all_changes(before.names, (member_id, _, _) => member_id == tx.user_id)
    kept_names =
      tx.keeps_rule("only a mechanic sets someone else's name", only_own_name or is_mechanic)
    proved require kept_names

    only_own_contact = contacts.all_changes(before.contacts, (id, _, now) => {
      id == tx.user_id and (now is none or now?.owner == id)
    })

    kept_contacts = tx.keeps_rule("only a driver changes their contact details", only_own_contact)
    proved require kept_contacts

    same_tracks = tracks.all_changes(before.tracks, (_, _, _) => false)
    kept_tracks = tx.keeps_rule("only a mechanic changes the tracks", same_tracks or is_mechanic)
    proved require kept_tracks

    // A Route has only an id and an end, and may be in an open form as well as in a saved trip.
    same_ways = tracks.all_changes(before.tracks, (_, was, now) => {
      was is none or now is none or names_of(was) == names_of(now)
    })

    kept_ways = tx.keeps_rule("a route always leads to the same place", same_ways)
    proved require kept_ways

    only_own_place = convoys.all_changes(before.convoys, (_, was, now) => {
      is_mechanic or touches_only_own_place(tx.user_id, was, now)
    })

    kept_convoys = tx.keeps_rule("only a mechanic confirms or regroups a convoy", only_own_place)
    proved require kept_convoys

    has_consent =
      convoys.all_changes(before.convoys, (_, was, now) => keeps_consent(tx.user_id, was, now))
    kept_consent =
      tx.keeps_rule("only a driver accepts their place, and only for that day", has_consent)
    proved require kept_consent

    left_as_agreed = departures.all_changes(before.departures, (id, was, now) => {
      was is none and now is some(departure) and is_mechanic and match departure.travellers {
        :convoy(convoy) => not convoys.has(id)
          and leaves_as_agreed(before.convoys.get(id), convoy, before.today(tx.now))
        :alone(trip, day) =>
          leaves_as_chosen(before.waiting.get(trip.driver_id), trip, day, before.today(tx.now))
      }
    })

    kept_logbook =
      tx.keeps_rule("only a mechanic logs a departure, once, and as it was agreed", left_as_agreed)
    proved require kept_logbook

    left_by_open_track = departures.all_changes(before.departures, (_, _, now) => {
      departure = now else return true
      departure.left_before_closure
        or had_open_track(before, before.today(tx.now), departure.travellers)
    })

    kept_closures = tx.keeps_rule("nobody is sent down a closed track", left_by_open_track)
    proved require kept_closures

    // A trip moves between two tables, so this follows each driver whom either one mentions.
    same_while_waiting =
      waiting.all_changes(before.waiting, (id, _, _) => keeps_plan(before, after, tx, id))
    same_in_convoys = convoys.all_changes(before.convoys, (_, was, now) => {
      mentioned = (was?.members else []) + (now?.members else [])
      mentioned.all(member => keeps_plan(before, after, tx, member.driver_id))
    })

    tx.guard_rule("only its driver changes a trip", same_while_waiting and same_in_convoys)
    if not tx.skips_proof {
      proved require if before.is_valid() { same_while_waiting }
      proved require if before.is_valid() { same_in_convoys }
    }

    none_lost_waiting = waiting.all_changes(before.waiting, (id, _, _) => {
      stays_unless_withdrawn(after, tx, id) or only_clears(before, after, id)
    })

    none_lost_from_convoys = convoys.all_changes(before.convoys, (id, was, _) => {
      (was?.members else []).all(member => {
        stays_unless_withdrawn(after, tx, member.driver_id)
          or (not before.departures.has(id) and is_logged(after, id, member))
      })
    })

    tx.guard_rule(
      "a trip stays until it's withdrawn, cleared or logged",
      none_lost_waiting and none_lost_from_convoys,
    )
    if not tx.skips_proof {
      proved require if before.is_valid() { none_lost_waiting }
      proved require if before.is_valid() { none_lost_from_convoys }
    }

    none_lost_on_track = convoys.all_changes(before.convoys, (id, was, now) => {
      convoy = was else return true
      not holds_places(convoy, before.today(tx.now)) or convoy.members.all(member => {
        not member.has_accepted
          or (now?.arrangements == convoy.arrangements and now?.members.has(member) == true)
          or (is_mechanic and is_accounted_for(after, id, convoy, member))
      })
    })

    tx.guard_rule("only a mechanic ends the hold on a convoy's drivers", none_lost_on_track)
    if not tx.skips_proof {
      proved require if before.is_valid() { none_lost_on_track }
    }

    one_at_a_time = convoys.all_changes(before.convoys, (id, was, now) => {
      convoys.all_changes(before.convoys, (other_id, _, _) => other_id == id)
        and waiting.all_changes(before.waiting, (driver_id, _, _) => {
          was?.has(driver_id) == true or now?.has(driver_id) == true
        })
    })

    same_waiting = waiting.all_changes(before.waiting, (_, _, _) => false)
    only_put_off = same_waiting
      and convoys.all_changes(before.convoys, (_, was, now) => is_only_put_off(was, now))
    tx.guard_rule(
      "a change to a convoy touches no outsider's trip, and no other convoy unless both are put off",
      one_at_a_time or only_put_off,
    )
    if not tx.skips_proof {
      proved require if before.is_valid() { one_at_a_time or only_put_off }
    }

    same_board = same_waiting and convoys.all_changes(before.convoys, (_, _, _) => false)
    kept_board = tx.keeps_rule(
      "a change to the tracks or the roadhouse leaves every trip and convoy alone",
      same_board or (same_tracks and same_setup),
    )
    proved require kept_board

    own_choice = waiting.all_changes(before.waiting, (id, was, now) => {
      row = now else return true
      day = row.alone_on else return true
      (was?.alone_on == day and was?.plan == row.plan)
        or (id == tx.user_id
          and before.today(tx.now) <= day
          and row.plan.window.earliest <= day <= row.plan.window.latest)
    })

    kept_choice = tx.keeps_rule("only a driver chooses their day to go alone", own_choice)
    proved require kept_choice

    none_lost_alone = waiting.all_changes(before.waiting, (id, was, now) => {
      row = was else return true
      day = row.alone_on else return true
      day >= before.today(tx.now)
        or now == was
        or (is_mechanic
          and (now == Waiting { ..row, alone_on: none } or (now is none and after.is_out(id))))
    })

    tx.guard_rule("only a mechanic ends the hold on a lone driver", none_lost_alone)
    if not tx.skips_proof {
      proved require if before.is_valid() { none_lost_alone }
    }

    all_watched = departures.all_changes(before.departures, (id, _, now) => {
      now is some(departure) and starts_watch(after, id, departure)
    })

    kept_watched = tx.keeps_rule("everyone who is logged is watched", all_watched)
    proved require kept_watched

    none_dropped = crossings.all_changes(before.crossings, (driver_id, was, now) => {
      now is some(crossing) and follows_logbook(before, after, driver_id, was, crossing)
    })

    tx.guard_rule("the watch only changes as the logbook says", none_dropped)
    if not tx.skips_proof {
      proved require if before.has_nobody_out_on_board() { none_dropped }
    }

    only_added = updates.all_changes(before.updates, (key, was, now) => {
      adds_one_update(before, after, tx, key, was else [], now else [])
    })

    kept_updates = tx.keeps_rule("an update is only added, by someone who may", only_added)
    proved require kept_updates
  }

  // This holds of all the rows, and a new release tests it on the rows that it starts with.
  fn invariants(before: State, after: State, edit checks: saved_state.Checks) {
    State { waiting, convoys, crossings, .. } = after
    only_waiting = waiting.all_changes(before.waiting, (id, _, now) => {
      now is none or after.place_of(id) is none
    })

    only_placed = convoys.all_new_values(
      before.convoys,
      convoy => convoy.members.map(member => member.driver_id),
      ids => Set.of(ids).size == ids.size and not ids.any(id => waiting.has(id)),
    )
    checks.guard_rule("a driver is on the board once at most", only_waiting and only_placed)

    waiting_are_in =
      waiting.all_changes(before.waiting, (id, _, now) => now is none or not after.is_out(id))
    placed_are_in = convoys.all_changes(before.convoys, (_, _, now) => {
      (now?.members else []).all(member => not after.is_out(member.driver_id))
    })

    out_have_no_trip = crossings.all_changes(before.crossings, (id, _, _) => {
      not after.is_out(id) or (not waiting.has(id) and after.place_of(id) is none)
    })

    checks.guard_rule(
      "nobody is both out and on the board",
      waiting_are_in and placed_are_in and out_have_no_trip,
    )

    // At a start `before` is empty, and the proofs need to know that the saved rows are valid.
    if before.convoys.size() == 0 {
      checks.guard_rule("nobody was saved on the board twice", after.has_nobody_twice())
    }

    proved require if before.is_valid() and checks.have_passed() { after.is_valid() }
    proved require if before.is_valid()
        and before.has_nobody_out_on_board()
        and checks.have_passed() {
      after.has_nobody_out_on_board()
    }
  }
}

fn names_of(report: SavedTrack?) -> (Text, Text, Text)? {
  track = (try report).track
  (track.name, track.first_end, track.second_end)
}

// A mechanic can take someone's trip off the board, but can't make one up or alter it.
fn keeps_plan(before: State, after: State, tx: saved_state.Tx, driver_id: Str) -> Bool {
  plan = after.plan_of(driver_id)
  driver_id == tx.user_id
    or plan == before.plan_of(driver_id)
    or (plan is none and tx.role >= Role.mechanic.rank())
}

// A trip goes with its own driver's say, or with their account.
fn stays_unless_withdrawn(after: State, tx: saved_state.Tx, driver_id: Str) -> Bool {
  claim if after.is_valid() and after.is_on_board(driver_id) { result }

  after.plan_of(driver_id) is not none
    or driver_id == tx.user_id
    or tx.members.get(driver_id)?.disabled == true
}

// The driver is logged, moved to another day, or sent back to waiting. A mechanic who gives up
// their own place has no setback, so that doesn't count.
fn is_accounted_for(after: State, id: Str, was: Convoy, member: Member) -> Bool {
  is_logged(after, id, member)
    or (after.convoys.get(id) is some(now)
      and now.has(member.driver_id)
      and now.arrangements.day != was.arrangements.day)
    or after.waiting.get(member.driver_id)?.setback is not none
}

fn is_logged(after: State, id: Str, member: Member) -> Bool {
  after.departures.get(id)?.travellers is some(:convoy(convoy)) and convoy.members.has(member)
}

// It's the trip that they had, on the day that they chose, which has come.
fn leaves_as_chosen(was: Waiting?, trip: Trip, day: Date, today: Date) -> Bool {
  was is some(waiting) and waiting.plan == trip.plan and waiting.alone_on == day and day <= today
}

// Whoever left on an earlier day may have gone before their track closed.
fn had_open_track(before: State, today: Date, travellers: Travellers) -> Bool {
  (route, day) = match travellers {
    :convoy(convoy) => (convoy.route, convoy.arrangements.day)
    :alone(trip, chosen) => (trip.plan.route, chosen)
  }

  day < today or before.tracks.get(route.track_id)?.track.is_closed == false
}

// Clearing or logging a waiting driver's trip is a change of its own, and never part of another.
fn only_clears(before: State, after: State, driver_id: Str) -> Bool {
  after.waiting.all_changes(before.waiting, (id, _, _) => id == driver_id)
    and after.convoys.all_changes(before.convoys, (_, _, _) => false)
}
