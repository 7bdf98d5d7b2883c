// What the server saves, and the rules that it follows. Rows are held in memory, and each change is
// synced to a log on disk before the reply is sent.
part state/rows, state/old_rows, state/lookups
part rules/valid_state, rules/roadhouse, rules/people, rules/logbook
part rules/trips, rules/convoys, rules/holds, rules/watch

import time { Date }
import tzdata
import zone { LocalTime }
import server/members
import server/private_rows { Private }
import server/saved_state { Tx }
import server/store
import ../share/days { TimeZone, days_between }
import ../share/geography { PlaceName, Route, Track }
import ../share/parties { Arrangements, Hold, Setback }
import ../share/plans { Plan, Trip }
import ../share/progress { News, Progress }
import ./convoy { Convoy, Member }
import ./roles { Role }

pub type State {
  pub roadhouse_name: PlaceName = "The Roadhouse",
  pub time_zone: TimeZone = :south_australia,

  // By user id. Show these to others, and not email addresses.
  pub names: store.Table<Text, UserName> = store.Table(),
  pub tracks: store.Table<Text, SavedTrack> = store.Table(),         // by id
  pub readonly waiting: store.Table<Text, Waiting> = store.Table(),  // by driver id

  // The confirmed convoys, by id.
  pub readonly convoys: store.Table<Text, Convoy, store.InMemory, ConvoyIndexes> = store.Table(),
  pub contacts: store.Table<Text, Private<DriverFile>> = store.Table(),  // by driver id

  // The logbook, by id. A convoy keeps the one that it had.
  pub departures: store.Table<Text, Departure, store.InMemory, DepartureIndexes> = store.Table(),

  // What has been added to the logbook since, oldest first, by departure id and driver id.
  pub updates: store.Table<(Text, Text), List<Update>> = store.Table(),

  // By driver id, so that nobody can be out twice.
  pub crossings: store.Table<Text, Crossing, store.InMemory, CrossingIndexes> = store.Table(),
}

pub State is store.Tables

// Trips and convoys are only edited through these, so that main.stet can list who may use them.
pub fn State.put_waiting(edit self, driver_id: Str, take waiting: Waiting) {
  @waiting.put(driver_id, waiting)
}

pub fn State.remove_waiting(edit self, driver_id: Str) { @waiting.remove(driver_id) }
pub fn State.add_convoy(edit self, id: Str, take convoy: Convoy) { @convoys.insert(id, convoy) }
pub fn State.put_convoy(edit self, id: Str, take convoy: Convoy) { @convoys.put(id, convoy) }
pub fn State.remove_convoy(edit self, id: Str) { @convoys.remove(id) }

pub const database = saved_state.Database<State>.new()

// Users sign in with an email address that they've shown is theirs. Their session is in a cookie.
pub const store_options: saved_state.Options = saved_state.Options {
  members: members.Options {
    token_transport: :cookie,
    names: :confirmed_emails,
    // So that an admin who leaves can be removed by another. Any admin can then demote or disable
    // the rest.
    top_role: Role.admin.rank(),
  },
}

pub State is saved_state.Stored {
  keeps_members = true
  keeps_jobs = true
  staff_role = Role.mechanic.rank()  // The lowest rank for an export that takes `Staff`.

  // This runs after every change, whichever mutation, job or sign-up made it. Each subject has a
  // file in rules/, whose helpers no mutation calls, so a slip in a mutation isn't repeated there.
  //
  // If a rule is broken, nothing is saved, and the log names the first such rule. Its `proved
  // require` also has `stet prove` show that no change can break it. Use `keeps_rule` if that can
  // be proved of any rows at all. A proof that needs a fact from rules/valid_state.stet has to say
  // so with an `if`, which `keeps_rule` doesn't allow. Such a rule uses `guard_rule`, and looks at
  // `skips_proof` itself, to leave out the tests that break it on purpose.
  fn rules(before: State, after: State, edit tx: Tx) {
    // A new field won't compile until it's listed here, as a reminder to give it rules.
    State {
      roadhouse_name: _,
      time_zone: _,
      names: _,
      tracks: _,
      waiting: _,
      convoys: _,
      contacts: _,
      departures: _,
      updates: _,
      crossings: _,
    } = after

    // No change even tries to put a driver on the board twice, or while they're out. These have to
    // stay here, since a function only passes on its helpers' `proved require`s if it has its own.
    if not tx.skips_proof {
      proved require if before.is_valid() { after.is_valid() }
      proved require if before.is_valid() and before.has_nobody_out_on_board() {
        after.has_nobody_out_on_board()
      }
    }

    check_roadhouse_rules(before, after, edit tx)
    check_people_rules(before, after, edit tx)
    check_logbook_rules(before, after, edit tx)
    check_trip_rules(before, after, edit tx)
    check_convoy_rules(before, after, edit tx)
    check_hold_rules(before, after, edit tx)
    check_watch_rules(before, after, edit tx)
  }

  // These hold of all the rows, and a new release tests them on the rows that it starts with.
  fn invariants(before: State, after: State, edit checks: saved_state.Checks) {
    check_invariants(before, after, edit checks)
    proved require if before.is_valid() and checks.have_passed() { after.is_valid() }
    proved require if before.is_valid()
        and before.has_nobody_out_on_board()
        and checks.have_passed() {
      after.has_nobody_out_on_board()
    }
  }
}

fn is_by_mechanic(tx: Tx) -> Bool { tx.role >= Role.mechanic.rank() }
