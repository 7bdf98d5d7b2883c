// What the server saves, and the rules that it follows. Rows are held in memory, and each change is
// synced to a log on disk before the reply is sent.
import time { Date }
import tzdata
import server/members
import server/saved_state
import server/store
import ../share/days { TimeZone }
import ../share/geography { PlaceName, Track }
import ../share/plans { Plan }
import ./roles { Role }

// A form shows the message that follows each `where`.
pub type UserName = Text
  where not it.is_blank() and it.char_count() <= 100, "Enter a name of up to 100 characters."

// A report of a track's conditions is only as good as its age.
pub data Report { track: Track, updated_at: Moment }

// A driver who has no place in a confirmed convoy.
pub data Waiting { plan: Plan }

pub type State {
  pub roadhouse_name: PlaceName = "The Roadhouse",
  pub time_zone: TimeZone = :south_australia,

  // By user id. Show these to others, and not email addresses.
  pub names: store.Table<Text, UserName> = store.Table(),
  pub tracks: store.Table<Text, Report> = store.Table(),    // by id
  pub waiting: store.Table<Text, Waiting> = store.Table(),  // by driver id
}

pub State is store.Tables

// The date at the roadhouse. Every rule about days goes by this.
pub fn State.today(self, now: Moment) -> Date {
  local_zone = tzdata.load(@time_zone.id) else panic("every TimeZone is in tzdata")
  local_zone.to_local(now).date
}

pub fn State.plan_of(self, driver_id: Str) -> Plan? { @waiting.get(driver_id)?.plan }

pub const database = saved_state.Database<State>.new()

// Users sign in with an email address that they've shown is theirs. Their session is in a cookie.
pub const store_options: saved_state.Options = saved_state.Options {
  members: members.Options {
    token_transport: :cookie,
    names: :confirmed_emails,
    // So that an admin who leaves can be removed by another. Any admin can then demote or disable
    // the rest.
    top_role: Role.admin.rank(),
  },
}

pub State is saved_state.Stored {
  keeps_members = true
  keeps_jobs = true
  staff_role = Role.mechanic.rank()  // The lowest rank for an export that takes `Staff`.

  // This runs after every change, whichever mutation, job or sign-up made it. If a rule is broken,
  // nothing is saved.
  fn rules(before: State, after: State, edit tx: saved_state.Tx) {
    State { roadhouse_name, time_zone, names, tracks, waiting } = after
    is_mechanic = tx.role >= Role.mechanic.rank()

    same_setup = roadhouse_name == before.roadhouse_name and time_zone == before.time_zone
    tx.guard_rule("only an admin sets up the roadhouse", same_setup or tx.role >= Role.admin.rank())

    only_own_name = names.all_changes(before.names, (member_id, _, _) => member_id == tx.user_id)
    tx.guard_rule("only a mechanic sets someone else's name", only_own_name or is_mechanic)

    same_tracks = tracks.all_changes(before.tracks, (_, _, _) => false)
    tx.guard_rule("only a mechanic changes the tracks", same_tracks or is_mechanic)

    only_own_plan =
      waiting.all_changes(before.waiting, (driver_id, _, _) => driver_id == tx.user_id)
    tx.guard_rule("only its driver changes a trip", only_own_plan)
  }
}
