// What's heard of a driver after they've left. Each piece of news is added to the logbook.
import calls { Seen }
import time { Date }
import server/backend { Staff, Tx }
import ../share/progress { Ending, Explanation, News }
import ./access
import ./departures
import ./state { Crossing, State, Update }

// It names the departure, so that a late report can't end the next one. It takes no `Seen`, since a
// new due day is no reason to stop it.
export mutation report(
  edit db: State,
  edit tx: Tx,
  departure_id: Text,
  driver_id: Text,
  ending: Ending,
) {
  access.check_may_report(tx.user_id, tx.role, driver_id)
  record(edit db, tx, driver_id, still_out(db, departure_id, driver_id), :reported(ending))
}

// How much a mechanic had seen of one driver's part in a departure. Updates are only ever added, so
// their number tells whether there's been any news since.
pub data Revision { departure_id: Text, driver_id: Text, updates: Int }

pub fn revision_of(db: State, departure_id: Str, driver_id: Str) -> Revision {
  Revision { departure_id, driver_id, updates: db.updates_on(departure_id, driver_id).size }
}

export mutation undo(_: Staff, edit db: State, edit tx: Tx, seen: Seen<Revision>) {
  Revision { departure_id, driver_id, .. } = seen.value
  seen.check_unchanged(revision_of(db, departure_id, driver_id))
  crossing = db.crossings.get(driver_id) else fail calls.invalid("There's no report to undo.")
  if crossing.departure_id != departure_id {
    fail calls.invalid("They've left again, so that report can't be undone.")
  }

  if crossing.progress.is_out() { fail calls.invalid("There's no report to undo.") }
  if db.plan_of(driver_id) is not none {
    fail calls.invalid("They've entered another trip, so that report can't be undone.")
  }

  record(edit db, tx, driver_id, crossing, :undone)
}

export mutation set_due(
  _: Staff,
  edit db: State,
  edit tx: Tx,
  seen: Seen<Revision>,
  due: Date,
  reason: Explanation,
) {
  Revision { departure_id, driver_id, .. } = seen.value
  crossing = still_out(db, departure_id, driver_id)
  seen.check_unchanged(revision_of(db, departure_id, driver_id))
  departures.check_due_day(db.today(tx.now), due)
  record(edit db, tx, driver_id, crossing, :new_due(due, reason))
}

fn still_out(db: State, departure_id: Str, driver_id: Str) -> Crossing {
  if db.crossings.get(driver_id) is some(crossing)
      and crossing.departure_id == departure_id
      and crossing.progress.is_out() {
    return crossing
  }

  fail calls.invalid("That trip has already been reported.")
}

fn record(edit db: State, tx: Tx, driver_id: Text, crossing: Crossing, news: News) {
  var updates = db.updates_on(crossing.departure_id, driver_id)
  updates.push(Update { news, author_id: tx.user_id, at: tx.now })
  db.updates.put((crossing.departure_id, driver_id), updates)
  db.crossings.put(driver_id, Crossing { ..crossing, progress: crossing.progress.after(news) })
}
