// What's heard of a driver after they've left. Each piece of news is added to the logbook.
import calls
import server/backend { Tx }
import ../share/progress { Ending, News }
import ./access
import ./state { Crossing, State, Update }

// It names the departure, so that a late report can't end the next one. It takes no `Seen`, since a
// new due day is no reason to stop it.
export mutation report(
  edit db: State,
  edit tx: Tx,
  departure_id: Text,
  driver_id: Text,
  ending: Ending,
) {
  access.check_may_report(tx.user_id, tx.role, driver_id)
  record(edit db, tx, driver_id, still_out(db, departure_id, driver_id), :reported(ending))
}

fn still_out(db: State, departure_id: Str, driver_id: Str) -> Crossing {
  if db.crossings.get(driver_id) is some(crossing)
      and crossing.departure_id == departure_id
      and crossing.progress.is_out() {
    return crossing
  }

  fail calls.invalid("That trip has already been reported.")
}

fn record(edit db: State, tx: Tx, driver_id: Text, crossing: Crossing, news: News) {
  var updates = db.updates_on(crossing.departure_id, driver_id)
  updates.push(Update { news, author_id: tx.user_id, at: tx.now })
  db.updates.put((crossing.departure_id, driver_id), updates)
  db.crossings.put(driver_id, Crossing { ..crossing, progress: crossing.progress.after(news) })
}
