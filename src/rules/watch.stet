// The rules about how the watch starts, and how it follows the logbook.
part of state

fn check_watch_rules(before: State, after: State, edit tx: Tx) {
  logged_are_watched = after.departures.all_changes(before.departures, (id, _, now) => {
    now is some(departure) and starts_watch(after, id, departure)
  })

  kept_watched = tx.keeps_rule("everyone who is logged is watched", logged_are_watched)
  proved require kept_watched

  crossings_follow_logbook = after.crossings.all_changes(
    before.crossings,
    (driver_id, was, now) => {
      now is some(crossing) and follows_logbook(before, after, driver_id, was, crossing)
    },
  )

  tx.guard_rule("the watch only changes as the logbook says", crossings_follow_logbook)
  if not tx.skips_proof {
    proved require if before.has_nobody_out_on_board() { crossings_follow_logbook }
  }

  only_adds_updates = after.updates.all_changes(before.updates, (key, was, now) => {
    adds_one_update(before, after, tx, key, was else [], now else [])
  })

  kept_updates = tx.keeps_rule("an update is only added, by someone who may", only_adds_updates)
  proved require kept_updates
}

fn starts_watch(after: State, id: Str, departure: Departure) -> Bool {
  due = departure.due else return false
  0 <= days_between(departure.day(), due) <= 30 and departure.trips().all(trip => {
    after.crossings.get(trip.driver_id) == Crossing { departure_id: id, progress: Progress { due } }
  })
}

// A crossing starts with a departure, and only an update changes its standing. The next can't take
// its place while its driver is out.
fn follows_logbook(
  before: State,
  after: State,
  driver_id: Text,
  was: Crossing?,
  now: Crossing,
) -> Bool {
  id = now.departure_id
  if not before.departures.has(id) and after.departures.get(id) is some(departure) {
    return (was is none or was?.progress.ending is not none) and departure.has(driver_id)
  }

  was is some(earlier)
    and earlier.departure_id == id
    and (now.progress == earlier.progress
      or after.updates.get((id, driver_id)) != before.updates.get((id, driver_id)))
}

// The earlier updates stay. The new one names its author and its time, and is acted on.
fn adds_one_update(
  before: State,
  after: State,
  tx: Tx,
  key: (Text, Text),
  was: [Update],
  now: [Update],
) -> Bool {
  (id, driver_id) = key
  update = now.last() else return false
  now[..now.size - 1] == was
    and update.author_id == tx.user_id
    and update.at == tx.now
    and (is_by_mechanic(tx) or (driver_id == tx.user_id and update.news is :reported(_)))
    and before.crossings.get(driver_id) is some(earlier)
    and after.crossings.get(driver_id) is some(later)
    and earlier.departure_id == id
    and later.departure_id == id
    and has_its_effect(update.news, earlier.progress, later.progress, before.today(tx.now))
}

fn has_its_effect(news: News, was: Progress, now: Progress, today: Date) -> Bool {
  match news {
    :reported(ending) => was.ending is none and now.ending == ending and now.due == was.due
    :undone => was.ending is not none and now.ending is none and now.due == was.due
    :new_due(due, _) => was.ending is none
      and now.ending is none
      and now.due == due
      and 0 <= days_between(today, due) <= 30
  }
}
