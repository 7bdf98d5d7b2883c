// The convoys and lone drivers that have left. Only mechanics can read where people have been.
import calls
import fields
import text_search
import time { Date, TimeOfDay }
import extra/data_table { Query, ServerPage }
import server/backend { Now, Staff }
import ../share/parties { Driver }
import ../share/progress { News, Progress }
import ./account
import ./board
import ./reports { Revision, revision_of }
import ./state { Departure, State, Update }

pub data Entry {
  id: Text,
  day: Date,
  route: Text,
  drivers: Text,
  vehicles: Int,
  people: Int,
  standing: Text,
}

pub Entry is fields.Fields

export query list(_: Staff, db: State, now: Now, query: Query) -> ServerPage<Entry> {
  (words, today) = (query.search_words(), db.today(now))
  var found = db.departures.all().map(row => entry(db, today, row.key(), row.value()))
  found.retain(it => words.all(word => text_search.contains("{it.route} {it.drivers}", word)))
  order = query.order("-day")
  match order.field {
    "route" => found.sort_by(it => (it.route, it.day))
    else => found.sort_by(it => it.day)
  }

  if order.is_descending { found.reverse() }
  query.page_of(found)
}

// An update, with its author's name and the time at the roadhouse.
pub data Line { news: News, author: Text, day: Date, time: TimeOfDay }

// `progress` is none if they left before there was a watch.
pub data LoggedDriver { revision: Revision, driver: Driver, progress: Progress?, lines: List<Line> }

pub data Manifest { entry: Entry, today: Date, first_due: Date?, drivers: List<LoggedDriver> }

export query manifest(_: Staff, db: State, now: Now, id: Text) -> Manifest {
  departure = db.departures.get(id) else fail calls.not_found("That isn't in the logbook.")
  drivers = departure.trips().map(trip => LoggedDriver {
    revision: revision_of(db, id, trip.driver_id),
    driver: board.driver_of(db, trip),
    progress: progress_of(db, id, departure, trip.driver_id),
    lines: db.updates_on(id, trip.driver_id).map(update => line_for(db, update)),
  })

  today = db.today(now)
  Manifest { entry: entry(db, today, id, departure), today, first_due: departure.due, drivers }
}

fn line_for(db: State, update: Update) -> Line {
  local = db.local_time(update.at)
  Line {
    news: update.news,
    author: account.name_of(db, update.author_id),
    day: local.date,
    time: local.time,
  }
}

// A driver's Crossing won't do, since they may have left again.
fn progress_of(db: State, id: Str, departure: Departure, driver_id: Str) -> Progress? {
  var progress = Progress { due: try departure.due }
  for update in db.updates_on(id, driver_id) { progress = progress.after(update.news) }
  progress
}

fn entry(db: State, today: Date, id: Str, departure: Departure) -> Entry {
  trips = departure.trips()
  names = trips.map(trip => account.name_of(db, trip.driver_id)).join(", ")
  Entry {
    id,
    day: departure.day(),
    route: departure.route_label(),
    drivers: if departure.travellers is :alone(_, _) { "{names} (went alone)" } else { names },
    vehicles: trips.size,
    people: trips.sum(trip => Int(trip.plan.vehicle.people)),
    standing: tally(
      trips.filter_map(trip => progress_of(db, id, departure, trip.driver_id)),
      today,
    ),
  }
}

// Gives "1 overdue, 2 arrived".
fn tally(watched: [Progress], today: Date) -> Text {
  if watched.is_empty() { return "Not watched" }
  counts = [
    (watched.count(it => it.days_overdue(today) > 0), "overdue"),
    (watched.count(it => it.is_out() and it.days_overdue(today) == 0), "out"),
    (watched.count(it => it.ending == :turned_back), "turned back"),
    (watched.count(it => it.ending == :arrived), "arrived"),
  ]
  counts.filter(((count, _)) => count > 0).map(((count, label)) => "{count} {label}").join(", ")
}
