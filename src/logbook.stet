// The convoys that have left. Only mechanics can read where people have been.
import calls
import fields
import text_search
import time { Date }
import extra/data_table { Query, ServerPage }
import server/backend { Staff }
import ../share/parties { Driver }
import ./account
import ./board
import ./state { Departure, State }

pub data Entry { id: Text, day: Date, route: Text, drivers: Text, vehicles: Int, people: Int }

pub Entry is fields.Fields

export query list(_: Staff, db: State, query: Query) -> ServerPage<Entry> {
  words = query.search_words()
  var found = db.departures.all().map(row => entry(db, row.key(), row.value()))
  found.retain(it => words.all(word => text_search.contains("{it.route} {it.drivers}", word)))
  order = query.order("-day")
  match order.field {
    "route" => found.sort_by(it => (it.route, it.day))
    else => found.sort_by(it => it.day)
  }

  if order.is_descending { found.reverse() }
  query.page_of(found)
}

pub data Manifest { entry: Entry, first_due: Date?, drivers: List<Driver> }

export query manifest(_: Staff, db: State, id: Text) -> Manifest {
  departure = db.departures.get(id) else fail calls.not_found("That isn't in the logbook.")
  drivers = board.convoy_party(db, id, departure.convoy).drivers
  Manifest { entry: entry(db, id, departure), first_due: departure.due, drivers }
}

fn entry(db: State, id: Str, departure: Departure) -> Entry {
  members = departure.convoy.members
  Entry {
    id,
    day: departure.convoy.arrangements.day,
    route: "{departure.track_name} to {departure.destination}",
    drivers: members.map(member => account.name_of(db, member.driver_id)).join(", "),
    vehicles: members.size,
    people: members.sum(member => Int(member.plan.vehicle.people)),
  }
}
