// The rows of State's tables, and their indexes.
part of state

// A form shows the message that follows each `where`.
pub type UserName = Text
  where not it.is_blank() and it.char_count() <= 100, "Enter a name of up to 100 characters."

// What's known of a track's conditions is only as good as its age.
pub data SavedTrack { track: Track, updated_at: Moment }

pub type Detail = Text where it.char_count() <= 120, "Keep it to 120 characters."

pub data Contact { plate: Detail = "", phone: Detail = "", next_of_kin: Detail = "" }

// What's kept about a driver from one trip to the next, out of the other drivers' sight.
pub data DriverFile { contact: Contact }

// A driver who has no place in a confirmed convoy. `alone_on` is the day when they'll go anyway.
pub data Waiting { plan: Plan, setback: Setback? = none, alone_on: Date? = none }

// Once that day has passed, they may be out on the track.
pub fn Waiting.is_held(self, today: Date) -> Bool { @alone_on is some(day) and day < today }

// The store refuses a change that would put a driver in two convoys.
pub data ConvoyIndexes { driver: store.Index<Text> }

pub ConvoyIndexes is store.Indexes<Text, Convoy> {
  fn add_keys(edit self, _id: Text, convoy: Convoy) {
    claim every driver_id: Text {
      @driver.has(driver_id) == ((old @driver).has(driver_id) or convoy.has(driver_id))
    }

    for member in convoy.members { @driver.add_unique(member.driver_id) }
  }
}

pub type Travellers = convoy(Convoy) | alone(trip: Trip, day: Date)

pub fn Travellers.day(self) -> Date {
  match self {
    :convoy(convoy) => convoy.arrangements.day
    :alone(_, day) => day
  }
}

pub fn Travellers.route(self) -> Route {
  match self {
    :convoy(convoy) => convoy.route
    :alone(trip, _) => trip.plan.route
  }
}

// The track's names are copied, since it may later be renamed or removed.
pub data Departure {
  travellers: Travellers,
  track_name: Text,
  destination: Text,
  marked_at: Moment,
  left_before_closure: Bool = false,  // The mechanic said so, on being asked.
  due: Date?,  // As it was first given. It's none if they left before there was a watch.
}

pub fn Departure.day(self) -> Date { @travellers.day() }
pub fn Departure.route_label(self) -> Text { "{@track_name} to {@destination}" }

pub fn Departure.trips(self) -> List<Trip> {
  match @travellers {
    :convoy(convoy) => convoy.members.map(it => Trip { driver_id: it.driver_id, plan: it.plan })
    :alone(trip, _) => [trip]
  }
}

pub fn Departure.has(self, driver_id: Str) -> Bool {
  // The rules and the mutations both call `trips`, so only this would notice a slip in it.
  claim result == match @travellers {
    :convoy(convoy) => convoy.has(driver_id)
    :alone(trip, _) => trip.driver_id == driver_id
  }

  @trips().any(trip => trip.driver_id == driver_id)
}

pub fn Departure.trip_of(self, driver_id: Str) -> Trip {
  @trips().first_where(it => it.driver_id == driver_id) else panic("only its drivers are watched")
}

pub data DepartureIndexes { driver: store.Index<Text> }

pub DepartureIndexes is store.Indexes<Text, Departure> {
  fn add_keys(edit self, _id: Text, departure: Departure) {
    for trip in departure.trips() { @driver.add(trip.driver_id) }
  }
}

// How a driver stands after their latest departure. It outlasts their report, which may be undone.
pub data Crossing {
  departure_id: Text,
  progress: Progress,
  mailed: List<Date> = [],  // The due days that mail has been queued for.
}

// Has just the drivers who are out.
pub data CrossingIndexes { due: store.Index<Date> }

pub CrossingIndexes is store.Indexes<Text, Crossing> {
  fn add_keys(edit self, _driver_id: Text, crossing: Crossing) {
    if crossing.progress.is_out() { @due.add(crossing.progress.due) }
  }
}

pub data Update { news: News, author_id: Text, at: Moment }
