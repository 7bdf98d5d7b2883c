// The board as the page is sent it. Every signed-in user may see all of this.
import time { Date, TimeOfDay }
import ./geography { ListedTrack, Note, Route }
import ./plans { Plan }

pub data Driver { key id: Text, name: Text, plan: Plan, has_accepted: Bool = false }

// How many days past their last a lone driver would have to wait for company. That can be none at
// all if the company is a confirmed convoy, which they can only join by asking the mechanic.
pub data Wait { days: Int, until: Date, is_for_convoy: Bool = false }

// What the mechanic settles when they confirm a convoy.
pub data Arrangements { day: Date, time: TimeOfDay, note: Note = "" }

pub type Standing = alone(Wait?) | suggested | confirmed(Arrangements)

// Drivers who are to leave together, or one whom the grouping has left alone.
pub data Party { key id: Text, route: Route, day: Date, drivers: List<Driver>, standing: Standing }

// The parties are in the order that they leave.
pub data Board { today: Date, tracks: List<ListedTrack>, parties: List<Party> }

pub fn Board.is_closed(self, route: Route) -> Bool {
  @tracks.any(it => it.id == route.track_id and it.track.is_closed)
}

pub fn Party.has(self, driver_id: Str) -> Bool {
  claim result == any driver in @drivers { driver.id == driver_id }

  @drivers.any(driver => driver.id == driver_id)
}

// Whether this driver has yet to accept.
pub fn Party.is_waiting_on(self, driver_id: Str) -> Bool {
  @standing is :confirmed(_) and @drivers.any(it => it.id == driver_id and not it.has_accepted)
}

pub fn Party.names(self) -> Text { @drivers.map(driver => driver.name).join(", ") }

// The days, from today on, on which at least that many of them could leave.
pub fn Party.days_that_suit(self, at_least: Int, today: Date) -> List<Date> {
  last_day = @drivers.map(driver => driver.plan.window.latest).max() else return []
  today.through(last_day)
    .filter(day => @drivers.count(it => it.plan.suits(@route, day)) >= at_least)
}

// The class that colors a party, wherever it's shown.
pub table Standing.tone(self) -> Literal {
  :alone(_)     => "tone-alone"
  :suggested    => "tone-suggested"
  :confirmed(_) => "tone-confirmed"
}

pub type Reason = others_left | called_off | taken_out | left_behind

// Why a driver who had a place in a convoy on `day` is waiting again.
pub data Setback { day: Date, reason: Reason }

// Why a driver's trip has to stay as it is: they may have left on this day, and aren't yet logged.
pub type Hold = in_convoy(Date) | alone(Date)
