// The board as the page is sent it. Every signed-in user may see all of this.
import time { Date, TimeOfDay }
import ./geography { ListedTrack, Note, Route }
import ./plans { Plan }

pub data Driver { key id: Text, name: Text, plan: Plan }

// How many days past their last a lone driver would have to wait for company.
pub data Wait { days: Int, until: Date }

// What the mechanic settles when they confirm a convoy.
pub data Arrangements { day: Date, time: TimeOfDay, note: Note = "" }

pub type Standing = alone(Wait?) | suggested

// Drivers who are to leave together, or one who has nobody to leave with.
pub data Party { key id: Text, route: Route, day: Date, drivers: List<Driver>, standing: Standing }

// The parties are in the order that they leave.
pub data Board { today: Date, tracks: List<ListedTrack>, parties: List<Party> }

pub fn Party.has(self, driver_id: Str) -> Bool { @drivers.any(driver => driver.id == driver_id) }

// The class that colors a party, wherever it's shown.
pub table Standing.tone(self) -> Literal {
  :alone(_)  => "tone-alone"
  :suggested => "tone-suggested"
}
