// What a driver puts on the board.
import time { Date }
import ./geography { Note, Route }

// A day that's further off than these is most likely a mistyped year.
pub const max_days_ahead = 90
pub const max_days_back = 90

// The days on which a driver can leave, including both of these.
pub data Window { earliest: Date, latest: Date }
  where earliest <= latest, "Your last day can't be before your first."

pub table VehicleKind | label: Str {
  four_wheel_drive    | "4WD"
  towing              | "4WD, towing"
  two_wheel_drive     | "2WD"
  motorbike           | "Motorbike"
  truck               | "Truck"
}

pub type Model = Text
  where not it.is_blank() and it.char_count() <= 60, "Describe it in up to 60 characters."

pub type Headcount = Int where 1 <= it <= 99, "Enter a number from 1 to 99."

pub data Vehicle { model: Model, kind: VehicleKind = :four_wheel_drive, people: Headcount = 1 }

pub data Plan { route: Route, window: Window, vehicle: Vehicle, note: Note = "" }

pub data Trip { key driver_id: Text, plan: Plan }

pub fn Plan.suits(self, route: Route, day: Date) -> Bool {
  // The grouping and the rules about convoys all call this, so it's claimed in the brief's terms.
  claim result
    == (@route.track_id == route.track_id
      and @route.direction == route.direction
      and not (day < @window.earliest or day > @window.latest))

  @route == route and @window.earliest <= day <= @window.latest
}

// Moves the last day later, and never earlier.
pub fn Plan.waiting_until(self, day: Date) -> Plan {
  Plan { ..self, window: Window { ..@window, latest: max(@window.latest, day) } }
}
