// Phrases that several screens and refusals use.
import time { Date }
import ./days { day_label, days_between, time_label }
import ./geography { ListedTrack, Route }
import ./parties { Hold, Party, Wait }
import ./plans { Vehicle, Window }
import ./progress { Progress }

pub fn route_label(tracks: [ListedTrack], route: Route) -> Text {
  listed = tracks.first_where(it => it.id == route.track_id) else return "A track that's gone"
  "{listed.track.name} to {listed.track.destination(route.direction)}"
}

pub fn window_label(window: Window) -> Text {
  if window.earliest == window.latest { return "{day_label(window.latest)} only" }
  "{day_label(window.earliest)} to {day_label(window.latest)}"
}

pub fn vehicle_label(vehicle: Vehicle) -> Text {
  "{vehicle.model} · {vehicle.kind.label} · {vehicle.people.with_noun("person", "people")}"
}

pub fn near_day_label(day: Date, today: Date) -> Text {
  match days_between(today, day) {
    0 => "today"
    1 => "tomorrow"
    else => day_label(day)
  }
}

pub fn party_label(party: Party, today: Date) -> Text {
  day = near_day_label(party.day, today)
  match party.standing {
    :alone(_) => "Must leave by {day}"
    :suggested => "{party.drivers.size} vehicles, {day}"
    :confirmed(_) if party.day < today => "{party.drivers.size} vehicles, due to have left on {day}"
    :confirmed(it) => "{party.drivers.size} vehicles, {day} at {time_label(it.time)}"
  }
}

pub fn days_label(days: Int) -> Text { days.with_noun("day", "days") }

pub fn wait_label(wait: Wait?) -> Text {
  Wait { days, until, is_for_convoy } = wait else return "No wait would bring company yet."
  if days == 0 {
    return "No need to wait: the mechanic could find a place in the convoy on {day_label(until)}."
  }

  gain = if is_for_convoy { "a convoy that the mechanic could find a place in" } else { "company" }
  "Waiting {days_label(days)}, until {day_label(until)}, would bring {gain}."
}

pub fn hold_label(hold: Hold) -> Text {
  match hold {
    :in_convoy(day) => "The convoy was due to leave on {day_label(day)}, so a mechanic must first say whether it left."
    :alone(day) => "This trip was to be made alone on {day_label(day)}, so a mechanic must first say whether it went ahead."
  }
}

pub fn progress_label(progress: Progress?, today: Date) -> Text {
  watched = progress else return "Not watched"
  match (watched.ending, watched.days_overdue(today)) {
    (some(:arrived), _) => "Arrived"
    (some(:turned_back), _) => "Turned back"
    (none, 0) => "Out"
    (none, days) => "{days_label(days)} overdue"
  }
}
