// Phrases that several screens and refusals use.
import ./days { day_label }
import ./geography { ListedTrack, Route }
import ./plans { Vehicle, Window }

pub fn route_label(tracks: [ListedTrack], route: Route) -> Text {
  listed = tracks.first_where(it => it.id == route.track_id) else return "A track that's gone"
  "{listed.track.name} to {listed.track.destination(route.direction)}"
}

pub fn window_label(window: Window) -> Text {
  if window.earliest == window.latest { return "{day_label(window.latest)} only" }
  "{day_label(window.earliest)} to {day_label(window.latest)}"
}

pub fn vehicle_label(vehicle: Vehicle) -> Text {
  "{vehicle.model} · {vehicle.kind.label} · {vehicle.people.with_noun("person", "people")}"
}
