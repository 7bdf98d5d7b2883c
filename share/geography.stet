// The tracks that lead from the roadhouse, and the two ways along each.

// A form shows the message that follows each `where`.
pub type PlaceName = Text
  where not it.is_blank() and it.char_count() <= 60, "Enter a name of up to 60 characters."

pub type Note = Text where it.char_count() <= 300, "Keep it to 300 characters."

pub data Track {
  name: PlaceName,
  first_end: PlaceName,
  second_end: PlaceName,
  conditions: Note = "",
  is_closed: Bool = false,
}

pub data ListedTrack { key id: Text, track: Track, updated_at: Moment }

pub type Direction = to_first_end | to_second_end

// Two drivers are going the same way only if their routes are equal.
pub data Route { track_id: Text, direction: Direction }

pub fn Track.destination(self, direction: Direction) -> Text {
  match direction {
    :to_first_end => @first_end
    :to_second_end => @second_end
  }
}
