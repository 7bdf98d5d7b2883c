// Rows as earlier builds saved them, and how they're read now.
part of state

pub Departure is store.Row {
  version = 2

  fn upgrade(take old: DepartureV1) -> Departure {
    Departure {
      travellers: :convoy(old.convoy),
      track_name: old.track_name,
      destination: old.destination,
      marked_at: old.marked_at,
      left_before_closure: old.left_before_closure,
      due: none,
    }
  }
}

// A Departure as it was saved before there was a watch.
data DepartureV1 {
  convoy: Convoy,
  track_name: Text,
  destination: Text,
  marked_at: Moment,
  left_before_closure: Bool = false,
}

pub DepartureV1 is store.Row
