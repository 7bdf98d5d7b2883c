// The list of tracks, which everyone reads and the mechanic looks after.
import calls { Edit, Seen }
import unicode
import server/backend { Staff, Tx, User }
import ../share/geography { ListedTrack, Track }
import ./state { SavedTrack, State }

export query list(_: User, db: State) -> List<ListedTrack> { in_order(db) }

pub fn in_order(db: State) -> List<ListedTrack> {
  all_tracks = db.tracks.all().map(row => listed(row.key(), row.value()))
  all_tracks.sorted_by(it => sort_key(it.track.name))
}

fn listed(id: Str, saved: SavedTrack) -> ListedTrack {
  ListedTrack { id, track: saved.track, updated_at: saved.updated_at }
}

export mutation add(_: Staff, edit db: State, edit tx: Tx, track: Track) -> Text {
  id = tx.new_id()
  check_names(db, id, track)
  db.tracks.insert(id, SavedTrack { track, updated_at: tx.now })
  id
}

export mutation update(
  _: Staff,
  edit db: State,
  edit tx: Tx,
  id: Text,
  change: Edit<Track>,
) -> Track {
  saved = find(db, id).track
  track = change.over(saved)
  updated = SavedTrack { track, updated_at: tx.now }
  if (track.name, track.first_end, track.second_end)
      == (saved.name, saved.first_end, saved.second_end) {
    db.tracks.put(id, updated)
    return track
  }

  // Drivers choose their direction by these names, so new ones could send them somewhere else. No
  // saved trip may have the track, and a new id stops one that's still in a form.
  check_names(db, id, track)
  check_unused(db, id)
  db.tracks.insert(tx.new_id(), updated)
  db.tracks.remove(id)
  track
}

export mutation remove(_: Staff, edit db: State, seen: Seen<ListedTrack>) {
  id = seen.value.id
  seen.check_unchanged(listed(id, find(db, id)))
  check_unused(db, id)
  db.tracks.remove(id)
}

pub fn find(db: State, id: Str) -> SavedTrack {
  db.tracks.get(id) else fail calls.invalid("That track is no longer listed.")
}

fn check_unused(db: State, id: Str) {
  if db.waiting.all().values().any(it => it.plan.route.track_id == id)
      or db.convoys.all().values().any(it => it.route.track_id == id) {
    fail calls.invalid("Drivers have trips on this track, so it can't be renamed or removed yet.")
  }
}

// Drivers on a track that was listed twice would never be gathered together.
fn check_names(db: State, id: Str, track: Track) {
  if is_same_name(track.first_end, track.second_end) {
    fail calls.invalid("The two ends need different names.", field: "second_end")
  }

  for row in db.tracks.all() {
    if row.key() != id and is_same_name(row.value().track.name, track.name) {
      fail calls.invalid("That track is already listed.", field: "name")
    }
  }
}

fn is_same_name(one: Str, other: Str) -> Bool { sort_key(one) == sort_key(other) }

// Ignores capitals, stray spaces, and the invisible characters that come with pasted text.
fn sort_key(name: Str) -> Text {
  visible = unicode.split_where(name, unicode.is_default_ignorable).join("")
  unicode.words(unicode.name_key(visible)).join(" ")
}
