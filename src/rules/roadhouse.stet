// The rules about the roadhouse's settings and its tracks.
part of state

fn check_roadhouse_rules(before: State, after: State, edit tx: Tx) {
  is_admin = tx.role >= Role.admin.rank()
  same_setup = after.roadhouse_name == before.roadhouse_name and after.time_zone == before.time_zone
  kept_setup = tx.keeps_rule("only an admin sets up the roadhouse", same_setup or is_admin)
  proved require kept_setup

  same_tracks = after.tracks.all_changes(before.tracks, (_, _, _) => false)
  kept_tracks =
    tx.keeps_rule("only a mechanic changes the tracks", same_tracks or is_by_mechanic(tx))
  proved require kept_tracks

  // A Route has only an id and an end, and may be in an open form as well as in a saved trip.
  same_names = after.tracks.all_changes(before.tracks, (_, was, now) => {
    was is none or now is none or names_of(was) == names_of(now)
  })

  kept_routes = tx.keeps_rule("a route always leads to the same place", same_names)
  proved require kept_routes

  same_board = after.waiting.all_changes(before.waiting, (_, _, _) => false)
    and after.convoys.all_changes(before.convoys, (_, _, _) => false)
  kept_board = tx.keeps_rule(
    "a change to the tracks or the roadhouse leaves every trip and convoy alone",
    same_board or (same_tracks and same_setup),
  )
  proved require kept_board
}

fn names_of(saved: SavedTrack?) -> (Text, Text, Text)? {
  track = (try saved).track
  (track.name, track.first_end, track.second_end)
}
