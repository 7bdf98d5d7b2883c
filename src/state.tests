// These tests break each rule on purpose. The mutations never do, so nothing else would notice if a
// rule were weakened or removed.

import ../share/plans { north, plan_for }

const birdsville = Report {
  track: Track { name: "Birdsville Track", first_end: "Marree", second_end: "Birdsville" },
  updated_at: Moment.epoch(),
}

fn sample_state() -> State {
  var sample = State {}
  sample.tracks.insert("birdsville", birdsville)
  sample
}

// Returns the name of the rule that stops `user_id` from making this edit. Mick is the mechanic.
fn broken_rule(user_id: Str, make_edit: fn(edit State)) -> Text? {
  role: Role = if user_id == "mick" { :mechanic } else { :driver }
  before = sample_state()
  var after = copy before, tx = saved_state.fake_tx(user_id, Moment.epoch(), role.rank())
  make_edit(edit after)
  saved_state.run_rules(before, after, edit tx)
  tx.broken_rule.map(error => "{error.text()}")
}

test "only a mechanic sets someone else's name" {
  expect broken_rule(each("ann", "mick"), db => db.names.put("ann", "Ann")) is none
  expect broken_rule("bo", db => db.names.put("ann", "Ann"))
    == "only a mechanic sets someone else's name"
}

test "only a mechanic changes the tracks" {
  expect broken_rule("mick", db => db.tracks.put("other", birdsville)) is none
  expect broken_rule("ann", db => db.tracks.put("other", birdsville))
    == "only a mechanic changes the tracks"
}

test "only an admin sets up the roadhouse" {
  expect broken_rule(each("ann", "mick"), db => db.time_zone = :eucla)
    == "only an admin sets up the roadhouse"
}

test "only its driver changes a trip" {
  trip = Waiting { plan: plan_for(north, 1, 3) }
  expect broken_rule("ann", db => db.waiting.put("ann", trip)) is none
  expect broken_rule(each("bo", "mick"), db => db.waiting.put("ann", trip))
    == "only its driver changes a trip"
}
