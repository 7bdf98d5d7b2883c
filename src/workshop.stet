// The mechanic's view of the board, and the confirming of its suggestions.
import calls { Seen }
import time { Date }
import server/backend { Now, Staff, Tx }
import ../share/days { day_label }
import ../share/geography { Route }
import ../share/parties { Arrangements, Board, Driver, Party }
import ../share/plans { Trip }
import ./board
import ./convoy { Convoy, Member, can_travel_together }
import ./moves
import ./state { State }

// This is the board that everyone sees, but asking for it here keeps drivers off the screen.
export query show(_: Staff, db: State, now: Now) -> Board {
  claim if succeeds { board.is_true_board(db, result.today, result.parties) }

  board.as_of(db, now)
}

// The waiting drivers whose last day has passed, and who are therefore off the board.
export query lapsed(_: Staff, db: State, now: Now) -> List<Driver> {
  board.lapsed_trips(db, db.today(now)).map(trip => board.driver_of(db, trip))
}

// For a waiting driver who has gone without saying so.
export mutation clear_trip(_: Staff, edit db: State, now: Now, seen: Seen<Driver>) {
  claim identical(db.convoys, old db.convoys)
  claim if succeeds { db.waiting.differs_only_at(old db.waiting, seen.value.id) }

  driver_id = seen.value.id
  moves.check_not_held(db, now, driver_id)
  plan = db.waiting.get(driver_id)?.plan else fail calls.invalid("They're no longer waiting.")
  seen.check_unchanged(board.driver_of(db, Trip { driver_id, plan }))
  db.remove_waiting(driver_id)
}

// `going` has the ids of the drivers to take. The rest stay waiting, and are grouped again.
// `still_here` has those who were to go alone today, and who the mechanic says haven't left.
export mutation confirm(
  _: Staff,
  edit db: State,
  edit tx: Tx,
  seen: Seen<Party>,
  going: List<Text>,
  arrangements: Arrangements,
  still_here: List<Text> = [],
) {
  claim if succeeds and (old db).is_valid() { db.has_same_trips(old db) }
  claim if succeeds {
    moves.keeps_lone_drivers(old db, db, (old db).today(tx.now), still_here)
  }

  // The convoys that were already confirmed stay as they are.
  claim if succeeds {
    every id: Text {
      if (old db.convoys).row(id) is some(convoy) { db.convoys.row(id) == convoy }
    }
  }

  // The new one is as the mechanic asked, and nobody has accepted yet, not even the mechanic.
  claim if succeeds {
    every id: Text {
      if (old db.convoys).row(id) is none and db.convoys.row(id) is some(convoy) {
        convoy.arrangements == arrangements and every member in convoy.members {
          going.has(member.driver_id) and not member.has_accepted
        }
      }
    }
  }

  // Of the drivers whom the mechanic was shown, just those who were ticked have a place in it.
  claim if succeeds {
    any id: Text {
      (old db.convoys).row(id) is none
        and db.convoys.row(id) is some(convoy)
        and every driver in seen.value.drivers { convoy.has(driver.id) == going.has(driver.id) }
    }
  }

  today = db.today(tx.now)
  party = unchanged_party(db, today, seen)
  if party.standing is :confirmed(_) { fail calls.invalid("That convoy is already confirmed.") }

  chosen = party.drivers.filter(driver => going.has(driver.id))
  if chosen.size < 2 { fail calls.invalid("A convoy takes at least two drivers.") }
  moves.check_not_gone(db, tx.now, chosen.map(driver => driver.id), still_here)

  members = chosen.map(driver => Member { driver_id: driver.id, plan: driver.plan })
  moves.start_convoy(edit db, tx.new_id(), arranged(today, party.route, arrangements, members))
}

// `seen` comes from the browser, so it's only compared with the party as it is now.
fn unchanged_party(db: State, today: Date, seen: Seen<Party>) -> Party {
  party = board.parties_on(db, today).first_where(it => it.id == seen.value.id)
    else fail calls.invalid("That group is no longer on the board. Have another look.")
  seen.check_unchanged(party)
  party
}

pub fn arranged(
  today: Date,
  route: Route,
  arrangements: Arrangements,
  members: List<Member>,
) -> Convoy {
  day = arrangements.day
  if day < today {
    fail calls.invalid("{day_label(day)} has passed.", field: "day")
  }

  if not can_travel_together(members, route, day) {
    fail calls.invalid("Not everyone can leave on {day_label(day)}.", field: "day")
  }

  Convoy { route, arrangements, members }
}
