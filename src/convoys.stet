// What the mechanic does with a convoy once it's confirmed.
import calls { Edit, Seen }
import server/backend { Now, Staff }
import ../share/parties { Arrangements, Party }
import ./board
import ./convoy { Convoy, Member }
import ./moves
import ./state { State }
import ./workshop

export mutation rearrange(
  _: Staff,
  edit db: State,
  now: Now,
  id: Text,
  change: Edit<Arrangements>,
) -> Arrangements {
  claim if succeeds and (old db).is_valid() { db.has_same_trips(old db) }
  claim if succeeds { db.convoys.differs_only_at(old db.convoys, id) }

  // It gets the new arrangements, and keeps its drivers.
  claim if succeeds {
    (old db.convoys).row(id) is some(was)
      and db.convoys.row(id) is some(convoy)
      and convoy.arrangements == result
      and every driver_id: Text { convoy.has(driver_id) == was.has(driver_id) }
  }

  // A new day asks everyone again, even the mechanic who chose it. Otherwise their answers stand.
  claim if succeeds
      and (old db.convoys).row(id) is some(was)
      and db.convoys.row(id) is some(convoy) {
    if result.day == was.arrangements.day {
      convoy.members == was.members
    } else {
      every member in convoy.members { not member.has_accepted }
    }
  }

  convoy = find(db, id)
  arrangements = change.over(convoy.arrangements)

  // An acceptance only counts for the day that it was given for.
  members = if arrangements.day == convoy.arrangements.day {
    convoy.members
  } else {
    convoy.members.map(member => Member { ..member, has_accepted: false })
  }

  db.put_convoy(id, workshop.arranged(db.today(now), convoy.route, arrangements, members))
  arrangements
}

// The newcomer still has to accept. `still_here` is as in `workshop.confirm`.
export mutation add_driver(
  _: Staff,
  edit db: State,
  now: Now,
  seen: Seen<Party>,
  driver_id: Text,
  still_here: List<Text> = [],
) {
  claim if succeeds and (old db).is_valid() { db.has_same_trips(old db) }
  claim if succeeds {
    moves.keeps_lone_drivers(old db, db, (old db).today(now), still_here)
  }

  claim if succeeds { db.convoys.differs_only_at(old db.convoys, seen.value.id) }
  claim if succeeds {
    (old db.convoys).row(seen.value.id) is some(was)
      and (old db.waiting).row(driver_id) is some(waiting)
      and db.convoys.row(seen.value.id) is some(convoy)
      and convoy.arrangements == was.arrangements
      and convoy.members == was.members + [Member { driver_id, plan: waiting.plan }]
  }

  convoy = unchanged_convoy(db, seen)
  moves.check_not_gone(db, now, [copy driver_id], still_here)
  plan = db.waiting.get(driver_id)?.plan else fail calls.invalid("They're no longer waiting.")
  members = convoy.members + [Member { driver_id, plan }]
  db.put_convoy(
    seen.value.id,
    workshop.arranged(db.today(now), convoy.route, convoy.arrangements, members),
  )
  db.remove_waiting(driver_id)
}

// The driver goes back to waiting.
export mutation take_out(_: Staff, edit db: State, seen: Seen<Party>, driver_id: Text) {
  claim if succeeds and (old db).is_valid() { db.has_same_trips(old db) }
  claim if succeeds { moves.only_takes_out(old db, db, driver_id) }
  claim if succeeds { (old db.convoys).row(seen.value.id)?.has(driver_id) == true }
  claim if succeeds { db.waiting.row(driver_id) is not none }

  convoy = unchanged_convoy(db, seen)
  member = convoy.member(driver_id) else fail calls.invalid("They aren't in that convoy.")
  moves.remove_trip(edit db, driver_id)
  moves.send_back(edit db, convoy, [member], :taken_out)
}

export mutation call_off(_: Staff, edit db: State, seen: Seen<Party>) {
  claim if succeeds and (old db).is_valid() { db.has_same_trips(old db) }
  claim if succeeds {
    db.convoys.differs_only_at(old db.convoys, seen.value.id) and not db.convoys.has(seen.value.id)
  }

  claim if succeeds and (old db).is_valid() {
    (old db.convoys).row(seen.value.id) is some(convoy)
      and every member in convoy.members { db.waiting.row(member.driver_id)?.plan == member.plan }
  }

  convoy = unchanged_convoy(db, seen)
  db.remove_convoy(seen.value.id)
  moves.send_back(edit db, convoy, convoy.members, :called_off)
}

pub fn unchanged_convoy(db: State, seen: Seen<Party>) -> Convoy {
  id = seen.value.id
  convoy = find(db, id)
  seen.check_unchanged(board.convoy_party(db, id, convoy))
  convoy
}

fn find(db: State, id: Str) -> Convoy {
  db.convoys.get(id) else fail calls.invalid("That convoy is no longer on the board.")
}
