// A driver's place in a confirmed convoy, which they accept or give up.
import calls { Seen }
import server/backend { Now, Tx, User }
import ../share/days { day_label }
import ../share/parties { Arrangements, Hold, Setback }
import ./convoy { Convoy, Member }
import ./moves
import ./state { State, Waiting }

// What a driver is agreeing to. Who else has accepted can change without stopping them.
pub data Place { convoy_id: Text, arrangements: Arrangements }

export mutation accept(edit db: State, edit tx: Tx, seen: Seen<Place>) {
  claim if succeeds and (old db).is_valid() { db.has_same_trips(old db) }
  claim if succeeds { moves.only_changes_place_of(old db, db, tx.user_id) }

  (id, convoy, member) = own_place(db, tx, seen)
  day = convoy.arrangements.day
  if day < db.today(tx.now) {
    fail calls.invalid(
      "That convoy was due to leave on {day_label(day)}. Ask the mechanic about it."
    )
  }

  db.put_convoy(id, convoy.with_member(Member { ..member, has_accepted: true }))
}

// The driver stays on the board.
export mutation give_up(edit db: State, edit tx: Tx, seen: Seen<Place>) {
  claim if succeeds and (old db).is_valid() { db.has_same_trips(old db) }
  claim if succeeds { moves.only_takes_out(old db, db, tx.user_id) }

  // Nobody who is held loses their place. The proof of the store's rule about holds needs this.
  claim if succeeds {
    every id: Text {
      if (old db.convoys).row(id) is some(was) {
        every member in was.members {
          if was.holds(member.driver_id, (old db).today(tx.now)) {
            db.convoys.row(id) is some(convoy)
              and convoy.arrangements == was.arrangements
              and convoy.members.has(member)
          }
        }
      }
    }
  }

  moves.check_not_held(db, tx.now, tx.user_id)
  (_, _, member) = own_place(db, tx, seen)
  moves.remove_trip(edit db, tx.user_id)
  db.put_waiting(tx.user_id, Waiting { plan: member.plan })
}

// This lasts until they change their trip or get another place.
export query my_setback(user: User, db: State) -> Setback? { db.waiting.get(user.id)?.setback }

export query my_hold(user: User, db: State, now: Now) -> Hold? {
  db.hold_on(user.id, db.today(now))
}

fn own_place(db: State, tx: Tx, seen: Seen<Place>) -> (Text, Convoy, Member) {
  (id, convoy) =
    db.place_of(tx.user_id) else fail calls.invalid("You no longer have a place in that convoy.")
  seen.check_unchanged(Place { convoy_id: id, arrangements: convoy.arrangements })
  member = convoy.member(tx.user_id) else panic("it's their convoy")
  (id, convoy, member)
}
