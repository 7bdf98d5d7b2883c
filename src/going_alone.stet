// A waiting driver's word that they'll go on a certain day, even if no company turns up.
import calls { Seen }
import time { Date }
import server/backend { Now, Staff, Tx, User }
import ../share/days { day_label }
import ../share/parties { Driver }
import ../share/plans { Plan, Trip }
import ./board
import ./moves
import ./state { State, Waiting }

export query my_day(user: User, db: State) -> Date? { db.waiting.get(user.id)?.alone_on }

export mutation choose(edit db: State, edit tx: Tx, seen: Seen<Plan>, day: Date) {
  waiting = own_waiting(db, tx)
  seen.check_unchanged(waiting.plan)
  if day < db.today(tx.now) {
    fail calls.invalid("{day_label(day)} has passed.", field: "day")
  }

  if not waiting.plan.suits(waiting.plan.route, day) {
    fail calls.invalid("{day_label(day)} isn't one of the days that you can leave.", field: "day")
  }

  db.put_waiting(tx.user_id, Waiting { ..waiting, alone_on: day })
}

export mutation take_back(edit db: State, edit tx: Tx, seen: Seen<Date>) {
  waiting = own_waiting(db, tx)
  seen.check_unchanged(waiting.alone_on else fail calls.invalid("You're no longer going alone."))
  db.put_waiting(tx.user_id, Waiting { ..waiting, alone_on: none })
}

fn own_waiting(db: State, tx: Tx) -> Waiting {
  moves.check_not_held(db, tx.now, tx.user_id)
  db.waiting.get(tx.user_id) else fail calls.invalid("You're no longer waiting.")
}

// This isn't part of the board, since other drivers needn't know when someone will be by
// themselves.
pub data LoneDriver { driver: Driver, day: Date }

export query list(_: Staff, db: State) -> List<LoneDriver> {
  var found = List<LoneDriver>()
  for row in db.waiting.all() {
    if lone_driver(db, row.key(), row.value()) is some(lone) { found.push(lone) }
  }

  found.sorted_by(it => it.day)
}

// Ends a hold. Until their day is over, nobody can know that they won't go.
export mutation mark_stayed(_: Staff, edit db: State, now: Now, seen: Seen<LoneDriver>) {
  waiting = unchanged(db, seen)
  if not waiting.is_held(db.today(now)) {
    fail calls.invalid("They may still go on {day_label(seen.value.day)}.")
  }

  db.put_waiting(seen.value.driver.id, Waiting { ..waiting, alone_on: none })
}

fn lone_driver(db: State, driver_id: Str, waiting: Waiting) -> LoneDriver? {
  day = try waiting.alone_on
  LoneDriver { driver: board.driver_of(db, Trip { driver_id, plan: waiting.plan }), day }
}

pub fn unchanged(db: State, seen: Seen<LoneDriver>) -> Waiting {
  driver_id = seen.value.driver.id
  waiting = db.waiting.get(driver_id) else fail calls.invalid("They're no longer waiting.")
  seen.check_unchanged(
    lone_driver(db, driver_id, waiting) else fail calls.invalid("They aren't going alone.")
  )
  waiting
}
