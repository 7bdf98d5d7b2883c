// A driver's own trip, which they enter, change and withdraw.
import calls { Edit, Seen }
import time { Date }
import server/backend { Tx, User }
import ../share/days { day_label, days_between }
import ../share/plans { Plan, max_days_ahead, max_days_back }
import ./convoy { Member }
import ./moves
import ./state { State, Waiting }
import ./tracks

export query my_plan(user: User, db: State) -> Plan? { db.plan_of(user.id) }

export mutation enter(edit db: State, edit tx: Tx, plan: Plan) {
  claim if succeeds {
    db.has_trip(tx.user_id, plan) and needs_no_year(plan, db.today(tx.now))
  }

  moves.check_not_held(db, tx.now, tx.user_id)
  if db.is_out(tx.user_id) {
    fail calls.invalid(
      "You're still out on the track. Report that you arrived or turned back first."
    )
  }

  if db.plan_of(tx.user_id) is not none {
    fail calls.invalid("You already have a trip on the board. Change that one instead.")
  }

  today = db.today(tx.now)
  check_first_day(today, plan)
  check_plan(db, today, plan)
  db.put_waiting(tx.user_id, Waiting { plan })
}

export mutation change(edit db: State, edit tx: Tx, change: Edit<Plan>) -> Plan {
  claim if succeeds {
    db.has_trip(tx.user_id, result) and needs_no_year(result, db.today(tx.now))
  }

  moves.check_not_held(db, tx.now, tx.user_id)
  plan = change.over(own_plan(db, tx))
  check_first_day(db.today(tx.now), plan)
  save_plan(edit db, tx, plan)
  plan
}

export mutation wait_until(edit db: State, edit tx: Tx, seen: Seen<Plan>, day: Date) {
  moves.check_not_held(db, tx.now, tx.user_id)
  plan = own_plan(db, tx)
  seen.check_unchanged(plan)
  save_plan(edit db, tx, plan.waiting_until(day))
}

export mutation withdraw(edit db: State, edit tx: Tx, seen: Seen<Plan>) {
  claim if succeeds { moves.only_takes_out(old db, db, tx.user_id) }

  moves.check_not_held(db, tx.now, tx.user_id)
  seen.check_unchanged(own_plan(db, tx))
  moves.remove_trip(edit db, tx.user_id)
}

// A trip's days are shown without their year, so a reader takes each for the nearest such date.
spec fn needs_no_year(plan: Plan, today: Date) -> Bool {
  every day in [plan.window.earliest, plan.window.latest] {
    -183 < day.day_number() - today.day_number() < 183
  }
}

fn own_plan(db: State, tx: Tx) -> Plan {
  db.plan_of(tx.user_id) else fail calls.invalid("Your trip is no longer on the board.")
}

fn save_plan(edit db: State, tx: Tx, plan: Plan) {
  claim if succeeds { moves.only_changes_place_of(old db, db, tx.user_id) }
  claim if succeeds { db.has_trip(tx.user_id, plan) }
  claim if succeeds and (old db).is_valid() {
    db.is_valid() and every id: Text {
      every other: Plan {
        id == tx.user_id or db.has_trip(id, other) == (old db).has_trip(id, other)
      }
    }
  }

  // The same in the terms of `State.rules`, whose proofs need a long search without it.
  claim if succeeds and (old db).is_valid() {
    every id: Text { id == tx.user_id or db.plan_of(id) == (old db).plan_of(id) }
  }

  claim if succeeds and (old db).is_valid() {
    every id: Text {
      every member in (old db.convoys).row(id)?.members else [] {
        db.plan_of(member.driver_id) is not none
      }
    }
  }

  check_plan(db, db.today(tx.now), plan)
  (id, convoy) = db.place_of(tx.user_id) else return db.put_waiting(tx.user_id, Waiting { plan })
  day = convoy.arrangements.day
  if not plan.suits(convoy.route, day) {
    fail calls.invalid(
      "That doesn't fit your convoy on {day_label(day)}. Give up your place first."
    )
  }

  member = convoy.member(tx.user_id) else panic("it's their convoy")
  db.put_convoy(id, convoy.with_member(Member { ..member, plan }))
}

// This is only for the form. A driver who takes a wait keeps their first day, however old it is.
fn check_first_day(today: Date, plan: Plan) {
  if days_between(plan.window.earliest, today) > max_days_back {
    fail calls.invalid(
      "That's more than {max_days_back} days ago. Check the year.",
      field: "window.earliest",
    )
  }
}

fn check_plan(db: State, today: Date, plan: Plan) {
  _ = tracks.find(db, plan.route.track_id)
  latest = plan.window.latest
  if latest < today {
    fail calls.invalid("That day has passed. Today is {day_label(today)}.", field: "window.latest")
  }

  if days_between(today, latest) > max_days_ahead {
    fail calls.invalid("The board only looks {max_days_ahead} days ahead.", field: "window.latest")
  }
}
