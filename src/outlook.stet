// What lies ahead for one driver, either with their trip as it is or with one that they're typing.
import time { Date }
import server/backend { Now, User }
import ../share/geography { Route }
import ../share/parties { Party, Wait }
import ../share/plans { Plan, Trip, Vehicle, Window }
import ./account
import ./board
import ./company
import ./state { State }

// A longer wait, with the names of those whom it would bring and of those whom it would strand.
pub data Offer { wait: Wait, companions: List<Text> = [], stranded: List<Text> = [] }

// `offers` is empty unless the driver is alone.
pub data Outlook { party: Party, offers: List<Offer> }

// Gives none if they have no trip, if its last day has passed, or if they're held as going alone.
export query mine(user: User, db: State, now: Now) -> Outlook? {
  claim if succeeds and result is some(outlook) { board.can_leave_as_shown(outlook.party) }

  outlook_for(db, db.today(now), Trip { driver_id: user.id, plan: try db.plan_of(user.id) })
}

export query preview(user: User, db: State, now: Now, route: Route, window: Window) -> Outlook? {
  plan = Plan { route, window, vehicle: Vehicle { model: "Your vehicle" } }
  outlook_for(db, db.today(now), Trip { driver_id: user.id, plan })
}

fn outlook_for(db: State, today: Date, trip: Trip) -> Outlook? {
  if db.place_of(trip.driver_id) is some((id, convoy)) {
    // A driver who has a place isn't regrouped, so a trip that doesn't fit it has no outlook.
    if not trip.plan.suits(convoy.route, convoy.arrangements.day) { return none }
    return Outlook { party: board.convoy_party(db, id, convoy), offers: [] }
  }

  if trip.plan.window.latest < today or db.hold_on(trip.driver_id, today) is not none {
    return none
  }

  var waiting = board.waiting_trips(db, today)
  waiting.retain(other => other.plan.route == trip.plan.route and other.driver_id != trip.driver_id)
  waiting.push(trip)
  party = try board.parties_of(db, today, waiting).first_where(it => it.has(trip.driver_id))
  :alone(some(shortest)) = party.standing else return Outlook { party, offers: [] }
  Outlook { party, offers: offers_for(db, trip, waiting, shortest) }
}

fn offers_for(db: State, loner: Trip, waiting: [Trip], shortest: Wait) -> List<Offer> {
  offers = company.waits_worth_offering(loner, waiting).map(outcome => Offer {
    wait: company.wait_until(loner.plan, outcome.until),
    companions: outcome.companions.map(id => account.name_of(db, id)),
    stranded: outcome.stranded.map(id => account.name_of(db, id)),
  })

  if shortest.is_for_convoy { [Offer { wait: shortest }] + offers } else { offers }
}
