// A slow, plain version of the board, written from the brief. It calls none of the real code, and
// its days are days of March.
import time { Date }
import ../share/days { march }
import ../share/geography { Route }
import ../share/parties { Party, Wait }
import ./outlook { Offer }

pub data PlainTrip { name: Text, route: Route, first: Int, last: Int, has_accepted: Bool = false }
pub data PlainConvoy { route: Route, day: Int, trips: List<PlainTrip> }

pub data PlainBoard {
  today: Int = 1,
  waiting: List<PlainTrip> = [],
  convoys: List<PlainConvoy> = [],
  going_alone: Map<Text, Int> = Map(),
}

pub type PlainStanding = alone(Wait?) | suggested | confirmed

// Its trips are in the order of their names.
pub data PlainParty { route: Route, day: Int, trips: List<PlainTrip>, standing: PlainStanding }

pub fn PlainTrip.can_leave(self, route: Route, day: Int) -> Bool {
  @route == route and @first <= day <= @last
}

pub fn PlainBoard.is_held_alone(self, name: Str) -> Bool {
  @going_alone.get(name) is some(day) and @today > day
}

fn PlainBoard.still_waiting(self) -> List<PlainTrip> {
  @waiting.filter(it => it.last >= @today and not @is_held_alone(it.name))
}

// Lives through the days. Whenever someone can wait no longer, everyone who can leave goes too.
fn groups_of(trips: [PlainTrip]) -> List<PlainConvoy> {
  var groups = List<PlainConvoy>(), here = trips.sorted_by(it => it.name)
  var day = 1
  while not here.is_empty() {
    route = here.first_where(it => it.last == day)?.route else {
      day += 1
      continue
    }

    groups.push(PlainConvoy { route, day, trips: here.filter(it => it.can_leave(route, day)) })
    here.retain(it => not it.can_leave(route, day))
  }

  groups
}

fn companions(trips: [PlainTrip], name: Str) -> List<Text> {
  group = groups_of(trips).first_where(it => it.trips.any(trip => trip.name == name)) else never
  group.trips.map(it => it.name).filter(it => it != name)
}

// Adds a day at a time to a lone driver's window. It offers the first company of either kind, the
// first waiting drivers, and then the first of those whose company strands nobody.
pub fn PlainBoard.offers(self, loner: PlainTrip) -> List<Offer> {
  waiting = @still_waiting()
  var offers = List<Offer>()
  horizon = (waiting.map(it => it.last) + @convoys.map(it => it.day)).max() else 0
  for last in loner.last..=horizon {
    patient = PlainTrip { ..loner, last }
    changed = waiting.map(it => if it.name == loner.name { copy patient } else { copy it })
    company = companions(changed, loner.name)
    if company.is_empty() {
      convoys = @convoys.filter(it => it.day >= @today and patient.can_leave(it.route, it.day))
      if offers.is_empty() and convoys.map(it => it.day).min() is some(day) {
        wait = Wait { days: last - loner.last, until: march(day), is_for_convoy: true }
        offers.push(Offer { wait })
      }

      continue
    }

    stranded = waiting.map(it => it.name).sorted().filter(name => {
      companions(changed, name).is_empty() and not companions(waiting, name).is_empty()
    })

    if stranded.is_empty() or offers.all(it => it.wait.is_for_convoy) {
      wait = Wait { days: last - loner.last, until: march(last) }
      offers.push(Offer { wait, companions: company, stranded })
    }

    if stranded.is_empty() { break }
  }

  offers
}

pub fn PlainBoard.parties(self) -> List<PlainParty> {
  confirmed = @convoys.map(convoy => party_from(convoy, :confirmed))
  in_order(
    confirmed + groups_of(@still_waiting()).map(group => {
      [loner] = group.trips else return party_from(group, :suggested)
      party_from(group, :alone(@offers(loner).first()?.wait))
    })
  )
}

pub fn PlainBoard.party_of(self, name: Str) -> PlainParty? {
  @parties().first_where(party => party.trips.any(it => it.name == name))
}

// What a driver's own screen should show.
pub fn PlainBoard.outlook(self, name: Str) -> (PlainParty, List<Offer>)? {
  party = try @party_of(name)
  offers = if party.standing is :alone(_) { @offers(party.trips[0]) } else { [] }
  (party, offers)
}

fn party_from(group: PlainConvoy, standing: PlainStanding) -> PlainParty {
  trips = group.trips.sorted_by(it => it.name)
  PlainParty { route: group.route, day: group.day, trips, standing }
}

fn in_order(parties: [PlainParty]) -> List<PlainParty> {
  parties.sorted_by(it => (it.day, it.trips[0].name))
}

// The rest put the real board's answers in the same terms.

pub fn as_plain_parties(parties: [Party]) -> List<PlainParty> { in_order(parties.map(as_plain)) }

pub fn as_plain_outlook(party: Party, offers: [Offer]) -> (PlainParty, List<Offer>) {
  sorted_offers = offers.map(it => {
    Offer { ..it, companions: it.companions.sorted(), stranded: it.stranded.sorted() }
  })

  (as_plain(party), sorted_offers)
}

fn as_plain(party: Party) -> PlainParty {
  trips = party.drivers.map(driver => PlainTrip {
    name: driver.name,
    route: driver.plan.route,
    first: of_march(driver.plan.window.earliest),
    last: of_march(driver.plan.window.latest),
    has_accepted: driver.has_accepted,
  })

  standing: PlainStanding = match party.standing {
    :alone(wait) => :alone(wait)
    :suggested => :suggested
    :confirmed(_) => :confirmed
  }

  party_from(PlainConvoy { route: party.route, day: of_march(party.day), trips }, standing)
}

pub fn of_march(day: Date) -> Int { day.day_number() - march(0).day_number() }
