// Tells a driver who they would leave with, or what waiting would bring.
import calls
import locale
import time { Date }
import ../../share/days { day_label, long_day_label }
import ../../share/plans { Plan }
import ../../share/wording { days_label, wait_label }
import ../../src/outlook { Offer, Outlook }
import ../../src/trips
import ./party_parts { DriverList, StandingBadge }
import ./place_card { PlaceDetails }

pub view OutlookCard(outlook: Outlook, plan: Plan, my_id: Str, today: Date, is_held: Bool) {
  live party = outlook.party

  <article class="card stack party-card outlook {@party.standing.tone()}">
    <div><StandingBadge party={@party}/></div>
    match @party.standing {
      :alone(_) => {
        <h2>"You're alone so far"</h2>
        if outlook.offers.is_empty() {
          <p class="muted">
            "No wait would bring company yet. This changes as soon as someone comes through who's going your way."
          </p>
        }
        for offer in outlook.offers key offer.wait.days { <OfferRow offer={offer} plan={plan}/> }
      }
      :suggested => {
        <h2>"You could leave together on {long_day_label(@party.day)}"</h2>
        <p class="muted">
          "This can still change as drivers come and go, until the mechanic confirms it."
        </p>
        <DriverList party={@party} my_id={my_id}/>
      }
      :confirmed(it) => <PlaceDetails
        party={@party}
        arrangements={it}
        my_id={my_id}
        today={today}
        is_held={is_held}
      />
    }
  </article>
}

view OfferRow(offer: Offer, plan: Plan) {
  live decision = calls.deciding_on(plan)

  <div class="offer">
    <OfferText offer={offer}/>
    if offer.wait.days > 0 {
      <button
        class.primary={offer.stranded.is_empty()}
        on.click={await Server.trips.wait_until(@decision.seen, offer.wait.until)}
      >
        "Wait {days_label(offer.wait.days)}"
      </button>
    }
  </div>
}

view OfferText(offer: Offer) {
  live wait = offer.wait

  <p>
    if @wait.is_for_convoy {
      "{wait_label(@wait)} Ask at the workshop."
    } else {
      <strong>"{days_label(@wait.days)} of waiting"</strong>
      ", until {day_label(@wait.until)}, would bring {locale.list(offer.companions)}."
      if not offer.stranded.is_empty() { " That would leave {locale.list(offer.stranded)} alone." }
    }
  </p>
}

// Goes in the form, and follows what's typed in it.
pub view Preview(outlook: Outlook, my_id: Str) {
  live party = outlook.party
  live others = @party.drivers.filter(driver => driver.id != my_id).map(driver => driver.name)

  <div class="preview {@party.standing.tone()}">
    if @others.is_empty() {
      <p>"With these days you'd be alone, for now."</p>
      for offer in outlook.offers key offer.wait.days { <OfferText offer={offer}/> }
    } else {
      <p>
        "With these days you'd leave on "
        <strong>{day_label(@party.day)}</strong>
        " with {locale.list(@others)}."
      </p>
    }
  </div>
}
