// The mechanic's screen, which sorts the board's parties by what there is to do about them.
import time { Date }
import ../../share/days { long_day_label }
import ../../share/parties { Board, Driver, Party }
import ../../share/wording { route_label }
import ../../src/going_alone { LoneDriver }
import ../../src/watch
import ../../src/workshop
import ./layout { Shell }
import ./party_parts { DriverRow }
import ./watch_list { WatchList }
import ./workshop_cards { LoneDriverCard, PartyCard, WaitingControls }

view WorkshopScreen() at "/workshop" in Shell {
  live shown = await Server.workshop.show()
  live lapsed = await Server.workshop.lapsed()
  live lone = await Server.going_alone.list()
  live out = await Server.watch.list()

  <title>"Workshop"</title>
  <header><hgroup><h1>"Workshop"</h1><p>{long_day_label(@shown.today)}</p></hgroup></header>
  <WatchList out={@out} today={@shown.today}/>
  <div class="bench">
    <div>
      <PileOfCards pile={:due} shown={@shown} lone={@lone}/>
      <PileOfCards pile={:to_confirm} shown={@shown} lone={@lone}/>
    </div>
    <div>
      <PileOfCards pile={:coming_up} shown={@shown} lone={@lone}/>
      <PileOfCards pile={:alone} shown={@shown} lone={@lone}/>
      if not @lapsed.is_empty() { <LapsedTrips lapsed={@lapsed} shown={@shown}/> }
    </div>
  </div>
}

table Pile   | title: Str     | if_empty: Str {
  due        | "Due to leave" | "Nobody is due to leave today."
  to_confirm | "To confirm"   | "There's nothing to confirm."
  coming_up  | "Coming up"    | "No convoy is confirmed for a later day."
  alone      | "Still alone"  | "Nobody is waiting alone."
}

fn pile_for(party: Party, today: Date) -> Pile {
  match party.standing {
    :confirmed(_) => if party.day <= today { :due } else { :coming_up }
    :suggested => :to_confirm
    :alone(_) => :alone
  }
}

view PileOfCards(pile: Pile, shown: Board, lone: List<LoneDriver>) {
  live in_pile = shown.parties.filter(party => pile_for(party, shown.today) == pile)
  live leaving_alone = lone.filter(it => pile is :due and it.day <= shown.today)

  <section class="pile-{pile.name}">
    <h2>{pile.title}</h2>
    if @in_pile.is_empty() and @leaving_alone.is_empty() { <p class="muted">{pile.if_empty}</p> }
    for it in @leaving_alone key it.driver.id { <LoneDriverCard lone={it} shown={shown}/> }
    for party in @in_pile { <PartyCard party={party} shown={shown} lone={lone}/> }
  </section>
}

view LapsedTrips(lapsed: List<Driver>, shown: Board) {
  <section class="lapsed">
    <h2>"Past their last day"</h2>
    <p class="muted">"They may have gone on alone, or may just need new days."</p>
    <ul class="drivers">
      for driver in lapsed {
        <DriverRow driver={driver} route={route_label(shown.tracks, driver.plan.route)}>
          <WaitingControls driver={driver}/>
        </DriverRow>
      }
    </ul>
  </section>
}
