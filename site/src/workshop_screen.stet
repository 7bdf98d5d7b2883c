// The mechanic's screen, which sorts the board's parties by what there is to do about them.
import time { Date }
import ../../share/days { long_day_label }
import ../../share/parties { Board, Driver, Party }
import ../../src/workshop
import ./layout { Shell }
import ./party_parts { DriverRow }
import ./workshop_cards { PartyCard, WaitingControls }

view WorkshopScreen() at "/workshop" in Shell {
  live shown = await Server.workshop.show()
  live lapsed = await Server.workshop.lapsed()

  <title>"Workshop"</title>
  <header><hgroup><h1>"Workshop"</h1><p>{long_day_label(@shown.today)}</p></hgroup></header>
  if @shown.parties.is_empty() {
    <p class="empty">"Nobody is waiting, so there's nothing to confirm."</p>
  }
  for pile in Pile.all { <PileOfCards pile={pile} shown={@shown}/> }
  if not @lapsed.is_empty() { <LapsedTrips lapsed={@lapsed}/> }
}

table Pile   | title: Str {
  due        | "Due to leave"
  to_confirm | "To confirm"
  coming_up  | "Coming up"
  alone      | "Still alone"
}

fn pile_for(party: Party, today: Date) -> Pile {
  match party.standing {
    :confirmed(_) => if party.day <= today { :due } else { :coming_up }
    :suggested => :to_confirm
    :alone(_) => :alone
  }
}

view PileOfCards(pile: Pile, shown: Board) {
  live in_pile = shown.parties.filter(party => pile_for(party, shown.today) == pile)

  if not @in_pile.is_empty() {
    <section class="pile-{pile.name}">
      <h2>"{pile.title} " <span class="badge">"{@in_pile.size}"</span></h2>
      <div class="cards roomy">
        for party in @in_pile { <PartyCard party={party} shown={shown}/> }
      </div>
    </section>
  }
}

view LapsedTrips(lapsed: List<Driver>) {
  <section class="lapsed">
    <h2>"Past their last day " <span class="badge">"{lapsed.size}"</span></h2>
    <p class="muted">"They may have gone on alone, or may just need new days."</p>
    <ul class="drivers">
      for driver in lapsed {
        <DriverRow driver={driver}><WaitingControls driver={driver}/></DriverRow>
      }
    </ul>
  </section>
}
