// The mechanic's screen, which sorts the board's parties by what there is to do about them.
import ../../share/days { long_day_label }
import ../../share/geography { ListedTrack }
import ../../share/parties { Driver }
import ../../share/wording { route_label }
import ../../src/going_alone
import ../../src/watch
import ../../src/workshop
import ./bench { Card, Pile, cards_for }
import ./layout { Shell }
import ./party_parts { DriverRow }
import ./watch_list { WatchList }
import ./workshop_cards { WaitingControls, WorkshopCard }

view WorkshopScreen() at "/workshop" in Shell {
  live shown = await Server.workshop.show()
  live lapsed = await Server.workshop.lapsed()
  live lone = await Server.going_alone.list()
  live out = await Server.watch.list()
  live cards = cards_for(@shown, @lone)

  <title>"Workshop"</title>
  <header><hgroup><h1>"Workshop"</h1><p>{long_day_label(@shown.today)}</p></hgroup></header>
  <WatchList out={@out} today={@shown.today}/>
  <div class="bench">
    <div>
      <PileOfCards pile={:due} cards={@cards}/>
      <PileOfCards pile={:to_confirm} cards={@cards}/>
    </div>
    <div>
      <PileOfCards pile={:coming_up} cards={@cards}/>
      <PileOfCards pile={:alone} cards={@cards}/>
      if not @lapsed.is_empty() { <LapsedTrips lapsed={@lapsed} tracks={@shown.tracks}/> }
    </div>
  </div>
}

view PileOfCards(pile: Pile, cards: List<Card>) {
  live in_pile = cards.filter(card => card.pile == pile)

  <section class="pile-{pile.name}">
    <h2>{pile.title}</h2>
    if @in_pile.is_empty() { <p class="muted">{pile.if_empty}</p> }
    for card in @in_pile {
      <WorkshopCard subject={card.subject} leaving={card.leaving}/>
    }
  </section>
}

view LapsedTrips(lapsed: List<Driver>, tracks: List<ListedTrack>) {
  <section class="lapsed">
    <h2>"Past their last day"</h2>
    <p class="muted">"They may have gone on alone, or may just need new days."</p>
    <ul class="drivers">
      for driver in lapsed {
        <DriverRow driver={driver} route={route_label(tracks, driver.plan.route)}>
          <WaitingControls driver={driver}/>
        </DriverRow>
      }
    </ul>
  </section>
}
