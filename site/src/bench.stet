// Works out Workshop's cards from the board, so that each card is given just its own facts.
import time { Date }
import ../../share/geography { Route }
import ../../share/parties { Arrangements, Board, Driver, Party, Standing }
import ../../share/wording { route_label }
import ../../src/going_alone { LoneDriver }

pub data Card { key id: Text, pile: Pile, leaving: Leaving, subject: Subject }

pub table Pile | title: Str     | if_empty: Str {
  due          | "Due to leave" | "Nobody is due to leave today."
  to_confirm   | "To confirm"   | "There's nothing to confirm."
  coming_up    | "Coming up"    | "No convoy is confirmed for a later day."
  alone        | "Still alone"  | "Nobody is waiting alone."
}

// Where and when a card's drivers are to go. `route` is its label.
pub data Leaving { route: Text, is_closed: Bool, day: Date, today: Date }

// A closure only matters on the leaving day itself. The server checks this as well.
pub fn Leaving.is_blocked(self) -> Bool { @is_closed and @day == @today }

pub type Subject =
  | due_alone(LoneDriver)
  | waiting(Party, List<GoingAlone>)
  | convoy(Party, Arrangements, List<Latecomer>)

// `is_due` says that their day to go alone has come.
pub data GoingAlone { lone: LoneDriver, is_due: Bool }

// A waiting driver whom a convoy would suit, and the party that they're in for now.
pub data Latecomer { driver: Driver, party_id: Text, standing: Standing, is_due_alone: Bool }

// A driver whose day to go alone is today has a card of their own, and is also in their party's.
pub fn cards_for(board: Board, lone_drivers: [LoneDriver]) -> List<Card> {
  going = lone_drivers.map(lone => GoingAlone { lone, is_due: lone.day <= board.today })
  going.filter(it => it.is_due).map(it => lone_card(board, it.lone))
    + board.parties.map(party => party_card(board, party, going))
}

fn lone_card(board: Board, lone: LoneDriver) -> Card {
  leaving = leaving_by(board, lone.driver.plan.route, lone.day)
  Card { id: lone.driver.id, pile: :due, leaving, subject: :due_alone(lone) }
}

fn party_card(board: Board, party: Party, going: [GoingAlone]) -> Card {
  pile: Pile = match party.standing {
    :confirmed(_) => if party.day <= board.today { :due } else { :coming_up }
    :suggested => :to_confirm
    :alone(_) => :alone
  }

  subject: Subject = match party.standing {
    :confirmed(arrangements) => :convoy(party, arrangements, latecomers_for(board, party, going))
    else => :waiting(party, going.filter(it => party.has(it.lone.driver.id)))
  }

  Card { id: party.id, pile, leaving: leaving_by(board, party.route, party.day), subject }
}

fn leaving_by(board: Board, route: Route, day: Date) -> Leaving {
  Leaving {
    route: route_label(board.tracks, route),
    is_closed: board.is_closed(route),
    day,
    today: board.today,
  }
}

fn latecomers_for(board: Board, convoy: Party, going: [GoingAlone]) -> List<Latecomer> {
  if convoy.day < board.today { return [] }
  due_alone = Set.of(going.filter(it => it.is_due).map(it => it.lone.driver.id))
  board.parties.filter(it => it.standing is not :confirmed(_)).flat_map(party => {
    party.drivers.filter(it => it.plan.suits(convoy.route, convoy.day)).map(driver => Latecomer {
      driver,
      party_id: party.id,
      standing: party.standing,
      is_due_alone: due_alone.has(driver.id),
    })
  })
}
