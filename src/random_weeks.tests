// Five drivers and a mechanic do whatever is drawn, and the brief's rules are checked on the board
// after each step. A step may be refused, but never by `State.rules`, which would be a 500.
import calls { Edit, Seen }
import server/scenarios { Reply, TestClient, wait }
import ../share/days { days_between, march }
import ../share/parties { Board, Party }
import ../share/plans { plan_for }
import ./account { joined }
import ./convoy { at_dawn }
import ./convoys
import ./departures
import ./main { play }
import ./places { place_of }
import ./trips { Scene, set_scene }
import ./workshop
import ./board

type Act =
  | put_up
  | withdraw
  | accept
  | give_up
  | confirm
  | add
  | take_out
  | move
  | call_off
  | depart
  | sleep

// `who` is the driver who acts, or whose party the mechanic acts on.
data Step {
  act: Act,
  who: Int where 0 <= it < 5,
  start: Int where 0 <= it <= 2,
  length: Int where 0 <= it <= 3,
}

fn put_up(scene: Scene, client: TestClient, step: Step, today: Int) -> Reply {
  route = if step.who == 4 and step.length == 0 { scene.south } else { scene.north }
  plan = plan_for(route, today + step.start, today + step.start + step.length)
  saved = client.send(Server.trips.my_plan()) else return client.post_call(Server.trips.enter(plan))
  client.post_call(Server.trips.change(Edit.of(saved, plan)))
}

// Gives none if there's nothing for the step to act on.
fn take_step(scene: Scene, client: TestClient, step: Step, board: Board) -> Reply? {
  today = days_between(march(0), board.today)
  if step.act is :put_up { return put_up(scene, client, step, today) }

  id = client.send(Server.account.my_id())
  party = try board.parties.first_where(it => it.has(id))
  (mick, seen, arrangements) = (scene.mick, Seen.of(party), at_dawn(today + step.start))
  match (step.act, party.standing) {
    (:withdraw, _) =>
      client.post_call(Server.trips.withdraw(Seen.of(try client.send(Server.trips.my_plan()))))
    (:accept, :confirmed(_)) => client.post_call(Server.places.accept(place_of(client)))
    (:give_up, :confirmed(_)) => client.post_call(Server.places.give_up(place_of(client)))
    (:confirm, _) =>
      mick.post_call(Server.workshop.confirm(seen, party.drivers.map(it => it.id), arrangements))
    (:add, _) =>
      mick.post_call(Server.convoys.add_driver(Seen.of(try confirmed(board).first()), id))
    (:take_out, _) => mick.post_call(Server.convoys.take_out(seen, id))
    (:move, :confirmed(was)) =>
      mick.post_call(Server.convoys.rearrange(party.id, Edit.of(was, arrangements)))
    (:call_off, _) => mick.post_call(Server.convoys.call_off(seen))
    (:depart, _) => mick.post_call(Server.departures.mark(seen))
    else => none
  }
}

fn confirmed(board: Board) -> List<Party> {
  board.parties.filter(it => it.standing is :confirmed(_))
}

fn check_board(board: Board) {
  ids = board.parties.flat_map(party => party.drivers.map(it => it.id))
  expect Set.of(ids).size == ids.size
  for party in board.parties {
    expect (party.drivers.size == 1) == (party.standing is :alone(_))
    for driver in party.drivers {
      expect driver.plan.route == party.route
      expect driver.plan.window.earliest <= party.day <= driver.plan.window.latest
    }
  }
}

test "whatever anyone does, the board keeps the brief's rules" (steps: List<Step>) with scenarios {
  set_time_limit(2m)
  play(() => {
    scene = set_scene()
    drivers = ["Ann", "Bo", "Cy", "Di", "Eve"].map(name => joined(name))

    // Starting with a convoy that's ready to leave lets a short run reach every kind of step.
    opening = [
      (Act.put_up, 0),
      (:put_up, 1),
      (:put_up, 2),
      (:confirm, 0),
      (:accept, 0),
      (:accept, 1),
      (:put_up, 3),
    ].map(((act, who)) => Step { act, who, start: 0, length: 2 })
    var board = scene.mick.send(Server.board.show())
    for step in opening + steps[..min(steps.size, 25)] {
      (before, client) = (copy board, drivers[step.who])
      if step.act is :sleep {
        wait(24h, jumps: 2)
      } else if take_step(scene, client, step, before) is some(reply) {
        expect reply.status() is 200 | 400
      }

      board = scene.mick.send(Server.board.show())
      check_board(board)

      // Neither time nor an outsider changes a confirmed convoy.
      id = client.send(Server.account.my_id())
      for party in confirmed(before) {
        if step.act is :sleep or (step.act is not :add and not party.has(id)) {
          expect board.parties.has(party)
        }
      }
    }
  })
}
