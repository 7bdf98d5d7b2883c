// What happens between people: races, stale screens, lost replies and restarts.
import calls { Seen }
import tasks
import test_tabs { css }
import server/scenarios { kill, start, wait }
import ../share/days { march }
import ../share/parties { at_dawn }
import ./departures
import ./main { play }
import ./people { invited }
import ./places
import ./scenes {
  accept_place, board_summary, confirm_for, confirmed_convoy, driver, logbook_summary, party_of,
  place_of, plan_of, set_scene, wait_for_evening,
}
import ./trips
import ./workshop
import ./board

with scenarios

test "two mechanics confirm the same suggestion at once, and there's one convoy" {
  play(() => {
    simulate(only: [], () => {
      scene = set_scene()
      mechanics = [copy scene.mick, invited("Meg", :mechanic).0]
      _ = (driver("Ann", scene.north, 1, 3), driver("Bo", scene.north, 1, 6))
      party = party_of(scene.mick, "Ann")
      confirming =
        Server.workshop.confirm(Seen.of(party), party.drivers.map(it => it.id), at_dawn(3))
      replies = tasks.map_index(2, i => mechanics[i].post_call(confirming))
      expect replies.map(reply => reply.status()).sorted() == [200, 400]
      expect board_summary(scene.mick) == ["confirmed 3: Ann, Bo"]
    })
  })
}

test "two of three drivers give up their places at once, and the third isn't left in a convoy" {
  play(() => {
    simulate(only: [], () => {
      drivers = confirmed_convoy(set_scene(), ["Ann", "Bo", "Cy"])
      giving_up = Server.places.give_up(place_of(drivers[0]))
      expect tasks.map_index(2, i => drivers[i].post_call(giving_up)).all(it => it.status() == 200)
      expect board_summary(drivers[2]) == ["suggested 5: Ann, Bo, Cy"]
      expect drivers[2].send(Server.places.my_setback())?.reason == :others_left
    })
  })
}

test "a driver gives up their place just as it's marked departed, and only one of those happens" {
  play(() => {
    simulate(only: [], () => {
      scene = set_scene()
      (ann, bo) = (driver("Ann", scene.north, 1, 1), driver("Bo", scene.north, 1, 1))
      confirm_for(scene.mick, "Ann", at_dawn(1))
      for client in [copy ann, copy bo] { accept_place(client) }
      racing = [
        scene.mick.new_call(Server.departures.mark(Seen.of(party_of(ann, "Ann")), march(5))),
        ann.new_call(Server.places.give_up(place_of(ann))),
      ]
      [has_left, has_stayed] = tasks.map_index(2, i => racing[i].send().status() == 200) else never
      expect has_left != has_stayed
      expect (bo.send(Server.departures.my_last()) is not none) == has_left
      expect board_summary(bo).is_empty() == has_left
    })
  })
}

test "whatever races with the marking of a convoy, both of its held drivers are logged" {
  play(() => {
    scene = set_scene()
    [ann, bo] = confirmed_convoy(scene, ["Ann", "Bo"], accepting: 2) else never
    wait_for_evening(4)
    party = party_of(ann, "Ann")
    racing = [
      ann.new_call(Server.trips.withdraw(Seen.of(plan_of(ann)))),
      bo.new_call(Server.places.give_up(place_of(bo))),
      scene.mick.new_call(Server.people.set_disabled(party.drivers[1].id, true, :trip_and_convoy)),
      scene.mick.new_call(Server.departures.mark(Seen.of(party), march(5))),
    ]
    simulate(only: [], () => {
      expect tasks.map_index(4, i => racing[i].send().status()) == [400, 400, 400, 200]
      expect logbook_summary(scene.mick) == ["Wed 3 Mar: Ann, Bo"]
    })
  })
}

test "the mechanic is stopped once if a suggestion changes while they're confirming it"
    with test_tabs {
  play(() => {
    scene = set_scene()
    _ = (driver("Ann", scene.north, 1, 3), driver("Bo", scene.north, 1, 6))
    tab = scene.mick.open_tab("/workshop")
    tab.click("Confirm Ann, Bo")
    _ = driver("Cy", scene.north, 2, 6)
    wait(5s)
    tab.click("Confirm the convoy")
    expect tab.has_text(css("body"), "changed since")
    expect board_summary(scene.mick) == ["suggested 3: Ann, Bo, Cy"]
    tab.click("Confirm the convoy")
    expect board_summary(scene.mick) == ["confirmed 3: Ann, Bo, Cy"]
  })
}

test "a suggestion that changed before Confirm was pressed is confirmed as its dialog shows it"
    with test_tabs {
  play(() => {
    scene = set_scene()
    _ = (driver("Ann", scene.north, 1, 3), driver("Bo", scene.north, 1, 6))
    tab = scene.mick.open_tab("/workshop")
    _ = driver("Cy", scene.north, 2, 6)
    wait(5s)
    tab.click("Confirm Ann, Bo, Cy")
    expect tab.is_checked("Cy")
    tab.click("Confirm the convoy")
    expect board_summary(scene.mick) == ["confirmed 3: Ann, Bo, Cy"]
  })
}

test "a convoy is confirmed once and with no complaint, whatever the network does" with test_tabs {
  play(() => {
    scene = set_scene()
    _ = (driver("Ann", scene.north, 1, 3), driver("Bo", scene.north, 1, 6))
    tab = scene.mick.open_tab("/workshop")
    tab.click("Confirm Ann, Bo")
    tab.set_network(each(:lost_request(1), :lost_reply(1), :repeat(5s)))
    tab.click("Confirm the convoy")
    wait(45s)
    expect board_summary(scene.mick) == ["confirmed 3: Ann, Bo"]
    expect tab.count(css("dialog")) == 0 and not tab.has_text(css("body"), "no longer")
  })
}

test "the board is the same after a restart" {
  play(() => {
    scene = set_scene()
    [ann, _] = confirmed_convoy(scene, ["Ann", "Bo"]) else never
    accept_place(ann)
    _ = driver("Cy", scene.north, 1, 2)
    before = ann.send(Server.board.show())
    kill()
    start([])
    expect ann.send(Server.board.show()) == before
  })
}

test "a crash while a convoy of two breaks up loses neither driver" {
  play(() => {
    [ann, bo] = confirmed_convoy(set_scene(), ["Ann", "Bo"]) else never
    (same_call, giving_up) =
      (ann.with_header("idempotency-key", "k1"), Server.places.give_up(place_of(ann)))
    _ = simulate(() => same_call.post_call(giving_up))
    same_call.send(giving_up)
    expect board_summary(bo) == ["suggested 5: Ann, Bo"]
  })
}
