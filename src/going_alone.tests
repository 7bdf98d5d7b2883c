import calls { Edit }
import test_tabs { css }
import server/scenarios { TestClient, wait }
import ../share/days { march }
import ../share/plans { plan_for }
import ./account
import ./convoys
import ./main { play }
import ./places { confirmed_convoy }
import ./trips { driver, plan_of, set_scene }
import ./workshop { board_summary, confirm_for, party_of }

with scenarios

pub fn go_alone(client: TestClient, day: Int) {
  client.send(Server.going_alone.choose(Seen.of(plan_of(client)), march(day)))
}

test "a driver says that they'll go alone, is still grouped, and takes it back" with test_tabs {
  play(() => {
    scene = set_scene()
    di = driver("Di", scene.north, 1, 4)
    wait(24h)
    tab = di.open_tab("/trip")
    expect tab.texts(css(".alone option"))[1..]
      == ["Tuesday 2 March", "Wednesday 3 March", "Thursday 4 March"]
    tab.type("Day to go alone", "2027-03-03")
    tab.click("I'll go alone")
    expect tab.is_visible("You're going alone on Wednesday 3 March")

    _ = driver("Eve", scene.north, 2, 5)
    expect board_summary(di) == ["suggested 4: Di, Eve"]
    workshop = scene.mick.open_tab("/workshop")
    expect workshop.texts(css(".about strong")) == ["Di Going alone on Wed 3 Mar", "Eve"]
    wait(5s)
    tab.click("I won't go alone")
    wait(5s)
    expect tab.is_visible("I'll go alone") and workshop.texts(css(".about strong")) == ["Di", "Eve"]
  })
}

test "only a waiting driver chooses their day, in their window and from today on" {
  play(() => {
    scene = set_scene()
    [ann, _] = confirmed_convoy(scene, ["Ann", "Bo"]) else never
    (di, eve) = (driver("Di", scene.north, 1, 5), driver("Eve", scene.north, 4, 5))
    wait(24h)
    expect go_alone(di, 6) fails e and e.message.contains("isn't one of the days")
    expect go_alone(eve, 3) fails e and e.message.contains("isn't one of the days")
    expect go_alone(di, 1) fails e and e.message == "Mon 1 Mar has passed."
    for other in [ann, copy scene.mick] {
      expect other.send(Server.going_alone.choose(Seen.of(plan_of(di)), march(3))) fails e
        and e.message == "You're no longer waiting."
    }

    expect scene.mick.send(Server.going_alone.list()) == []
    for day in [2, 5] {
      go_alone(di, day)
      expect di.send(Server.going_alone.my_day()) == march(day)
    }
  })
}

test "changing a trip, taking a wait or getting a place cancels going alone" {
  play(() => {
    scene = set_scene()
    _ = confirmed_convoy(scene, ["Ann", "Bo"])
    di = driver("Di", scene.north, 1, 5)
    go_alone(di, 3)
    match each(0..3) {
      0 => _ = di.send(Server.trips.change(Edit.of(plan_of(di), plan_for(scene.north, 1, 4))))
      1 => di.send(Server.trips.wait_until(Seen.of(plan_of(di)), march(8)))
      else => scene.mick.send(
        Server.convoys.add_driver(Seen.of(party_of(di, "Ann")), di.send(Server.account.my_id()))
      )
    }

    expect scene.mick.send(Server.going_alone.list()) == []
  })
}
