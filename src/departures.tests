import calls { Edit }
import test_tabs { BrowserTab, css }
import server/scenarios { TestClient, wait }
import ../share/geography { Track }
import ../share/plans { plan_for }
import ./account { joined }
import ./main { play }
import ./places { accept_place, confirmed_convoy }
import ./tracks { birdsville }
import ./trips { set_scene }
import ./workshop { board_summary, confirm_for, party_of }

with scenarios

pub fn send_off(mick: TestClient, name: Str) {
  mick.send(Server.departures.mark(Seen.of(party_of(mick, name))))
}

// An open tab would ask for news all through the wait, which makes a scene slow.
fn come_back_after(mick: TestClient, tab: BrowserTab, time: Duration) -> BrowserTab {
  tab.close()
  wait(time)
  mick.open_tab("/workshop")
}

test "a convoy leaves with those who accepted, and the rest go back to waiting" with test_tabs {
  play(() => {
    scene = set_scene()
    [ann, bo, cy] = confirmed_convoy(scene, ["Ann", "Bo", "Cy"]) else never
    accept_place(ann)
    accept_place(cy)
    var tab = scene.mick.open_tab("/workshop")
    expect not tab.is_visible("Mark Ann, Bo, Cy as departed")

    tab = come_back_after(scene.mick, tab, 48h)
    expect tab.texts(css(".pile-due h3")) == ["3 vehicles, today at 6:30 am"]
    tab.click("Mark Ann, Bo, Cy as departed")
    expect tab.has_text(css("dialog"), "Bo will stay behind")
    tab.click("They've left")
    expect board_summary(bo) == ["alone 5: Bo"]
    expect bo.open_tab("/trip").has_text(css(".setback"), "left without you")
    expect bo.send(Server.departures.my_last()) is none
    expect ann.open_tab("/trip").has_text(css(".last-trip"), "left for Birdsville on Wed 3 Mar")
    ann.send(Server.trips.enter(plan_for(scene.south, 9, 12)))
  })
}

test "a convoy doesn't leave early, with one driver, or on a driver's word" with test_tabs {
  play(() => {
    scene = set_scene()
    [ann, bo] = confirmed_convoy(scene, ["Ann", "Bo"]) else never
    accept_place(ann)
    wait(24h)
    expect send_off(scene.mick, "Ann") fails e and e.message.contains("isn't due until Wed 3 Mar")
    wait(24h)
    expect scene.mick.open_tab("/workshop").is_disabled("Mark Ann, Bo as departed")
    expect send_off(scene.mick, "Ann") fails e and e.message.contains("At least two drivers")
    accept_place(bo)
    expect send_off(ann, "Ann") fails e and e.kind is :forbidden
    send_off(scene.mick, "Ann")
  })
}

test "no convoy is sent down a closed track, but one that has gone can be marked late"
    with test_tabs {
  play(() => {
    scene = set_scene()
    drivers = confirmed_convoy(scene, ["Ann", "Bo"])
    for client in drivers { accept_place(client) }
    closing = Edit.of(birdsville, Track { ..birdsville, is_closed: true })
    _ = scene.mick.send(Server.tracks.update(scene.north.track_id, closing))
    wait(48h)
    anns_tab = drivers[0].open_tab("/trip")
    expect anns_tab.has_text(css(".alert"), "Birdsville Track is closed for now.")
    anns_tab.close()
    var tab = scene.mick.open_tab("/workshop")
    expect tab.is_disabled("Mark Ann, Bo as departed")
    expect send_off(scene.mick, "Ann") fails e and e.message == "Birdsville Track is closed."

    tab = come_back_after(scene.mick, tab, 96h)
    expect tab.texts(css(".pile-due h3")) == ["2 vehicles, due to have left on Wed 3 Mar"]
    tab.click("Mark Ann, Bo as departed")
    expect tab.is_visible("Did this convoy leave on Wed 3 Mar?")
    tab.click("They've left")
    expect drivers[0].send(Server.departures.my_last())?.day.day == 3
  })
}

test "a driver who has been through twice is reminded of the later trip" {
  play(() => {
    scene = set_scene()
    drivers = [joined("Ann"), joined("Bo")]
    for route in [copy scene.north, copy scene.west] {
      for client in drivers { client.send(Server.trips.enter(plan_for(route, 1, 1))) }
      confirm_for(scene.mick, "Ann", 1)
      for client in drivers { accept_place(client) }
      send_off(scene.mick, "Ann")
    }

    expect drivers[0].send(Server.departures.my_last())?.destination == "Halls Creek"
  })
}
