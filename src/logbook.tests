import calls { Edit, Seen }
import test_tabs { css }
import server/scenarios { wait }
import ../share/parties { at_dawn }
import ../share/days { march }
import ./account { joined }
import ./main { play }
import ./scenes {
  accept_place, as_lone, confirm_for, confirmed_convoy, convoy_out, departure_of, driver, go_alone,
  leave_again, plan_of, report_for, report_in, send_off, set_scene, wait_for_clock,
  wait_for_evening,
}
import ./trips
import ./tracks
import ./departures

with scenarios, test_tabs

test "the logbook lists who really left, newest first, even once their track is gone" {
  play(() => {
    scene = set_scene()
    [ann, bo, _] = confirmed_convoy(scene, ["Ann", "Bo", "Cy"]) else never
    var with_family = plan_of(ann)
    with_family.vehicle.people = 4
    _ = ann.send(Server.trips.change(Edit.of(plan_of(ann), with_family)))
    (di, eve) = (driver("Di", scene.west, 1, 2), driver("Eve", scene.west, 1, 2))
    confirm_for(scene.mick, "Di", at_dawn(2))
    for client in [ann, bo, di, eve] { accept_place(client) }
    wait_for_evening(4)
    send_off(scene.mick, "Ann")
    send_off(scene.mick, "Di")
    scene.mick.send(Server.tracks.remove(Seen.of(scene.mick.send(Server.tracks.list())[1])))

    tab = scene.mick.open_tab("/logbook")
    newer: List<Text> = [
      "Wed 3 Mar 2027",
      "Birdsville Track to Birdsville",
      "Ann, Bo",
      "2",
      "5",
      "2 out",
    ]
    older: List<Text> = [
      "Tue 2 Mar 2027",
      "Tanami Road to Halls Creek",
      "Di, Eve",
      "2",
      "2",
      "2 out",
    ]
    expect tab.texts(css("tbody td")) == newer + older
    tab.click("Wed 3 Mar 2027")
    expect tab.is_visible("Left on Wednesday 3 March 2027, with 5 people in 2 vehicles.")
    tab.click("Back to the logbook")
    tab.type("Search by driver or track", "eve")
    wait(1s)
    expect tab.texts(css("tbody td")) == older
  })
}

test "the logbook and My trip name the end that a convoy was heading for" {
  play(() => {
    scene = set_scene()
    (route, end) = each((copy scene.south, "Marree"), (copy scene.north, "Birdsville"))
    drivers = ["Ann", "Bo"].map(name => driver(name, route, 1, 5))
    confirm_for(scene.mick, "Ann", at_dawn(3))
    for client in drivers { accept_place(client) }
    wait_for_evening(3)
    send_off(scene.mick, "Ann")
    expect scene.mick.open_tab("/logbook").texts(css("tbody td"))[1] == "Birdsville Track to {end}"
    expect drivers[0].open_tab("/trip").texts(css(".out dd"))[0] == end
    report_in(drivers[0])
    expect drivers[0].open_tab("/trip").texts(css(".last-trip"))
      == ["Your last convoy left for {end} on Wed 3 Mar. The roadhouse has heard that you arrived."]
  })
}

test "the logbook starts empty, and drivers can't read it" {
  play(() => {
    expect set_scene().mick.open_tab("/logbook").is_visible("Nobody has left yet.")
    expect joined("Ann").send(Server.logbook.list(Query {})) fails e and e.kind is :forbidden
  })
}

test "an entry shows how each driver stands, and who said so and when" {
  play(() => {
    scene = set_scene()
    (ann, _) = convoy_out(scene)
    wait_for_clock(5, 1, minute: 30)
    report_for(scene.mick, ann, :turned_back)
    wait_for_clock(7, 1, minute: 30)
    tab = scene.mick.open_tab("/logbook")
    expect tab.texts(css("tbody td")).last() == "1 overdue, 1 turned back"
    tab.click("Wed 3 Mar 2027")
    expect tab.texts(css(".progress")) == ["Turned back", "2 days overdue"]
    expect tab.texts(css(".updates :is(p, small)"))
      == ["Reported that they turned back", "Mick, Fri 5 Mar 2027 at 1:30 am"]
  })
}

test "an entry keeps its own reports once its drivers have left again" {
  play(() => {
    scene = set_scene()
    (ann, bo) = convoy_out(scene)
    first = departure_of(ann)
    for client in [copy ann, copy bo] { report_in(client) }
    leave_again(scene, [copy ann, bo])
    expect scene.mick.open_tab("/logbook/{first}").texts(css(".progress")) == ["Arrived", "Arrived"]
    tab = scene.mick.open_tab("/logbook/{departure_of(ann)}")
    expect tab.texts(css(".progress")) == ["Out", "Out"] and tab.count(css(".updates")) == 0
  })
}

test "a press on \"Track\" sorts by track and destination, and another reverses that" {
  play(() => {
    scene = set_scene()
    _ = confirmed_convoy(scene, ["Ann", "Bo"], accepting: 2)
    lone = [(driver("Cy", scene.west, 1, 5), 2), (driver("Di", scene.south, 1, 5), 4)]
    for (client, day) in lone { go_alone(client, day) }
    wait_for_evening(4)
    send_off(scene.mick, "Ann")
    for (client, day) in lone {
      scene.mick.send(Server.departures.mark_alone(as_lone(client, day), march(5)))
    }

    (tab, drivers) = (scene.mick.open_tab("/logbook"), css("tbody td:nth-child(3)"))
    expect tab.texts(drivers) == ["Di (went alone)", "Ann, Bo", "Cy (went alone)"]
    tab.click("Track")
    expect tab.texts(drivers) == ["Ann, Bo", "Di (went alone)", "Cy (went alone)"]
    tab.click("Track")
    expect tab.texts(drivers) == ["Cy (went alone)", "Di (went alone)", "Ann, Bo"]
  })
}
