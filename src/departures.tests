import calls { Edit }
import test_tabs { BrowserTab, css }
import server/scenarios { TestClient, wait }
import ../share/days { march }
import ../share/geography { Track }
import ../share/parties { Arrangements, at_dawn }
import ../share/plans { Plan, Vehicle, plan_for }
import ./account { joined, signed_in }
import ./logbook
import ./main { play }
import ./people
import ./places
import ./scenes {
  accept_place, birdsville, board_summary, close_track, confirm_for, confirmed_convoy, driver,
  logbook_summary, party_of, place_of, plan_of, report_in, send_off, set_scene, wait_for_clock,
  wait_for_evening,
}
import ./tracks
import ./trips
import ./outlook
import ./board

with scenarios

// An open tab would ask for news all through the wait, which makes a scene slow.
fn come_back_on(mick: TestClient, tab: BrowserTab, day: Int) -> BrowserTab {
  tab.close()
  wait_for_evening(day)
  mick.open_tab("/workshop")
}

test "a convoy leaves with those who accepted, and the rest go back to waiting" with test_tabs {
  play(() => {
    scene = set_scene()
    [ann, bo, cy] = confirmed_convoy(scene, ["Ann", "Bo", "Cy"]) else never
    accept_place(ann)
    accept_place(cy)
    var tab = scene.mick.open_tab("/workshop")
    expect not tab.is_visible("Mark Ann, Bo, Cy as departed")

    tab = come_back_on(scene.mick, tab, 3)
    expect tab.texts(css(".pile-due h3")) == ["3 vehicles, today at 6:30 am"]
    tab.click("Mark Ann, Bo, Cy as departed")
    expect tab.has_text(css("dialog"), "Bo will stay behind")
    tab.type("Due at the far end", "2027-03-05")
    tab.click("They've left")
    expect board_summary(bo) == ["alone 5: Bo"]
    expect bo.open_tab("/trip").has_text(css(".setback"), "left without you")
    expect bo.send(Server.departures.my_last()) is none
    report_in(ann)
    expect ann.open_tab("/trip").has_text(css(".last-trip"), "left for Birdsville on Wed 3 Mar")
    ann.send(Server.trips.enter(plan_for(scene.south, 9, 12)))
  })
}

test "a convoy doesn't leave early, with one driver, or on a driver's word" with test_tabs {
  play(() => {
    scene = set_scene()
    [ann, bo] = confirmed_convoy(scene, ["Ann", "Bo"]) else never
    accept_place(ann)
    wait_for_evening(2)
    expect send_off(scene.mick, "Ann") fails e and e.message.contains("isn't due until Wed 3 Mar")
    wait_for_evening(3)
    expect scene.mick.open_tab("/workshop").is_disabled("Mark Ann, Bo as departed")
    expect send_off(scene.mick, "Ann") fails e and e.message.contains("At least two drivers")
    accept_place(bo)
    expect send_off(ann, "Ann") fails e and e.kind is :forbidden
    send_off(scene.mick, "Ann")
  })
}

test "no convoy is sent down a closed track, but one that has gone can be marked late"
    with test_tabs {
  play(() => {
    scene = set_scene()
    drivers = confirmed_convoy(scene, ["Ann", "Bo"])
    for client in drivers { accept_place(client) }
    closing = Edit.of(birdsville, Track { ..birdsville, is_closed: true })
    _ = scene.mick.send(Server.tracks.update(scene.north.track_id, closing))
    wait_for_evening(3)
    anns_tab = drivers[0].open_tab("/trip")
    expect anns_tab.has_text(css(".alert"), "Birdsville Track is closed for now.")
    anns_tab.close()
    var tab = scene.mick.open_tab("/workshop")
    expect tab.is_visible("The track is closed.")
    expect send_off(scene.mick, "Ann") fails e and e.message == "Birdsville Track is closed."

    tab = come_back_on(scene.mick, tab, 7)
    expect tab.texts(css(".pile-due h3")) == ["2 vehicles, due to have left on Wed 3 Mar"]
    tab.click("Mark Ann, Bo as departed")
    expect tab.is_visible("Did this convoy leave on Wed 3 Mar?")
    tab.type("Due at the far end", "2027-03-05")
    tab.click("They've left")
    expect drivers[0].send(Server.departures.my_last())?.day.day == 3
  })
}

test "a driver who has been through twice is reminded of the later trip" {
  play(() => {
    scene = set_scene()
    drivers = [joined("Ann"), joined("Bo")]
    for route in [copy scene.north, copy scene.west] {
      for client in drivers { client.send(Server.trips.enter(plan_for(route, 1, 1))) }
      confirm_for(scene.mick, "Ann", at_dawn(1))
      for client in drivers { accept_place(client) }
      send_off(scene.mick, "Ann")
      for client in drivers { report_in(client) }
    }

    expect drivers[0].send(Server.departures.my_last())?.destination == "Halls Creek"
  })
}

const held =
  "The convoy was due to leave on Wed 3 Mar, so a mechanic must first say whether it left."

test "a convoy that has left isn't lost before it's marked" {
  play(() => {
    scene = set_scene()
    [ann, bo] = confirmed_convoy(scene, ["Ann", "Bo"], accepting: 2) else never
    wait_for_evening(3)
    (plan, place, bos_id) = (plan_of(ann), place_of(ann), bo.send(Server.account.my_id()))
    wait_for_evening(4)
    cy = driver("Cy", scene.north, 4, 5)
    repainted = Plan { ..plan, vehicle: Vehicle { model: "Red Hilux" } }
    expect ann.send(Server.trips.withdraw(Seen.of(plan))) fails e and e.message == held
    expect ann.send(Server.places.give_up(place)) fails e and e.message == held
    expect ann.send(Server.trips.change(Edit.of(plan, repainted))) fails e and e.message == held
    expect scene.mick.send(Server.people.set_disabled(bos_id, true)) fails e and e.message == held
    expect board_summary(bo) == ["confirmed 3: Ann, Bo", "alone 5: Cy"]
    expect cy.send(Server.outlook.mine())?.party.standing == :alone(none)

    id = party_of(scene.mick, "Ann").id
    send_off(scene.mick, "Ann")
    expect logbook_summary(scene.mick) == ["Wed 3 Mar: Ann, Bo"]
    expect scene.mick.send(Server.logbook.manifest(id)).drivers[0].driver.plan == plan
    for client in [copy ann, copy bo] { report_in(client) }
    ann.send(Server.trips.enter(plan_for(scene.south, 9, 12)))
    scene.mick.send(Server.people.set_disabled(bos_id, true))
    expect bo.send(Server.account.my_id()) fails e and e.kind is :signed_out
  })
}

test "only those who accepted are held, until the mechanic takes them out" {
  play(() => {
    scene = set_scene()
    [ann, _, cy, di] = confirmed_convoy(scene, ["Ann", "Bo", "Cy", "Di"], accepting: 3) else never
    wait_for_evening(4)
    di.send(Server.trips.withdraw(Seen.of(plan_of(di))))
    cys_id = cy.send(Server.account.my_id())
    scene.mick.send(Server.convoys.take_out(Seen.of(party_of(cy, "Cy")), cys_id))
    expect board_summary(cy) == ["confirmed 3: Ann, Bo", "alone 5: Cy"]
    cy.send(Server.trips.withdraw(Seen.of(plan_of(cy))))
    expect ann.send(Server.trips.withdraw(Seen.of(plan_of(ann)))) fails e and e.message == held
    send_off(scene.mick, "Ann")
    expect logbook_summary(scene.mick) == ["Wed 3 Mar: Ann, Bo"]
  })
}

test "a place isn't held once its convoy is moved, on its own day, or if only one accepted" {
  play(() => {
    scene = set_scene()
    (accepting, (day, hour), is_moved) =
      each((2, (4, 19), true), (2, (3, 0), false), (2, (3, 23), false), (1, (4, 19), false))
    [ann, _] = confirmed_convoy(scene, ["Ann", "Bo"], accepting: accepting) else never
    wait_for_clock(day, hour, minute: 30)
    if is_moved {
      moving = Edit.of(at_dawn(3), at_dawn(5))
      _ = scene.mick.send(Server.convoys.rearrange(party_of(ann, "Ann").id, moving))
      expect party_of(ann, "Ann").drivers.map(it => it.has_accepted) == [false, false]
    }

    ann.send(Server.places.give_up(place_of(ann)))
    expect board_summary(ann) == ["suggested 5: Ann, Bo"]
  })
}

test "My trip says that a place is held, and offers no way out of it" with test_tabs {
  play(() => {
    drivers = confirmed_convoy(set_scene(), ["Ann", "Bo", "Cy"], accepting: 2)
    (who, (day, hour), is_held) = each((0, (3, 23), false), (0, (4, 0), true), (2, (4, 0), false))
    wait_for_clock(day, hour, minute: 30)
    tab = drivers[who].open_tab("/trip")
    expect tab.has_text(css(".outlook"), held) == is_held
    for button in ["Give up my place", "Change my trip", "Take me off the board"] {
      expect tab.is_visible(button) != is_held
    }
  })
}

test "a form that was opened on the convoy's day is refused the next day" with test_tabs {
  play(() => {
    [ann, _] = confirmed_convoy(set_scene(), ["Ann", "Bo"], accepting: 2) else never
    wait_for_clock(3, 23, minute: 55)
    (plan, tab) = (plan_of(ann), ann.open_tab("/trip/edit"))
    tab.type("Vehicle", "Red Hilux")
    wait_for_clock(4, 0, minute: 5)
    tab.click("Save my trip")
    expect tab.is_visible(held) and plan_of(ann) == plan
  })
}

test "a held driver who enters their next trip is sent to the mechanic" {
  play(() => {
    scene = set_scene()
    [ann, _] = confirmed_convoy(scene, ["Ann", "Bo"], accepting: 2) else never
    wait_for_evening(4)
    (plan, next) = (plan_of(ann), plan_for(scene.south, 9, 12))
    expect ann.send(Server.trips.enter(next)) fails e and e.message == held
    expect ann.send(Server.trips.change(Edit.of(plan, next))) fails e and e.message == held
    expect ann.send(Server.trips.wait_until(Seen.of(plan), march(9))) fails e and e.message == held
  })
}

const closure_question = "Did this convoy leave before the track closed?"

test "a convoy is logged on its own day if it left before its track closed" with test_tabs {
  play(() => {
    scene = set_scene()
    _ = confirmed_convoy(scene, ["Ann", "Bo"], accepting: 2)
    wait_for_evening(3)
    tab = scene.mick.open_tab("/workshop")
    tab.click("Mark Ann, Bo as departed")
    expect tab.is_visible("Has this convoy left?")
    tab.type("Due at the far end", "2027-03-05")

    // The screen may have the news before they answer, or their answer may already be on its way.
    is_on_its_way = each(false, true)
    if is_on_its_way {
      tab.set_network(:late_request(2s))
      tab.click("They've left")
    }

    close_track(scene)
    wait(5s)
    if not is_on_its_way { tab.click("They've left") }
    expect tab.is_visible("Birdsville Track is closed.") and logbook_summary(scene.mick).is_empty()

    tab.set_network(:ok)
    tab.click("Cancel")
    tab.click("Mark Ann, Bo as departed")
    expect tab.is_visible(closure_question) and not tab.is_visible("They've left")
    tab.click("Cancel")
    expect logbook_summary(scene.mick).is_empty()
    tab.click("Mark Ann, Bo as departed")
    tab.type("Due at the far end", "2027-03-05")
    tab.click("Yes, before it closed")
    expect logbook_summary(scene.mick) == ["Wed 3 Mar: Ann, Bo"]
    expect scene.mick.send(Server.board.show()).is_closed(scene.north)
  })
}

test "the workshop can log every convoy that could have left, and no other" with test_tabs {
  set_time_limit(2m)
  play(() => {
    scene = set_scene()
    (day, accepting, is_closed) = (each(2, 3, 4), each(1, 2), each(false, true))
    _ = confirmed_convoy(scene, ["Ann", "Bo"], accepting: accepting)
    wait_for_evening(day)
    if is_closed { close_track(scene) }
    (tab, button) = (scene.mick.open_tab("/workshop"), "Mark Ann, Bo as departed")
    if tab.is_visible(button) and tab.is_enabled(button) {
      tab.click(button)
      is_about_closure = is_closed and day == 3
      expect tab.is_visible(closure_question) == is_about_closure
      tab.type("Due at the far end", "2027-03-05")
      tab.click(if is_about_closure { "Yes, before it closed" } else { "They've left" })
    }

    expect logbook_summary(scene.mick)
      == if day >= 3 and accepting == 2 { ["Wed 3 Mar: Ann, Bo"] } else { [] }
  })
}

test "saying that it left before the closure lifts none of the other conditions" {
  play(() => {
    scene = set_scene()
    [ann, bo] = confirmed_convoy(scene, ["Ann", "Bo"], accepting: 1) else never
    close_track(scene)
    is_early = each(true, false)
    wait_for_evening(if is_early { 2 } else { 3 })
    if not is_early {
      expect say_it_left_first(scene.mick) fails e and e.message.contains("At least two drivers")
    }

    accept_place(bo)
    expect say_it_left_first(ann) fails e and e.kind is :forbidden
    if is_early {
      expect say_it_left_first(scene.mick) fails e
        and e.message.contains("isn't due until Wed 3 Mar")
    }

    expect logbook_summary(scene.mick).is_empty()
  })
}

fn say_it_left_first(client: TestClient) {
  client.send(
    Server.departures.mark(Seen.of(party_of(client, "Ann")), march(5), left_before_closure: true)
  )
}

test "a departure needs a due day, from its leaving day to 30 days after" with test_tabs {
  play(() => {
    scene = set_scene()
    _ = confirmed_convoy(scene, ["Ann", "Bo", "Cy"], accepting: 2)

    // The days are counted from the 3rd even if it's marked on the 7th.
    wait_for_evening(each(3, 7))
    (board, tab) = (scene.mick.send(Server.board.show()), scene.mick.open_tab("/workshop"))
    tab.click("Mark Ann, Bo, Cy as departed")
    for due in ["", "2027-03-02", "2027-04-03"] {
      tab.type("Due at the far end", due)
      tab.click("They've left")
      expect tab.is_visible("Choose a day from Wed 3 Mar to 30 days after it.") == (due != "")
      expect scene.mick.send(Server.board.show()) == board and logbook_summary(scene.mick) == []
    }

    (typed, shown) = each(("2027-03-03", "Wednesday 3 March"), ("2027-04-02", "Friday 2 April"))
    tab.type("Due at the far end", typed)
    tab.click("They've left")
    tab.click("Logbook")
    tab.click("Wed 3 Mar 2027")
    expect tab.is_visible("First due on {shown}.")
  })
}

test "drivers who accepted while Workshop was open are named, and logged at the first press"
    with test_tabs {
  play(() => {
    scene = set_scene()
    [ann, bo, cy] = ["Ann", "Bo", "Cy"].map(name => driver(name, scene.north, 1, 12)) else never
    confirm_for(scene.mick, "Ann", at_dawn(1))
    tab = scene.mick.open_tab("/workshop")
    for client in [ann, bo] { accept_place(client) }
    wait(15m)
    tab.click("Mark Ann, Bo, Cy as departed")
    question = tab.texts(css("dialog p"))
    tab.type("Due at the far end", "2027-03-04")

    is_cy_late = each(false, true)
    if is_cy_late {
      accept_place(cy)
      wait(5s)
      tab.click("They've left")
      expect tab.has_text(css("dialog"), "changed since") and logbook_summary(scene.mick) == []
      expect board_summary(scene.mick) == ["confirmed 1: Ann, Bo, Cy"]
      expect tab.is_visible(
        "Ann, Bo, and Cy will be logged as leaving. It goes in the logbook for good."
      )
    }

    tab.click("They've left")
    expect logbook_summary(scene.mick)
      == if is_cy_late { ["Mon 1 Mar: Ann, Bo, Cy"] } else { ["Mon 1 Mar: Ann, Bo"] }
    expect question == [
      "Ann and Bo will be logged as leaving. Cy will stay behind, not having accepted. It goes in the logbook for good.",
    ]
  })
}

type Change = accepts | gives_up | is_taken_out | is_added | has_new_vehicle | has_new_time
type Timing = before_question | unheard_of | during_question | after_answer

// Ann, Bo and Cy have accepted, Di hasn't, and Eve is waiting. Returns who would now leave.
fn make(change: Change, mick: TestClient, drivers: [TestClient]) -> List<Text> {
  [_, _, cy, di, eve] = drivers else never
  party = party_of(mick, "Ann")
  match change {
    :accepts => accept_place(di)
    :gives_up => cy.send(Server.places.give_up(place_of(cy)))
    :is_taken_out => mick.send(Server.convoys.take_out(Seen.of(party), party.drivers[3].id))
    :is_added =>
      mick.send(Server.convoys.add_driver(Seen.of(party), eve.send(Server.account.my_id())))
    :has_new_vehicle => {
      repainted = Plan { ..plan_of(cy), vehicle: Vehicle { model: "Red Hilux" } }
      _ = cy.send(Server.trips.change(Edit.of(plan_of(cy), repainted)))
    }
    :has_new_time => {
      later = Arrangements { ..at_dawn(3), time: at_dawn(3).time.plus(1h) }
      _ = mick.send(Server.convoys.rearrange(party.id, Edit.of(at_dawn(3), later)))
    }
  }

  party_of(mick, "Ann").drivers.filter(it => it.has_accepted).map(it => it.name)
}

test "only a change that the question didn't show stops its answer, and it names who is logged"
    with test_tabs {
  set_time_limit(2m)
  play(() => {
    scene = set_scene()
    names: [Str] = ["Ann", "Bo", "Cy", "Di", "Eve"]
    drivers = confirmed_convoy(scene, names[..4], accepting: 3) + [driver("Eve", scene.north, 1, 5)]
    wait_for_evening(3)
    (change, timing, admin) = (each(Change.all), each(Timing.all), signed_in("admin"))
    tab = scene.mick.open_tab("/workshop")
    var leaving = List<Text>()
    if timing is :unheard_of { tab.set_network(:offline) }
    if timing is :before_question | :unheard_of {
      leaving = make(change, admin, drivers)
      wait(5s)
    }

    tab.click(css("button", text: "Mark as departed"))
    tab.type("Due at the far end", "2027-03-05")
    if timing is :during_question {
      leaving = make(change, admin, drivers)
      wait(5s)
    }

    tab.set_network(if timing is :after_answer { :late_request(2s) } else { :ok })
    var question = tab.texts(css("dialog p"))[0]
    tab.click("They've left")
    if timing is :after_answer { leaving = make(change, admin, drivers) }
    wait(5s)
    expect logbook_summary(admin).is_empty() == (timing is not :before_question)
    if timing is not :before_question {
      expect tab.has_text(css("dialog"), "changed since")
      question = tab.texts(css("dialog p"))[0]
      tab.click("They've left")
    }

    expect logbook_summary(admin) == ["Wed 3 Mar: {leaving.join(", ")}"]
    expect names.filter(it => question.cut_text("will be logged").0.contains(it)).join(", ")
      == leaving.join(", ")
  })
}

test "nobody is logged if too few have accepted by the time that the question is answered"
    with test_tabs {
  play(() => {
    scene = set_scene()
    [_, bo, _] = confirmed_convoy(scene, ["Ann", "Bo", "Cy"], accepting: 2) else never
    wait_for_evening(3)
    tab = scene.mick.open_tab("/workshop")
    tab.click("Mark Ann, Bo, Cy as departed")
    tab.type("Due at the far end", "2027-03-05")
    bo.send(Server.places.give_up(place_of(bo)))
    wait(5s)
    expect tab.texts(css("dialog p"))
      == ["Nobody can be logged until two drivers have accepted. It goes in the logbook for good."]

    tab.click("They've left")
    expect tab.has_text(css("dialog"), "changed since")
    tab.click("They've left")
    expect tab.is_visible("At least two drivers have to accept before it can leave.")
    expect logbook_summary(scene.mick) == []

    tab.click("Cancel")
    expect tab.texts(css(".pile-due .alert")) == ["Fewer than two drivers have accepted."]
    expect tab.is_disabled("Mark Ann, Cy as departed")
  })
}

test "a departure is refused for its day, then its track, then its drivers, then its due day" {
  play(() => {
    scene = set_scene()
    (today, is_closed, accepting, refusal) = each(
      (2, true, 1, "It isn't due until Wed 3 Mar."),
      (3, true, 1, "Birdsville Track is closed."),
      (3, false, 1, "At least two drivers"),
      (3, false, 2, "Choose a day from Wed 3 Mar"),
    )
    _ = confirmed_convoy(scene, ["Ann", "Bo"], accepting: accepting)
    wait_for_evening(today)
    if is_closed { close_track(scene) }
    expect send_off(scene.mick, "Ann", due: 1) fails e and e.message.starts_with(refusal)
  })
}
