import calls { Edit }
import tasks
import test_tabs { BrowserTab, css }
import server/scenarios { TestClient, wait }
import ../share/days { march }
import ../share/parties { at_dawn }
import ../share/plans { plan_for }
import ./account
import ./convoys
import ./departures
import ./main { play }
import ./outlook
import ./people
import ./scenes {
  Scene, as_lone, board_summary, close_track, confirm_for, confirmed_convoy, driver, go_alone,
  logbook_summary, party_of, plan_of, report_in, set_scene, standing_of, wait_for_clock,
  wait_for_evening, watch_summary,
}
import ./trips
import ./workshop

with scenarios

test "a driver says that they'll go alone, is still grouped, and takes it back" with test_tabs {
  play(() => {
    scene = set_scene()
    di = driver("Di", scene.north, 1, 4)
    wait_for_evening(2)
    tab = di.open_tab("/trip")
    expect tab.texts(css(".alone option"))[1..]
      == ["Tuesday 2 March", "Wednesday 3 March", "Thursday 4 March"]
    tab.type("Day to go alone", "2027-03-03")
    tab.click("I'll go alone")
    expect tab.is_visible("You're going alone on Wednesday 3 March")

    _ = driver("Eve", scene.north, 2, 5)
    expect board_summary(di) == ["suggested 4: Di, Eve"]
    workshop = scene.mick.open_tab("/workshop")
    expect workshop.texts(css(".about strong")) == ["Di Going alone on Wed 3 Mar", "Eve"]
    wait(5s)
    tab.click("I won't go alone")
    wait(5s)
    expect tab.is_visible("I'll go alone") and workshop.texts(css(".about strong")) == ["Di", "Eve"]
  })
}

test "only a waiting driver chooses their day, in their window and from today on" {
  play(() => {
    scene = set_scene()
    [ann, _] = confirmed_convoy(scene, ["Ann", "Bo"]) else never
    (di, eve) = (driver("Di", scene.north, 1, 5), driver("Eve", scene.north, 4, 5))
    wait_for_evening(2)
    expect go_alone(di, 6) fails e and e.message.contains("isn't one of the days")
    expect go_alone(eve, 3) fails e and e.message.contains("isn't one of the days")
    expect go_alone(di, 1) fails e and e.message == "Mon 1 Mar has passed."
    for other in [ann, copy scene.mick] {
      expect other.send(Server.going_alone.choose(Seen.of(plan_of(di)), march(3))) fails e
        and e.message == "You're no longer waiting."
    }

    expect scene.mick.send(Server.going_alone.list()) == []
    for day in [2, 5] {
      go_alone(di, day)
      expect di.send(Server.going_alone.my_day()) == march(day)
    }
  })
}

test "changing a trip, taking a wait or getting a place cancels going alone" {
  play(() => {
    scene = set_scene()
    _ = confirmed_convoy(scene, ["Ann", "Bo"])
    di = driver("Di", scene.north, 1, 5)
    go_alone(di, 3)
    match each(0..3) {
      0 => _ = di.send(Server.trips.change(Edit.of(plan_of(di), plan_for(scene.north, 1, 4))))
      1 => di.send(Server.trips.wait_until(Seen.of(plan_of(di)), march(8)))
      else => scene.mick.send(
        Server.convoys.add_driver(Seen.of(party_of(di, "Ann")), di.send(Server.account.my_id()))
      )
    }

    expect scene.mick.send(Server.going_alone.list()) == []
  })
}

test "a lone driver is logged for the day that they chose, and never as a convoy" with test_tabs {
  play(() => {
    scene = set_scene()
    (mick, di) = (copy scene.mick, driver("Di", scene.north, 1, 5))
    expect mick.send(Server.departures.mark_alone(as_lone(di, 1), march(4))) fails e
      and e.message == "They aren't going alone."
    go_alone(di, 3)
    marking = Server.departures.mark_alone(as_lone(di, 3), march(4))
    wait_for_evening(2)
    expect mick.send(marking) fails e and e.message == "They aren't going until Wed 3 Mar."
    expect mick.send(Server.departures.mark_alone(as_lone(di, 2), march(4))) fails e
      and e.message.contains("changed")
    var tab = mick.open_tab("/workshop")
    expect not tab.is_visible("Mark Di as departed")
    tab.close()

    wait_for_evening(3)
    close_track(scene)
    expect di.send(marking) fails e and e.kind is :forbidden
    expect mick.send(marking) fails e and e.message == "Birdsville Track is closed."
    tab = mick.open_tab("/workshop")
    expect tab.texts(css(".pile-due h3")) == ["Going alone today"]
    tab.click("Mark Di as departed")
    expect tab.is_visible("Did Di leave before the track closed?")
    for due in ["2027-03-02", "2027-04-03", "2027-03-04"] {
      expect logbook_summary(mick) == []
      tab.type("Due at the far end", due)
      tab.click("Yes, before it closed")
    }

    expect board_summary(di) == [] and logbook_summary(mick) == ["Wed 3 Mar: Di (went alone)"]
    expect tab.texts(css(".watch td"))[1..6]
      == ["Out", "Birdsville Track to Birdsville", "Wed 3 Mar", "Thu 4 Mar", "Went alone"]
    dis_tab = di.open_tab("/trip")
    var screens: List<Text> = [dis_tab.screen()]
    for link in ["Logbook", "Wed 3 Mar 2027"] {
      tab.click(link)
      screens.push(tab.screen())
    }

    report_in(di)
    dis_tab.reload()
    screens.push(dis_tab.screen())
    for text in screens.map(it => it.lower_ascii()) {
      expect text.contains("went alone") and not text.contains("convoy")
    }
  })
}

test "a driver whose convoy is called off has to say again that they'll go alone" {
  play(() => {
    scene = set_scene()
    (mick, di) = (copy scene.mick, driver("Di", scene.north, 1, 5))
    go_alone(di, 3)
    wait_for_evening(2)
    _ = driver("Eve", scene.north, 2, 5)
    expect board_summary(di) == ["suggested 5: Di, Eve"]
    confirm_for(mick, "Di", at_dawn(5))
    mick.send(Server.convoys.call_off(Seen.of(party_of(mick, "Di"))))
    expect board_summary(di) == ["suggested 5: Di, Eve"]
      and di.send(Server.going_alone.my_day()) is none

    wait_for_evening(3)
    marking = Server.departures.mark_alone(as_lone(di, 3), march(5))
    expect mick.send(marking) fails e and e.message == "They aren't going alone."
    go_alone(di, 3)
    mick.send(marking)
    expect board_summary(di) == ["alone 5: Eve"]
  })
}

// Di chose Wed 3 March, and it's now the 4th.
fn held_driver(scene: Scene) -> TestClient {
  di = driver("Di", scene.north, 1, 5)
  go_alone(di, 3)
  wait_for_evening(4)
  di
}

const held =
  "This trip was to be made alone on Wed 3 Mar, so a mechanic must first say whether it went ahead."

test "a driver is held after their day to go alone, until a mechanic says that they didn't go"
    with test_tabs {
  play(() => {
    scene = set_scene()
    (mick, di) = (copy scene.mick, held_driver(scene))
    eve = driver("Eve", scene.north, 4, 5)
    expect board_summary(eve) == ["alone 5: Eve"]
    expect eve.send(Server.outlook.mine())?.party.standing == :alone(none)

    (plan, shown) = (plan_of(di), as_lone(di, 3).value.driver)
    expect di.send(Server.trips.withdraw(Seen.of(plan))) fails e and e.message == held
    expect di.send(Server.trips.change(Edit.of(plan, plan_for(scene.north, 4, 9)))) fails e
      and e.message == held
    expect di.send(Server.trips.wait_until(Seen.of(plan), march(9))) fails e and e.message == held
    expect di.send(Server.going_alone.take_back(Seen.of(march(3)))) fails e and e.message == held
    expect go_alone(di, 5) fails e and e.message == held
    expect mick.send(Server.people.set_disabled(shown.id, true, :trip)) fails e
      and e.message == held
    expect mick.send(Server.workshop.clear_trip(Seen.of(shown))) fails e and e.message == held
    expect di.send(Server.going_alone.mark_stayed(as_lone(di, 3))) fails e and e.kind is :forbidden
    dis_tab = di.open_tab("/trip")
    expect dis_tab.has_text(css(".held"), held)
    expect dis_tab.texts(css("main :is(a, button)")) == ["Save my details"]

    tab = mick.open_tab("/workshop")
    tab.click("Di didn't go")
    tab.click("They didn't go")
    expect board_summary(di) == ["suggested 5: Di, Eve"] and logbook_summary(mick) == []
    expect mick.send(Server.going_alone.list()) == []
  })
}

test "a held driver isn't given a place" {
  play(() => {
    scene = set_scene()
    di = held_driver(scene)
    for name in ["Eve", "Flo"] { _ = driver(name, scene.north, 4, 5) }
    confirm_for(scene.mick, "Eve", at_dawn(5))
    adding =
      Server.convoys.add_driver(Seen.of(party_of(di, "Eve")), di.send(Server.account.my_id()))
    expect scene.mick.send(adding) fails e and e.message == held
    expect board_summary(di) == ["confirmed 5: Eve, Flo"]
  })
}

test "a held driver is still due to leave after their last day, and is logged for their own day"
    with test_tabs {
  play(() => {
    scene = set_scene()
    di = held_driver(scene)
    wait_for_evening(7)
    tab = scene.mick.open_tab("/workshop")
    expect tab.texts(css(".pile-due h3")) == ["Due to have gone alone on Wed 3 Mar"]
    expect tab.count(css(".lapsed")) == 0
    tab.click("Mark Di as departed")
    expect tab.is_visible("Did Di leave on Wed 3 Mar?")
    tab.type("Due at the far end", "2027-03-05")
    tab.click("They've left")
    expect logbook_summary(scene.mick) == ["Wed 3 Mar: Di (went alone)"]
    expect standing_of(di) == "2 days overdue"
  })
}

test "a driver takes back going alone just as they're logged, and only one of those happens" {
  play(() => {
    scene = set_scene()
    di = driver("Di", scene.north, 1, 5)
    go_alone(di, 1)
    racing = [
      scene.mick.new_call(Server.departures.mark_alone(as_lone(di, 1), march(2))),
      di.new_call(Server.going_alone.take_back(Seen.of(march(1)))),
    ]
    simulate(only: [], () => {
      [has_left, has_stayed] = tasks.map_index(2, i => racing[i].send().status() == 200) else never
      expect has_left != has_stayed
      expect (watch_summary(scene.mick).size, board_summary(di).size)
        == if has_left { (1, 0) } else { (0, 1) }
    })
  })
}

// Eve and Fay are confirmed for Sat 6 March. Gives Ivy, who can leave from the 1st to the 8th.
fn latecomer(scene: Scene) -> TestClient {
  for name in ["Eve", "Fay"] { _ = driver(name, scene.north, 1, 12) }
  confirm_for(scene.mick, "Eve", at_dawn(6))
  driver("Ivy", scene.north, 1, 8)
}

fn due_to_leave(tab: BrowserTab) -> List<Text> { tab.texts(css(".pile-due .about strong")) }

const ivy_may_have_left = "Ivy was to go alone today, and may already have left."

test "Add asks about a driver on their day to go alone" with test_tabs {
  play(() => {
    scene = set_scene()
    ivy = latecomer(scene)
    go_alone(ivy, 2)
    wait_for_clock(2, 15)
    tab = scene.mick.open_tab("/workshop")
    tab.click("Add Ivy to Eve, Fay")
    expect due_to_leave(tab) == ["Ivy"] and tab.has_text(css("dialog"), ivy_may_have_left)
    tab.click("Cancel")
    expect due_to_leave(tab) == ["Ivy"] and ivy.send(Server.going_alone.my_day()) == march(2)

    tab.click("Add Ivy to Eve, Fay")
    tab.click("They're still here")
    expect board_summary(ivy) == ["confirmed 6: Eve, Fay, Ivy"]
    expect due_to_leave(tab) == [] and ivy.send(Server.going_alone.my_day()) is none
  })
}

test "Add asks nothing before a driver's day to go alone" with test_tabs {
  play(() => {
    scene = set_scene()
    go_alone(latecomer(scene), 2)
    scene.mick.open_tab("/workshop").click("Add Ivy to Eve, Fay")
    expect board_summary(scene.mick) == ["confirmed 6: Eve, Fay, Ivy"]
  })
}

test "Confirm asks about a driver on their day to go alone, unless they're unticked"
    with test_tabs {
  play(() => {
    scene = set_scene()
    go_alone(driver("Ivy", scene.north, 1, 8), 2)
    for name in ["Jo", "Kit"] { _ = driver(name, scene.north, 5, 8) }
    wait_for_clock(2, 15)
    tab = scene.mick.open_tab("/workshop")
    tab.click("Confirm Ivy, Jo, Kit")
    tab.type("Note for the drivers", "UHF 18")
    tab.click("Confirm the convoy")
    expect board_summary(scene.mick) == ["suggested 8: Ivy, Jo, Kit"]
    expect tab.has_text(css("body"), ivy_may_have_left)
    tab.press("escape")
    expect board_summary(scene.mick) == ["suggested 8: Ivy, Jo, Kit"]

    is_ticked = each(true, false)
    if not is_ticked { tab.click("Ivy") }
    tab.click("Confirm the convoy")
    if is_ticked {
      tab.click("They're still here")
      expect board_summary(scene.mick) == ["confirmed 8: Ivy, Jo, Kit"] and due_to_leave(tab) == []
    } else {
      expect board_summary(scene.mick) == ["confirmed 8: Jo, Kit", "alone 8: Ivy"]
      expect due_to_leave(tab) == ["Ivy"]
    }

    expect tab.count(css("dialog")) == 0 and tab.is_visible("“UHF 18”")
    expect tab.texts(css("#notices *")) == []
  })
}

test "a driver who chooses today while Add is on its way keeps their day" with test_tabs {
  play(() => {
    scene = set_scene()
    ivy = latecomer(scene)
    wait_for_clock(2, 15)
    tab = scene.mick.open_tab("/workshop")
    tab.set_network(:late_request(5s))
    tab.click("Add Ivy to Eve, Fay")
    go_alone(ivy, 2)
    wait(10s)
    expect ivy.send(Server.going_alone.my_day()) == march(2)
    expect board_summary(ivy) == ["confirmed 6: Eve, Fay", "alone 8: Ivy"]
    expect tab.has_text(css("body"), ivy_may_have_left) and due_to_leave(tab) == ["Ivy"]
  })
}

test "a Workshop that was opened the day before gives no place without asking" with test_tabs {
  play(() => {
    scene = set_scene()
    go_alone(latecomer(scene), 2)
    wait_for_clock(1, 23, minute: 59)
    tab = scene.mick.open_tab("/workshop")
    wait_for_clock(2, 0, minute: 1)
    tab.click("Add Ivy to Eve, Fay")
    expect tab.has_text(css("body"), ivy_may_have_left) and due_to_leave(tab) == ["Ivy"]
    tab.click("They're still here")
    expect board_summary(scene.mick) == ["confirmed 6: Eve, Fay, Ivy"]
  })
}

test "an answer covers just the drivers whom the question named" with test_tabs {
  play(() => {
    scene = set_scene()
    [ivy, jo, _] = ["Ivy", "Jo", "Kit"].map(name => driver(name, scene.north, 1, 8)) else never
    go_alone(ivy, 1)
    tab = scene.mick.open_tab("/workshop")
    tab.click("Confirm Ivy, Jo, Kit")
    tab.click("Confirm the convoy")
    go_alone(jo, 1)
    wait(5s)
    tab.click("They're still here")
    expect tab.has_text(css("dialog"), "Jo was to go alone today")
    expect due_to_leave(tab) == ["Ivy", "Jo"]

    tab.click("Confirm the convoy")
    expect tab.is_visible("Are Ivy and Jo still here?")
    tab.click("They're still here")
    expect board_summary(ivy) == ["confirmed 8: Ivy, Jo, Kit"]
  })
}

test "a suggestion that changes behind the question isn't confirmed" with test_tabs {
  play(() => {
    scene = set_scene()
    [ivy, _] = ["Ivy", "Jo"].map(name => driver(name, scene.north, 1, 8)) else never
    go_alone(ivy, 1)
    tab = scene.mick.open_tab("/workshop")
    tab.click("Confirm Ivy, Jo")
    tab.click("Confirm the convoy")
    _ = driver("Kit", scene.north, 1, 8)
    wait(5s)
    tab.click("They're still here")
    expect tab.has_text(css("body"), "changed since")
    expect board_summary(ivy) == ["suggested 8: Ivy, Jo, Kit"]
  })
}

test "a driver chooses today just as they're added, and only one of those happens" {
  play(() => {
    scene = set_scene()
    ivy = latecomer(scene)
    adding =
      Server.convoys.add_driver(Seen.of(party_of(ivy, "Eve")), ivy.send(Server.account.my_id()))
    racing = [
      scene.mick.new_call(adding),
      ivy.new_call(Server.going_alone.choose(Seen.of(plan_of(ivy)), march(1))),
    ]
    simulate(only: [], () => {
      [is_placed, is_alone] = tasks.map_index(2, i => racing[i].send().status() == 200) else never
      expect is_placed != is_alone
      expect (ivy.send(Server.going_alone.my_day()) == march(1)) == is_alone
    })
  })
}

test "Add's question goes, and gives no place, if its driver is grouped for another day"
    with test_tabs {
  play(() => {
    scene = set_scene()
    go_alone(latecomer(scene), 1)
    tab = scene.mick.open_tab("/workshop")
    tab.click("Add Ivy to Eve, Fay")
    _ = driver("Jo", scene.north, 1, 4)
    wait(5s)
    expect tab.count(css("dialog")) == 0
    expect board_summary(scene.mick) == ["suggested 4: Ivy, Jo", "confirmed 6: Eve, Fay"]
  })
}
