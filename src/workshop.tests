import calls { Edit }
import test_tabs { css }
import server/scenarios { becomes_true }
import ../share/days { march }
import ../share/parties { at_dawn }
import ../share/plans { plan_for }
import ./main { play }
import ./scenes {
  accept_place, board_summary, confirm_for, driver, go_alone, party_of, plan_of, send_off,
  set_scene, wait_for_clock, wait_for_evening,
}
import ./trips
import ./people { Loss }

with scenarios

test "the mechanic confirms a suggestion, on any day that suits everyone" with test_tabs {
  play(() => {
    scene = set_scene()
    _ = driver("Bo", scene.north, 2, 8)
    anns_tab = driver("Ann", scene.north, 1, 4).open_tab("/")
    tab = scene.mick.open_tab("/workshop")
    tab.click("Confirm Bo, Ann")
    expect tab.texts(css("option")) == ["Tuesday 2 March", "Wednesday 3 March", "Thursday 4 March"]
    expect tab.value("Day") == "2027-03-04"
    tab.type("Day", "2027-03-03")
    tab.type("Time", "13:30")
    tab.click("Confirm the convoy")
    expect tab.texts(css(".pile-coming_up h3")) == ["2 vehicles, Wed 3 Mar at 1:30 pm"]
    expect becomes_true(3s, () => anns_tab.texts(css(".standing")) == ["Confirmed"])
    expect anns_tab.texts(css(".stats dd")) == ["2", "1", "0", "0"]
  })
}

test "drivers whom the mechanic leaves out are grouped again" with test_tabs {
  play(() => {
    scene = set_scene()
    for name in ["Ann", "Bo", "Cy", "Di"] {
      _ = driver(name, scene.north, 1, if name == "Ann" { 3 } else { 6 })
    }

    tab = scene.mick.open_tab("/workshop")
    tab.click("Confirm Ann, Bo, Cy, Di")
    for name in ["Bo", "Cy", "Di"] { tab.click(name) }
    tab.click("Confirm the convoy")
    expect tab.is_visible("A convoy takes at least two drivers.")
    tab.click("Cy")
    tab.click("Confirm the convoy")
    expect board_summary(scene.mick) == ["confirmed 3: Ann, Cy", "suggested 6: Bo, Di"]
  })
}

test "seven of eight drivers are confirmed, whichever is unticked" with test_tabs {
  play(() => {
    scene = set_scene()
    names: List<Text> = ["Ann", "Bo", "Cy", "Di", "Eve", "Flo", "Gus", "Hal"]
    for name in names { _ = driver(name, scene.north, 1, 5) }
    (tab, unticked) = (scene.mick.open_tab("/workshop"), each("Ann", "Di", "Hal"))
    tab.click("Confirm {names.join(", ")}")
    tab.click(unticked)
    tab.type("Day", "2027-03-03")
    tab.click("Confirm the convoy")
    going = names.filter(it => it != unticked)
    expect board_summary(scene.mick) == ["confirmed 3: {going.join(", ")}", "alone 5: {unticked}"]
    expect tab.texts(css(".acceptance")) == List<Text>.filled(7, "Yet to accept")
  })
}

test "the mechanic can pick a day that only a driver who is left out couldn't make" with test_tabs {
  play(() => {
    scene = set_scene()
    _ = driver("Ann", scene.north, 2, 2)
    _ = (driver("Bo", scene.north, 1, 6), driver("Cy", scene.north, 1, 6))
    tab = scene.mick.open_tab("/workshop")
    tab.click("Confirm Ann, Bo, Cy")
    expect tab.texts(css("option"))[..2] == ["Monday 1 March (not Ann)", "Tuesday 2 March"]
    tab.type("Day", "2027-03-05")
    tab.click("Confirm the convoy")
    expect tab.is_visible("Not everyone can leave on Fri 5 Mar.")
    tab.click("Ann")
    tab.click("Confirm the convoy")
    expect board_summary(scene.mick) == ["alone 2: Ann", "confirmed 5: Bo, Cy"]
  })
}

test "whoever is ticked, the dialog confirms them on just the days that suit them" with test_tabs {
  set_time_limit(2m)
  play(() => {
    scene = set_scene()

    // All three can only leave on the 3rd, and each pair has different days in common.
    windows: List<(Text, Int, Int)> = [("Ann", 1, 3), ("Bo", 3, 6), ("Cy", 2, 5)]
    for (name, first, last) in windows { _ = driver(name, scene.north, first, last) }
    tab = scene.mick.open_tab("/workshop")
    tab.click("Confirm Ann, Bo, Cy")
    for (name, _, _) in windows {
      if each(false, true) { tab.click(name) }
    }

    going = windows.filter(((name, _, _)) => tab.is_checked(name))
    day = each(1..=6)
    if tab.count(css("option[value='{march(day)}']")) == 1 {
      tab.type("Day", "{march(day)}")
      tab.click("Confirm the convoy")
    }

    can_go = going.size >= 2 and going.all(((_, first, last)) => first <= day <= last)
    names = going.map(((name, _, _)) => name).join(", ")
    confirmed = board_summary(scene.mick).filter(it => it.starts_with("confirmed"))
    expect confirmed == if can_go { ["confirmed {day}: {names}"] } else { [] }
  })
}

test "a confirmed convoy stays as it is when a more pressing driver arrives" {
  play(() => {
    scene = set_scene()
    _ = (driver("Ann", scene.north, 1, 5), driver("Bo", scene.north, 1, 6))
    confirm_for(scene.mick, "Ann", at_dawn(5))
    _ = (driver("Cy", scene.north, 1, 2), driver("Di", scene.north, 4, 6))
    expect board_summary(scene.mick) == ["alone 2: Cy", "confirmed 5: Ann, Bo", "alone 6: Di"]
  })
}

test "a convoy isn't confirmed for a day that's past, or outside someone's window" {
  play(() => {
    scene = set_scene()
    _ = (driver("Ann", scene.north, -3, 4), driver("Bo", scene.north, -3, 6))
    expect confirm_for(scene.mick, "Ann", at_dawn(0)) fails e
      and e.message == "Sun 28 Feb has passed."
    expect confirm_for(scene.mick, "Ann", at_dawn(5)) fails e
      and e.message == "Not everyone can leave on Fri 5 Mar."
  })
}

test "a suggestion that has changed, or was made up, isn't confirmed" {
  play(() => {
    scene = set_scene()
    _ = (
      driver("Ann", scene.north, 1, 3),
      driver("Bo", scene.north, 1, 6),
      driver("Cy", scene.south, 1, 3),
    )
    as_it_was = party_of(scene.mick, "Ann")
    _ = driver("Di", scene.north, 1, 6)
    made_up = Party { ..as_it_was, drivers: as_it_was.drivers + party_of(scene.mick, "Cy").drivers }
    seen = each(copy as_it_was, made_up)
    confirming = Server.workshop.confirm(Seen.of(seen), seen.drivers.map(it => it.id), at_dawn(3))
    expect scene.mick.send(confirming) fails e and e.code == "changed_elsewhere"
  })
}

test "a driver has no workshop, and can't confirm" with test_tabs {
  play(() => {
    scene = set_scene()
    (ann, _) = (driver("Ann", scene.north, 1, 3), driver("Bo", scene.north, 1, 6))
    expect not ann.open_tab("/").is_visible("Workshop")
    expect ann.open_tab("/workshop").is_visible("Go to the board")
    expect confirm_for(ann, "Ann", at_dawn(3)) fails e and e.kind is :forbidden
  })
}

test "a driver in a convoy can only change their trip in ways that still fit it" {
  play(() => {
    scene = set_scene()
    (ann, _) = (driver("Ann", scene.north, 1, 3), driver("Bo", scene.north, 1, 6))
    confirm_for(scene.mick, "Ann", at_dawn(3))
    misfit =
      each(plan_for(scene.north, 1, 2), plan_for(scene.north, 4, 5), plan_for(scene.south, 1, 3))
    expect ann.send(Server.trips.change(Edit.of(plan_of(ann), misfit))) fails e
      and e.message.contains("Give up your place first")
    _ = ann.send(Server.trips.change(Edit.of(plan_of(ann), plan_for(scene.north, 3, 9))))
    expect plan_of(ann) == plan_for(scene.north, 3, 9)
    expect board_summary(ann) == ["confirmed 3: Ann, Bo"]
  })
}

test "a convoy goes on without a driver who withdraws, until just one is left" {
  play(() => {
    scene = set_scene()
    (ann, bo, cy) = (
      driver("Ann", scene.north, 1, 3),
      driver("Bo", scene.north, 1, 6),
      driver("Cy", scene.north, 1, 7),
    )
    confirm_for(scene.mick, "Ann", at_dawn(3))
    ann.send(Server.trips.withdraw(Seen.of(plan_of(ann))))
    expect board_summary(cy) == ["confirmed 3: Bo, Cy"]
    bo.send(Server.trips.withdraw(Seen.of(plan_of(bo))))
    expect board_summary(cy) == ["alone 7: Cy"]
  })
}

test "the mechanic sees whose last day has passed, and clears their trip" with test_tabs {
  play(() => {
    scene = set_scene()
    (ann, _) = (driver("Ann", scene.north, 1, 1), driver("Bo", scene.north, 1, 2))
    wait_for_clock(2, 0, minute: 30)
    tab = scene.mick.open_tab("/workshop")
    expect tab.texts(css(".lapsed strong")) == ["Ann"]
      and tab.texts(css(".pile-alone strong")) == ["Bo"]
    tab.click("Clear Ann's trip")
    tab.click("Take it off")
    expect tab.count(css(".lapsed")) == 0 and ann.send(Server.trips.my_plan()) is none
  })
}

test "a trip isn't cleared by a driver, or after it has been given new days" {
  play(() => {
    scene = set_scene()
    (ann, bo) = (driver("Ann", scene.north, 1, 1), driver("Bo", scene.north, 1, 2))
    wait_for_clock(2, 0, minute: 30)
    clearing = Server.workshop.clear_trip(Seen.of(scene.mick.send(Server.workshop.lapsed())[0]))
    expect bo.send(clearing) fails e and e.kind is :forbidden
    _ = ann.send(Server.trips.change(Edit.of(plan_of(ann), plan_for(scene.north, 2, 4))))
    expect scene.mick.send(clearing) fails e and e.code == "changed_elsewhere"
  })
}

test "a disabled driver is no longer anyone's company" {
  play(() => {
    scene = set_scene()
    _ = (driver("Ann", scene.north, 1, 3), driver("Bo", scene.north, 1, 6))
    told: Loss = each(:trip_and_convoy, :trip)
    if told is :trip_and_convoy { confirm_for(scene.mick, "Ann", at_dawn(3)) }
    anns_id = party_of(scene.mick, "Ann").drivers[0].id
    scene.mick.send(Server.people.set_disabled(anns_id, true, told))
    expect board_summary(scene.mick) == ["alone 6: Bo"]
  })
}

test "\"Past their last day\" says where each driver was going, even on a phone" with test_tabs {
  play(() => {
    scene = set_scene()
    _ = (driver("Ann", scene.north, 1, 1), driver("Bo", scene.west, 1, 1))
    wait_for_clock(2, 0, minute: 30)
    tab = scene.mick.open_tab("/workshop")
    expect tab.texts(css(".lapsed :is(.eyebrow, strong)"))
      == ["Birdsville Track to Birdsville", "Ann", "Tanami Road to Halls Creek", "Bo"]
    tab.resize(390, 800)
    expect not tab.overflows_horizontally(css("html"))
      and not tab.overflows_horizontally(css(".lapsed li"))
  })
}

type Stage = alone | going_alone | suggested | confirmed | accepted | out

// Each stage is tried before, on and after the drivers' only day.
test "wherever Workshop lists a driver, it gives their track and destination" with test_tabs {
  set_time_limit(2m)
  play(() => {
    scene = set_scene()
    (stage, today) = (each(Stage.all), each(1..=3))
    routes = [
      (copy scene.north, "Birdsville Track to Birdsville"),
      (copy scene.south, "Birdsville Track to Marree"),
      (copy scene.west, "Tanami Road to Halls Creek"),
    ]

    for i, (route, _) in routes {
      first = driver("Driver{i}", route, 2, 2)
      if stage is :going_alone { go_alone(first, 2) }
      if stage is :alone | :going_alone { continue }
      second = driver("Mate{i}", route, 2, 2)
      if stage is :suggested { continue }
      confirm_for(scene.mick, "Driver{i}", at_dawn(2))
      if stage is :confirmed { continue }
      for client in [first, second] { accept_place(client) }
    }

    if today > 1 { wait_for_evening(today) }
    if stage is :out and today > 1 {
      for i in 0..routes.size { send_off(scene.mick, "Driver{i}") }
    }

    entries = scene.mick.open_tab("/workshop").texts(css("article, tbody tr, section > ul > li"))
    for i, (_, label) in routes {
      theirs = entries.filter(it => it.contains("Driver{i}"))
      expect not theirs.is_empty() and theirs.all(it => it.contains(label))
    }
  })
}
