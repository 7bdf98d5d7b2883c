import calls { Edit, Seen }
import tasks
import test_tabs { BrowserTab, css }
import server/scenarios { TestClient, becomes_true, kill, start, wait }
import ../share/days { day_label, march, time_label }
import ../share/geography { Track }
import ../share/parties { Arrangements, at_dawn, leaving_at }
import ../share/plans { plan_for }
import ./account { signed_in }
import ./convoys
import ./going_alone
import ./main { play }
import ./places
import ./scenes {
  Scene, accept_place, as_listed, birdsville, close_track, confirm_for, confirmed_convoy, driver,
  go_alone, logbook_summary, move_west, party_of, place_of, plan_of, send_off, set_scene,
  wait_for_clock,
}
import ./tracks
import ./trips
import ./watch
import ./board

with scenarios

// Confirms the convoys of `at_first`, and gives Ann, Bo, Cy and Di. The later ones come first, so
// that the order of their ids isn't that of their days.
fn four_convoys(scene: Scene, latest: Int = 12) -> List<TestClient> {
  var drivers = List<TestClient>()
  for (first, second, accepting, arranged, route) in [
    ("Gus", "Hal", 2, leaving_at(2, 7), scene.west),
    ("Eve", "Fay", 2, leaving_at(6, 7), scene.north),
    ("Cy", "Di", 1, leaving_at(4, 8), scene.south),
    ("Ann", "Bo", 2, anns_start, scene.north),
  ] {
    pair = confirmed_convoy(
      scene,
      [first, second],
      accepting: accepting,
      arranged: arranged,
      route: route,
      latest: latest,
    )
    drivers = pair + drivers
  }

  drivers[..4]
}

// Gives each confirmed convoy in order of name, with a tick for each driver who has accepted.
fn convoys_of(client: TestClient) -> List<Text> {
  client.send(Server.board.show()).parties
    .filter_map(party => {
      :confirmed(it) = party.standing else return none
      names = party.drivers.map(one => "{one.name}{if one.has_accepted { "✓" } else { "" }}")
      some(Text("{names.join(" ")}: {day_label(it.day)} {time_label(it.time)} {it.note}".trim()))
    })
    .sorted()
}

const anns_start = at_dawn(2, note: "UHF 18")
const ann_at_first = "Ann✓ Bo✓: Tue 2 Mar 6:30 am UHF 18"
const cy_at_first = "Cy✓ Di: Thu 4 Mar 8:00 am"
const eve_at_first = "Eve✓ Fay✓: Sat 6 Mar 7:00 am"
const gus_at_first = "Gus✓ Hal✓: Tue 2 Mar 7:00 am"
const ann_put_off = "Ann Bo: Sat 6 Mar 6:30 am UHF 18"
const cy_put_off = "Cy Di: Sat 6 Mar 8:00 am"
const at_first: List<Text> = [ann_at_first, cy_at_first, eve_at_first, gus_at_first]

fn save_list(scene: Scene, day: Int, listed: List<Listed>) -> List<Text> {
  scene.mick.send(Server.putting_off.save(scene.north.track_id, march(day), listed))
}

fn rearrange_for(staff: TestClient, member: TestClient, arrangements: Arrangements) {
  place = place_of(member).value
  _ = staff.send(
    Server.convoys.rearrange(place.convoy_id, Edit.of(place.arrangements, arrangements))
  )
}

test "whatever is sent, no convoy is brought forward, and none on another track is touched" {
  play(() => {
    scene = set_scene()
    _ = four_convoys(scene)
    listed = as_listed(scene.mick, ["Ann", "Cy", "Eve", "Gus", "Ann"])
    expect save_list(scene, 4, listed + [Listed { id: "made-up", day: march(2) }]) == [listed[0].id]
    expect convoys_of(scene.mick)
      == ["Ann Bo: Thu 4 Mar 6:30 am UHF 18", cy_at_first, eve_at_first, gus_at_first]
  })
}

test "only a mechanic or an admin saves, and only a day from tomorrow to 90 days ahead" {
  play(() => {
    scene = set_scene()
    ann = four_convoys(scene, latest: 91)[0]
    listed = as_listed(ann, ["Ann", "Cy", "Eve"])
    for day in [0, 1, 92] {
      expect save_list(scene, day, listed) fails e
        and e.message == "Choose a day from tomorrow to 90 days ahead."
    }

    expect ann.send(Server.putting_off.save(scene.north.track_id, march(6), listed)) fails e
      and e.kind is :forbidden
    expect save_list(scene, 2, listed) == [] and convoys_of(ann) == at_first
    expect save_list(scene, 91, listed).size == 3
  })
}

test "a convoy that has since been moved, logged, called off or tied to its days is left" {
  play(() => {
    scene = set_scene()
    [ann, bo, _, _] = four_convoys(scene) else never
    listed = as_listed(ann, ["Ann", "Cy"])
    wait_for_clock(2, 5, minute: 30)
    match each(0..5) {
      0 => rearrange_for(scene.mick, ann, leaving_at(3, 7))
      1 => rearrange_for(scene.mick, ann, leaving_at(9, 7))
      2 => send_off(scene.mick, "Ann")
      3 => scene.mick.send(Server.convoys.call_off(Seen.of(party_of(ann, "Ann"))))
      else => _ = bo.send(Server.trips.change(Edit.of(plan_of(bo), plan_for(scene.north, 1, 5))))
    }

    expected = convoys_of(ann).map(it => it.replace(cy_at_first, cy_put_off))
    expect save_list(scene, 6, listed) == [listed[1].id] and convoys_of(ann) == expected
  })
}

test "a new time, note, acceptance or driver doesn't stop a move, and the rest is kept" {
  play(() => {
    scene = set_scene()
    [ann, _, _, di] = four_convoys(scene) else never
    listed = as_listed(ann, ["Ann", "Cy"])
    rearrange_for(scene.mick, ann, leaving_at(2, 9, note: "UHF 40"))
    accept_place(di)
    jos_id = driver("Jo", scene.south, 4, 6).send(Server.account.my_id())
    scene.mick.send(Server.convoys.add_driver(Seen.of(party_of(di, "Di")), jos_id))
    expect save_list(scene, 6, listed).size == 2
    expect convoys_of(ann)[..2]
      == ["Ann Bo: Sat 6 Mar 9:00 am UHF 40", "Cy Di Jo: Sat 6 Mar 8:00 am"]
  })
}

test "two people put off at once while a driver accepts, and just one of them moves the convoys" {
  play(() => {
    scene = set_scene()
    di = four_convoys(scene)[3]
    (track_id, listed) = (scene.north.track_id, as_listed(di, ["Ann", "Cy"]))
    (admin, accepting) = (signed_in("admin"), Server.places.accept(place_of(di)))
    simulate(only: [], () => {
      counts = tasks.map_index(3, i => match i {
        0 => save_list(scene, 6, listed).size
        1 => admin.send(Server.putting_off.save(track_id, march(5), listed)).size
        else => di.post_call(accepting).status()
      })

      expect counts[..2].sorted() == [0, 2]
      day = if counts[0] == 2 { "Sat 6 Mar" } else { "Fri 5 Mar" }
      expect convoys_of(di)[..2] == ["Ann Bo: {day} 6:30 am UHF 18", "Cy Di: {day} 8:00 am"]
    })
  })
}

test "a crash moves both convoys or neither" {
  play(() => {
    scene = set_scene()
    ann = four_convoys(scene)[0]
    saving = Server.putting_off.save(scene.north.track_id, march(6), as_listed(ann, ["Ann", "Cy"]))
    _ = simulate(() => scene.mick.post_call(saving))
    after = convoys_of(ann)
    expect after == at_first or after == [ann_put_off, cy_put_off, eve_at_first, gus_at_first]
  })
}

// Opens the Birdsville Track's dialog, and chooses a day of March.
fn choose_day(staff: TestClient, day: Int?) -> BrowserTab {
  tab = staff.open_tab("/tracks")
  tab.click("Put off its convoys: Birdsville Track")
  if day is some(it) { tab.type("Put off until", "{march(it)}") }
  tab.click("List the convoys")
  tab
}

fn rows(tab: BrowserTab) -> List<Text> { tab.texts(css("dialog li :is(strong, small, p)")) }

test "both directions' convoys are listed and moved, and their drivers are asked again"
    with test_tabs {
  play(() => {
    scene = set_scene()
    ann = four_convoys(scene)[0]
    (anns_tab, tab) = (ann.open_tab("/trip"), choose_day(scene.mick, 6))
    expect rows(tab)
      == ["Ann and Bo", "To Birdsville on Tue 2 Mar", "Cy and Di", "To Marree on Thu 4 Mar"]
    expect convoys_of(ann) == at_first and not anns_tab.is_visible("Accept my place")

    tab.click("Put off 2 convoys")
    expect tab.texts(css("dialog p")) == ["2 convoys were moved."]
    expect becomes_true(3s, () => anns_tab.is_visible("Accept my place"))
    expect anns_tab.is_visible("Your convoy leaves on Saturday 6 March at 6:30 am")
    tab.click("Done")
    expect tab.count(css("dialog")) == 0

    if each(false, true) {
      kill()
      start([])
    }

    expect convoys_of(ann) == [ann_put_off, cy_put_off, eve_at_first, gus_at_first]
    expect not ann.send(Server.board.show()).is_closed(scene.north)
  })
}

test "a convoy on the chosen day isn't listed, and there may be nothing to put off" with test_tabs {
  play(() => {
    scene = set_scene()
    _ = four_convoys(scene)
    tab = choose_day(signed_in("admin"), 2)
    expect tab.is_visible("There's nothing to put off. No convoy is due to leave before Tue 2 Mar.")
    expect tab.texts(css("dialog button")) == ["Another day", "Cancel"]

    tab.click("Another day")
    tab.type("Put off until", "2027-03-04")
    tab.click("List the convoys")
    expect rows(tab) == ["Ann and Bo", "To Birdsville on Tue 2 Mar"]
    tab.click("Put off 1 convoy")
    expect tab.is_visible("1 convoy was moved.")
    expect convoys_of(scene.mick)
      == ["Ann Bo: Thu 4 Mar 6:30 am UHF 18", cy_at_first, eve_at_first, gus_at_first]
  })
}

test "a closed track's convoys are put off, and one leaves on its new day" with test_tabs {
  play(() => {
    scene = set_scene()
    drivers = four_convoys(scene)
    wait_for_clock(2, 5, minute: 30)
    close_track(scene)
    tab = choose_day(scene.mick, 5)
    expect tab.count(css("dialog .alert")) == 0
    tab.click("Put off 2 convoys")
    expect convoys_of(scene.mick)[..2]
      == ["Ann Bo: Fri 5 Mar 6:30 am UHF 18", "Cy Di: Fri 5 Mar 8:00 am"]
    expect scene.mick.send(Server.board.show()).is_closed(scene.north)
    tab.visit("/workshop")
    expect tab.texts(css(".pile-due .about strong")) == ["Gus", "Hal"]
    tab.close()

    for client in drivers[..2] { accept_place(client) }
    wait_for_clock(5, 5, minute: 30)
    opening = Edit.of(Track { ..birdsville, is_closed: true }, birdsville)
    _ = scene.mick.send(Server.tracks.update(scene.north.track_id, opening))
    send_off(scene.mick, "Ann", due: 8)
    expect logbook_summary(scene.mick) == ["Fri 5 Mar: Ann, Bo"]
  })
}

test "a bad day, a cancel or a driver moves nothing, and 90 days ahead moves all" with test_tabs {
  play(() => {
    scene = set_scene()
    ann = four_convoys(scene, latest: 91)[0]
    expect choose_day(scene.mick, none).is_visible("This is required.")
    for day in [1, 92] {
      expect choose_day(scene.mick, day).is_visible("Choose a day from tomorrow to 90 days ahead.")
    }

    canceled = choose_day(scene.mick, 6)
    canceled.click("Cancel")
    expect canceled.count(css("dialog")) == 0 and convoys_of(ann) == at_first
    expect not ann.open_tab("/tracks").has_text(css("main"), "Put off")
    expect ann.send(Server.putting_off.list(scene.north.track_id, march(6))) fails e
      and e.kind is :forbidden

    tab = choose_day(scene.mick, 91)
    tab.resize(390, 800)
    expect not tab.overflows_horizontally(css("html"))
      and not tab.overflows_horizontally(css("dialog"))
    tab.click("Put off 3 convoys")
    expect tab.is_visible("3 convoys were moved.")
    expect convoys_of(ann) == [
      "Ann Bo: Sun 30 May 6:30 am UHF 18",
      "Cy Di: Sun 30 May 8:00 am",
      "Eve Fay: Sun 30 May 7:00 am",
      gus_at_first,
    ]
  })
}

test "a waiting driver keeps her trip and her day alone, and is shown a new wait" with test_tabs {
  play(() => {
    scene = set_scene()
    _ = four_convoys(scene)
    ivy = driver("Ivy", scene.north, 1, 3)
    go_alone(ivy, 3)
    ivys_tab = ivy.open_tab("/")
    expect ivys_tab.has_text(css(".advice"), "No need to wait")
    choose_day(scene.mick, 6).click("Put off 2 convoys")
    expect becomes_true(
      3s,
      () => ivys_tab.has_text(css(".advice"), "Waiting 3 days, until Sat 6 Mar"),
    )
    expect plan_of(ivy) == plan_for(scene.north, 1, 3)
    expect ivy.send(Server.going_alone.my_day()) == march(3)
  })
}

test "a convoy that someone moves or confirms after the list was made isn't put off"
    with test_tabs {
  play(() => {
    scene = set_scene()
    [ann, _, cy, _] = four_convoys(scene) else never
    (admin, tab, is_on_its_way) = (signed_in("admin"), choose_day(scene.mick, 6), each(true, false))
    if is_on_its_way {
      tab.set_network(:late_request(5s))
      tab.click("Put off 2 convoys")
    }

    rearrange_for(admin, cy, leaving_at(5, 8))
    rearrange_for(admin, ann, leaving_at(2, 7, minute: 15, note: "UHF 18"))
    for name in ["Jo", "Kit"] { _ = driver(name, scene.north, 1, 12) }
    confirm_for(admin, "Jo", leaving_at(3, 7))
    wait(15s)
    if not is_on_its_way { tab.click("Put off 2 convoys") }
    expect tab.texts(css("dialog p"))
      == ["1 convoy was moved.", "Cy and Di weren't put off. Check on them in Workshop."]
    expect convoys_of(ann) == [
      "Ann Bo: Sat 6 Mar 7:15 am UHF 18",
      "Cy Di: Fri 5 Mar 8:00 am",
      eve_at_first,
      gus_at_first,
      "Jo Kit: Wed 3 Mar 7:00 am",
    ]
  })
}

test "a save that's sent again after a lost reply keeps a new acceptance" with test_tabs {
  play(() => {
    scene = set_scene()
    ann = four_convoys(scene)[0]
    (listed, tab) = (as_listed(ann, ["Ann", "Cy"]), choose_day(scene.mick, 6))
    tab.set_network(:lost_reply(1))
    tab.click("Put off 2 convoys")
    expect becomes_true(1s, () => party_of(ann, "Ann").day == march(6))
    accept_place(ann)
    expect not tab.is_visible("2 convoys were moved.")
    expect becomes_true(45s, () => tab.is_visible("2 convoys were moved."))

    // Nor does it matter if the server can't tell that it's the same request.
    expect save_list(scene, 6, listed) == []
    expect convoys_of(ann)
      == ["Ann✓ Bo: Sat 6 Mar 6:30 am UHF 18", cy_put_off, eve_at_first, gus_at_first]
  })
}

test "a convoy with a driver who can't wait is listed as staying, and the rest move"
    with test_tabs {
  play(() => {
    scene = set_scene()
    bo = four_convoys(scene)[1]
    _ = bo.send(Server.trips.change(Edit.of(plan_of(bo), plan_for(scene.north, 1, 3))))
    stuck = choose_day(scene.mick, 4)
    expect rows(stuck).size == 3 and stuck.texts(css("dialog button")) == ["Another day", "Cancel"]

    tab = choose_day(scene.mick, 6)
    expect rows(tab) == [
      "Ann and Bo",
      "To Birdsville on Tue 2 Mar",
      "This won't be moved, since Bo can't leave on Sat 6 Mar.",
      "Cy and Di",
      "To Marree on Thu 4 Mar",
    ]

    // The mechanic was told that it would stay, so it does even if Bo has since found the time.
    if each(false, true) {
      bo.send(Server.trips.wait_until(Seen.of(plan_of(bo)), march(6)))
    }

    tab.click("Put off 1 convoy")
    expect tab.texts(css("dialog p"))
      == ["1 convoy was moved.", "Ann and Bo weren't put off. Check on them in Workshop."]
    expect convoys_of(bo) == [ann_at_first, cy_put_off, eve_at_first, gus_at_first]
  })
}

test "a convoy whose day has passed is moved, unless it may have left" with test_tabs {
  play(() => {
    scene = set_scene()
    ann = four_convoys(scene)[0]
    _ = confirmed_convoy(scene, ["Jo", "Kit"], arranged: leaving_at(2, 5), latest: 12)
    wait_for_clock(5, 5, minute: 30)
    tab = choose_day(scene.mick, 6)
    expect rows(tab) == [
      "Jo and Kit",
      "To Birdsville on Tue 2 Mar",
      "Ann and Bo",
      "To Birdsville on Tue 2 Mar",
      stays,
      "Cy and Di",
      "To Marree on Thu 4 Mar",
    ]

    expect tab.is_focused(css("dialog form > p"))
    tab.click("Put off 2 convoys")
    expect convoys_of(ann)
      == [ann_at_first, cy_put_off, eve_at_first, gus_at_first, "Jo Kit: Sat 6 Mar 5:00 am"]
    expect ann.send(Server.places.my_hold()) == :in_convoy(march(2))
  })
}

test "a list that's left open until the chosen day moves nothing" with test_tabs {
  play(() => {
    scene = set_scene()
    _ = confirmed_convoy(scene, ["Ann", "Bo"], arranged: leaving_at(1, 21), latest: 12)
    wait_for_clock(1, 23, minute: 55)
    tab = choose_day(scene.mick, 2)
    wait_for_clock(2, 0, minute: 5)
    tab.click("Put off 1 convoy")
    expect tab.has_text(css("dialog"), "Choose a day from tomorrow to 90 days ahead.")
    expect convoys_of(scene.mick) == ["Ann Bo: Mon 1 Mar 9:00 pm"]
  })
}

const stays =
  "This will stay as it is, since it may already have left. Log it or rearrange it in Workshop."

const ann_not_put_off = "Ann and Bo weren't put off. Check on them in Workshop."

test "a convoy that left this morning stays to be logged, and the rest move" with test_tabs {
  play(() => {
    scene = set_scene()
    _ = confirmed_convoy(scene, ["Ann", "Bo"], accepting: 2, arranged: anns_start, latest: 12)
    _ = confirmed_convoy(scene, ["Cy", "Di"], accepting: 1, arranged: leaving_at(2, 7), latest: 12)
    _ = confirmed_convoy(
      scene,
      ["Eve", "Fay"],
      accepting: 2,
      arranged: leaving_at(2, 16),
      latest: 12,
    )

    wait_for_clock(2, 15)
    close_track(scene)
    tab = choose_day(scene.mick, 5)
    today = "To Birdsville on Tue 2 Mar"
    expect rows(tab) == ["Ann and Bo", today, stays, "Cy and Di", today, "Eve and Fay", today]
    tab.click("Put off 2 convoys")
    expect tab.texts(css("dialog p")) == ["2 convoys were moved.", ann_not_put_off]
    expect convoys_of(scene.mick)
      == [ann_at_first, "Cy Di: Fri 5 Mar 7:00 am", "Eve Fay: Fri 5 Mar 4:00 pm"]

    tab.visit("/workshop")
    tab.click("Mark Ann, Bo as departed")
    tab.type("Due at the far end", "2027-03-04")
    tab.click("Yes, before it closed")
    expect logbook_summary(scene.mick) == ["Tue 2 Mar: Ann, Bo"]
    expect scene.mick.send(Server.watch.list()).map(it => it.driver.name) == ["Ann", "Bo"]
  })
}

test "whether a convoy may have left is judged as the list is saved" with test_tabs {
  play(() => {
    scene = set_scene()
    _ = confirmed_convoy(scene, ["Ann", "Bo"], accepting: 2, arranged: anns_start, latest: 12)
    wait_for_clock(2, 6, minute: 29)
    (tab, has_time_come) = (choose_day(scene.mick, 5), each(false, true))
    if has_time_come { wait_for_clock(2, 6, minute: 30) }
    tab.click("Put off 1 convoy")
    if has_time_come {
      expect convoys_of(scene.mick) == [ann_at_first]
      expect tab.texts(css("dialog p")) == ["0 convoys were moved.", ann_not_put_off]
    } else {
      expect convoys_of(scene.mick) == ["Ann Bo: Fri 5 Mar 6:30 am UHF 18"]
    }
  })
}

test "putting off doesn't end a hold, though Rearrange does" with test_tabs {
  play(() => {
    scene = set_scene()
    drivers = confirmed_convoy(scene, ["Ann", "Bo"], accepting: 2, arranged: anns_start, latest: 12)
    wait_for_clock(3, 9)
    tab = choose_day(scene.mick, 5)
    expect rows(tab) == ["Ann and Bo", "To Birdsville on Tue 2 Mar", stays]
    expect tab.texts(css("dialog button")) == ["Another day", "Cancel"]
    expect save_list(scene, 5, as_listed(scene.mick, ["Ann"])) == []
    for client in drivers {
      expect client.send(Server.places.my_hold()) == :in_convoy(march(2))
    }

    tab.visit("/workshop")
    tab.click("Rearrange Ann, Bo")
    tab.type("Day", "2027-03-05")
    tab.click("Save")
    expect convoys_of(scene.mick) == ["Ann Bo: Fri 5 Mar 6:30 am UHF 18"]
  })
}

test "a list that's opened before midnight and saved after it doesn't end a hold" with test_tabs {
  play(() => {
    scene = set_scene()
    late_tonight = leaving_at(1, 23, minute: 58)
    drivers =
      confirmed_convoy(scene, ["Ann", "Bo"], accepting: 2, arranged: late_tonight, latest: 12)
    wait_for_clock(1, 23, minute: 55)
    tab = choose_day(scene.mick, 5)
    wait_for_clock(2, 0, minute: 5)
    tab.click("Put off 1 convoy")
    for client in drivers {
      expect client.send(Server.places.my_hold()) == :in_convoy(march(1))
    }

    expect tab.texts(css("dialog p")) == ["0 convoys were moved.", ann_not_put_off]
  })
}

test "a convoy that may have left says so, even if a driver couldn't wait anyway" with test_tabs {
  play(() => {
    scene = set_scene()
    _ = confirmed_convoy(scene, ["Ann", "Bo"], accepting: 2, arranged: anns_start, latest: 12)
    wait_for_clock(2, 15)
    expect rows(choose_day(scene.mick, 13))[2..]
      == [stays, "This won't be moved, since Ann and Bo can't leave on Sat 13 Mar."]
  })
}

test "an acceptance or an earlier time that comes after the list can stop a move" {
  play(() => {
    scene = set_scene()
    [ann, bo] =
      confirmed_convoy(scene, ["Ann", "Bo"], arranged: leaving_at(2, 16), latest: 12) else never
    accept_place(ann)
    wait_for_clock(2, 15)
    listed = as_listed(ann, ["Ann"])
    (is_accepted, is_earlier) = (each(false, true), each(false, true))
    if is_accepted { accept_place(bo) }
    if is_earlier { rearrange_for(scene.mick, ann, leaving_at(2, 14)) }
    expect save_list(scene, 5, listed).is_empty() == (is_accepted and is_earlier)
  })
}

test "whether a convoy may have left follows a change of time zone" with test_tabs {
  play(() => {
    scene = set_scene()
    _ = confirmed_convoy(scene, ["Ann", "Bo"], accepting: 2)
    wait_for_clock(3, 7)
    expect rows(choose_day(scene.mick, 5)) == ["Ann and Bo", "To Birdsville on Wed 3 Mar", stays]

    move_west()  // It's 4:30 am there.
    tab = choose_day(scene.mick, 5)
    expect rows(tab) == ["Ann and Bo", "To Birdsville on Wed 3 Mar"]
    tab.click("Put off 1 convoy")
    expect convoys_of(scene.mick) == ["Ann Bo: Fri 5 Mar 6:30 am"]
  })
}
