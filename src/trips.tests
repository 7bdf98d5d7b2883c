import test_tabs { css }
import server/scenarios { wait }
import ../share/days { march }
import ../share/geography { Route, Track }
import ../share/parties { at_dawn }
import ../share/plans { plan_for }
import ./account { joined }
import ./main { play }
import ./scenes { Scene, birdsville, confirm_for, driver, plan_of, set_scene, wait_for_evening }
import ./tracks

with scenarios

test "a driver enters a trip, changes it and withdraws it" with test_tabs {
  play(() => {
    scene = set_scene()
    tab = joined("Ann").open_tab("/trip")
    tab.type("Track", scene.north.track_id)
    tab.click("To Birdsville")
    tab.type("Earliest day", "2027-03-02")
    tab.type("Latest day", "2027-03-05")
    tab.type("Vehicle", "White Troopy")
    tab.type("Kind", "towing")
    tab.type("People aboard", "3")
    tab.click("Put me on the board")
    expect tab.texts(css(".plan dd")) == [
      "Birdsville Track to Birdsville",
      "Tue 2 Mar to Fri 5 Mar",
      "White Troopy · 4WD, towing · 3 people",
    ]

    tab.click("Change my trip")
    tab.click("To Marree")
    tab.type("Latest day", "2027-03-02")
    tab.click("Save my trip")
    expect tab.texts(css(".plan dd"))[..2] == ["Birdsville Track to Marree", "Tue 2 Mar only"]

    tab.click("Take me off the board")
    tab.click("Take me off")
    expect tab.is_visible("Put me on the board")
  })
}

test "a mistake in the days is explained, and what was typed stays" with test_tabs {
  play(() => {
    scene = set_scene()
    tab = joined("Ann").open_tab("/trip")
    tab.type("Track", scene.north.track_id)
    tab.click("To Birdsville")
    tab.type("Vehicle", "White Troopy")
    (earliest, latest, message) = each(
      ("2027-03-05", "2027-03-04", "Your last day can't be before your first."),
      ("2027-02-20", "2027-02-28", "That day has passed. Today is Mon 1 Mar."),
      ("2027-03-05", "2027-05-31", "The board only looks 90 days ahead."),
    )
    tab.type("Earliest day", earliest)
    tab.type("Latest day", latest)
    tab.click("Put me on the board")
    expect tab.is_visible(message) and tab.value("Vehicle") == "White Troopy"
  })
}

test "a first day with last year's number is refused, in a new trip or a changed one"
    with test_tabs {
  play(() => {
    scene = set_scene()
    (ann, is_new) = (joined("Ann"), each(true, false))
    if not is_new { ann.send(Server.trips.enter(plan_for(scene.north, 8, 9))) }
    saved = ann.send(Server.trips.my_plan())
    tab = ann.open_tab(if is_new { "/trip" } else { "/trip/edit" })
    tab.type("Track", scene.north.track_id)
    tab.click("To Birdsville")
    tab.type("Vehicle", "White Troopy")
    tab.type("Earliest day", "2026-03-10")
    tab.type("Latest day", "2027-03-12")
    tab.click(if is_new { "Put me on the board" } else { "Save my trip" })
    expect ann.send(Server.trips.my_plan()) == saved
    expect tab.is_visible("That's more than 90 days ago. Check the year.")
  })
}

test "a last day can be today, or 90 days from now" {
  play(() => {
    latest = each(1, 91)
    expect plan_of(driver("Ann", set_scene().north, 1, latest)).window.latest == march(latest)
  })
}

test "a first day can be 90 days ago, and doesn't stop a wait once it's older" {
  play(() => {
    (north, ann) = (set_scene().north, joined("Ann"))
    expect ann.send(Server.trips.enter(plan_for(north, -90, 3))) fails e
      and e.message.contains("Check the year")
    ann.send(Server.trips.enter(plan_for(north, -89, 3)))
    wait_for_evening(2)
    ann.send(Server.trips.wait_until(Seen.of(plan_of(ann)), march(5)))
    expect plan_of(ann) == plan_for(north, -89, 5)
  })
}

test "a driver has one trip at a time, on a track that's listed" {
  play(() => {
    scene = set_scene()
    ann = driver("Ann", scene.north, 1, 3)
    expect ann.send(Server.trips.enter(plan_for(scene.west, 1, 3))) fails e
      and e.message.contains("You already have a trip")
    nowhere = plan_for(Route { ..scene.north, track_id: "made-up" }, 1, 3)
    expect ann.send(Server.trips.change(Edit.of(plan_of(ann), nowhere))) fails e
      and e.message == "That track is no longer listed."
  })
}

test "a track with a trip on it can be closed, but not renamed or removed" {
  play(() => {
    Scene { mick, north, .. } = set_scene()
    _ = (driver("Ann", north, 1, 3), driver("Bo", north, 1, 3))
    if each(false, true) { confirm_for(mick, "Ann", at_dawn(3)) }
    swapped = Track { ..birdsville, first_end: "Birdsville", second_end: "Marree" }
    expect mick.send(Server.tracks.update(north.track_id, Edit.of(birdsville, swapped))) fails e
      and e.message.contains("Drivers have trips on this track")
    expect mick.send(Server.tracks.remove(Seen.of(mick.send(Server.tracks.list())[0]))) fails e
      and e.message.contains("Drivers have trips on this track")
    closed = Track { ..birdsville, is_closed: true }
    expect mick.send(Server.tracks.update(north.track_id, Edit.of(birdsville, closed))).is_closed
  })
}

test "a driver isn't sent the other way if the track's ends are swapped while they type"
    with test_tabs {
  play(() => {
    (scene, ann) = (set_scene(), joined("Ann"))
    tab = ann.open_tab("/trip")
    tab.type("Track", scene.north.track_id)
    tab.click("To Birdsville")
    tab.type("Latest day", "2027-03-05")
    tab.type("Vehicle", "White Troopy")

    // Her screen may have the news before she presses, or her trip may already be on its way.
    is_on_its_way = each(false, true)
    if is_on_its_way {
      tab.set_network(:late_request(2s))
      tab.click("Put me on the board")
    }

    swapped = Track { ..birdsville, first_end: "Birdsville", second_end: "Marree" }
    _ = scene.mick.send(Server.tracks.update(scene.north.track_id, Edit.of(birdsville, swapped)))
    wait(5s)
    if not is_on_its_way { tab.click("Put me on the board") }
    expect ann.send(Server.trips.my_plan()) is none

    // Choosing the track again doesn't bring back a direction that she never chose.
    tab.set_network(:ok)
    tab.type("Track", ann.send(Server.tracks.list())[0].id)
    expect not tab.is_checked("To Marree")
    tab.click("To Birdsville")
    tab.click("Put me on the board")
    expect tab.texts(css(".plan dd")).first() == "Birdsville Track to Birdsville"
  })
}

test "a driver who picks another track is asked which way they're going on it" with test_tabs {
  play(() => {
    scene = set_scene()
    ann = driver("Ann", scene.north, 1, 3)
    tab = ann.open_tab("/trip/edit")
    tab.type("Track", scene.west.track_id)
    tab.click("Save my trip")
    expect plan_of(ann).route == scene.north and tab.is_visible("This is required.")

    tab.click("To Halls Creek")
    tab.click("Save my trip")
    expect plan_of(ann).route == scene.west
  })
}

test "a new trip that's half typed is still there after a reload" with test_tabs {
  play(() => {
    scene = set_scene()
    tab = joined("Ann").open_tab("/trip")
    tab.type("Track", scene.north.track_id)
    tab.click("To Birdsville")
    tab.type("Vehicle", "White Troopy")
    tab.reload()
    expect tab.is_checked("To Birdsville") and tab.value("Vehicle") == "White Troopy"
  })
}
