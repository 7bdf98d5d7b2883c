import test_tabs { css }
import server/scenarios
import ../share/geography { Route }
import ./account { joined }
import ./main { play }
import ./people { invited }
import ./scenes { birdsville, driver, tanami }

with scenarios

test "a mechanic adds a track, closes it, renames it and removes it" with test_tabs {
  play(() => {
    tab = invited("Mick", :mechanic).0.open_tab("/tracks")
    tab.click("Add a track")
    tab.type("Name", "Birdsville Track")
    tab.type("One end", "Marree")
    tab.type("The other end", "Birdsville")
    tab.click("Save")
    expect tab.is_visible("Marree ↔ Birdsville") and tab.is_visible("Open")

    tab.click("Edit Birdsville Track")
    tab.click("Closed to traffic")
    tab.type("Conditions", "Flooded at Cooper Creek")
    tab.click("Save")
    expect tab.is_visible("Closed") and tab.is_visible("Flooded at Cooper Creek")

    tab.click("Edit Birdsville Track")
    tab.type("One end", "Hergott Springs")
    tab.click("Save")
    expect tab.texts(css(".track p")) == ["Hergott Springs ↔ Birdsville", "Flooded at Cooper Creek"]
    expect tab.is_visible("Closed") and tab.count(css("dialog")) == 0

    tab.click("Remove Birdsville Track")
    tab.click("Remove it")
    expect tab.count(css(".track")) == 0
  })
}

test "a driver sees the tracks in order, and can't change them" with test_tabs {
  play(() => {
    ((mick, _), ann) = (invited("Mick", :mechanic), joined("Ann"))
    _ = mick.send(Server.tracks.add(tanami))
    id = mick.send(Server.tracks.add(birdsville))
    tab = ann.open_tab("/tracks")
    expect tab.texts(css(".track h2")) == ["Birdsville Track", "Tanami Road"]
    expect not tab.is_visible("Add a track") and not tab.is_visible("Edit Tanami Road")
    expect ann.send(Server.tracks.add(tanami)) fails e and e.kind is :forbidden
    expect ann.send(Server.tracks.update(id, Edit.of(birdsville, tanami))) fails e
      and e.kind is :forbidden
  })
}

test "a track is listed once, and its ends differ" {
  play(() => {
    (mick, _) = invited("Mick", :mechanic)
    _ = mick.send(Server.tracks.add(birdsville))
    expect mick.send(Server.tracks.add(Track { ..tanami, name: " birdsville  TRACK" })) fails e
      and e.message == "That track is already listed."
    expect mick.send(Server.tracks.add(Track { ..tanami, second_end: "alice springs" })) fails e
      and e.message == "The two ends need different names."
  })
}

test "a track isn't listed again by a name that was pasted with a no-break space" {
  play(() => {
    (mick, _) = invited("Mick", :mechanic)
    _ = mick.send(Server.tracks.add(birdsville))
    pasted = Track { ..birdsville, name: "Birdsville\u{a0}Track" }
    expect mick.send(Server.tracks.add(pasted)) fails e
      and e.message == "That track is already listed."
  })
}

const spaces: List<Text> = [" ", "  ", "\t", "\u{a0}", "\u{2009}", "\u{202f}", "\u{3000}"]
const invisibles: List<Text> = ["", "\u{ad}", "\u{200b}", "\u{200e}", "\u{2060}", "\u{feff}"]

test "names are the same if they only differ in spacing, or in what can't be seen" {
  (space, hidden) = (spaces[each(0..spaces.size)], invisibles[each(0..invisibles.size)])
  spaced = "{hidden}{space}Birds{hidden}ville{space}{hidden}{space}Track{space}{hidden}"
  expect is_same_name(spaced, "Birdsville Track")
  expect not is_same_name(spaced, "Birdsville Track 2")
}

test "a track's name of 60 letters doesn't widen a phone's page" with test_tabs {
  play(() => {
    mick = invited("Mick", :mechanic).0
    track_id = mick.send(Server.tracks.add(Track { ..birdsville, name: "W".repeat(60) }))
    route = Route { track_id, direction: :to_second_end }
    _ = (driver("Ann", route, 1, 3), driver("Bo", route, 2, 6), driver("Cy", route, 3, 3))
    di = driver("Di", route, 4, 4)
    address = each("/tracks", "/", "/trip", "/workshop")
    tab = (if address == "/workshop" { mick } else { di }).open_tab(address)
    tab.resize(390, 800)
    expect tab.has_text(css("main"), "W".repeat(60))
    expect not tab.overflows_horizontally(css("html"))
  })
}
