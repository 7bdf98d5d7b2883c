import calls { Edit }
import test_tabs { BrowserTab, css }
import server/scenarios { anonymous, becomes_true }
import ../share/geography { Track }
import ../share/parties { at_dawn }
import ./account { joined }
import ./main { play }
import ./scenes { accept_place, confirm_for, driver, set_scene, tanami, wait_for_clock }
import ./tracks

with scenarios, test_tabs

// The grid columns of the one element that matches, where today is 1.
pub fn columns_of(tab: BrowserTab, selector: Str) -> Text {
  style = tab.attribute(css(selector), "style") else ""
  Text(style.replace("grid-column:", "").replace(";", "").trim())
}

test "the board gathers each route's drivers, and counts them" {
  play(() => {
    scene = set_scene()
    _ = driver("Eve", scene.west, 1, 2)
    _ = driver("Di", scene.north, 5, 9)
    _ = driver("Cy", scene.north, 4, 6)
    _ = driver("Bo", scene.north, 2, 8)
    _ = driver("Flo", scene.south, 1, 3)
    _ = driver("Gus", scene.north, 3, 3)
    tab = driver("Ann", scene.north, 1, 3).open_tab("/")

    expect tab.texts(css(".route h2")) == [
      "Birdsville Track to Marree",
      "Birdsville Track to Birdsville",
      "Tanami Road to Halls Creek",
    ]
    expect tab.texts(css(".standing")) == ["Alone", "Suggested", "Suggested", "Alone"]
    expect tab.texts(css(".party h3")) == [
      "Must leave by Wed 3 Mar",
      "3 vehicles, Wed 3 Mar",
      "2 vehicles, Sat 6 Mar",
      "Must leave by tomorrow",
    ]
    expect tab.texts(css(".who strong")) == ["Flo", "Bo", "Gus", "Ann", "Di", "Cy", "Eve"]
    expect tab.texts(css(".stats dd")) == ["7", "0", "2", "2"]
  })
}

test "a bar covers a driver's days, and its dot is on the convoy's" {
  play(() => {
    scene = set_scene()
    _ = driver("Ann", scene.north, 2, 4)
    tab = driver("Bo", scene.north, 3, 17).open_tab("/")
    (anns, bos) = ("[title='Tue 2 Mar to Thu 4 Mar']", "[title='Wed 3 Mar to Wed 17 Mar']")
    expect tab.texts(css(".scale .today")) == ["Mo 1"]
    expect columns_of(tab, "{anns} .bar") == "2 / 5" and columns_of(tab, "{anns} .dot") == "4"
    expect columns_of(tab, "{bos} .bar") == "3 / 15" and columns_of(tab, "{bos} .dot") == "4"

    tab.click("Later")
    tab.reload()
    expect columns_of(tab, ".bar") == "1 / 11" and tab.count(css(".dot")) == 0
    expect tab.is_visible("Tue 2 Mar to Thu 4 Mar") and tab.is_disabled("Later")
  })
}

test "an open board shows a newcomer, and drops a trip once its last day is over" {
  play(() => {
    scene = set_scene()
    tab = joined("Cy").open_tab("/")
    expect tab.has_text(css(".empty"), "Nobody is waiting.")
    _ = driver("Ann", scene.north, 1, 1)
    _ = driver("Bo", scene.north, 1, 5)
    expect becomes_true(3s, () => tab.texts(css(".party h3")) == ["2 vehicles, today"])

    tab.hide()
    wait_for_clock(2, 0, minute: 30)
    tab.show()
    expect becomes_true(3s, () => tab.texts(css(".who strong")) == ["Bo"])
  })
}

test "the board opens with a line about the reader's own trip" {
  play(() => {
    scene = set_scene()
    _ = driver("Cy", scene.south, 1, 1)
    ann = driver("Ann", scene.north, 1, 2)
    bo = driver("Bo", scene.north, 4, 6)
    expect ann.open_tab("/").texts(css(".my-news p"))
      == ["You're alone so far. Waiting 2 days, until Thu 4 Mar, would bring company."]
    _ = driver("Di", scene.north, 5, 9)
    expect bo.open_tab("/").texts(css(".my-news p"))
      == ["You have company for Sat 6 Mar. The mechanic hasn't confirmed it yet."]
    confirm_for(scene.mick, "Bo", at_dawn(5))
    accept_place(bo)
    expect bo.open_tab("/").texts(css(".my-news p")) == ["Your convoy is confirmed for Fri 5 Mar."]
    expect scene.mick.open_tab("/").count(css(".my-news")) == 0
  })
}

test "only a closed track is marked as closed, on the board and in the workshop" {
  play(() => {
    scene = set_scene()
    _ = (driver("Ann", scene.north, 1, 2), driver("Bo", scene.west, 1, 2))
    closing = Edit.of(tanami, Track { ..tanami, is_closed: true })
    _ = scene.mick.send(Server.tracks.update(scene.west.track_id, closing))
    tab = scene.mick.open_tab("/")
    expect tab.texts(css(".route:has(.danger) h2")) == ["Tanami Road to Halls Creek"]
    tab.click("Workshop")
    expect tab.texts(css(".party-card:has(.danger) strong")) == ["Bo"]
  })
}

test "a visitor can't see the board" {
  play(() => {
    expect anonymous().send(Server.board.show()) fails e and e.kind is :signed_out
  })
}

test "anyone who is alone is shown how many days of waiting would bring company" {
  play(() => {
    scene = set_scene()
    _ = driver("Bo", scene.north, 5, 6)
    _ = driver("Cy", scene.north, 7, 9)
    _ = driver("Di", scene.south, 3, 3)
    tab = driver("Ann", scene.north, 1, 2).open_tab("/")
    expect tab.texts(css(".who strong")) == ["Di", "Ann", "Bo", "Cy"]
    expect tab.texts(css(".advice")) == [
      "No wait would bring company yet.",
      "Waiting 3 days, until Fri 5 Mar, would bring company.",
      "Waiting 1 day, until Sun 7 Mar, would bring company.",
      "No wait would bring company yet.",
    ]
    expect tab.texts(css(".wait")) == ["+3", "+1"]
    expect columns_of(tab, "[title='Mon 1 Mar to Tue 2 Mar'] .wait") == "3 / 6"
  })
}
