import test_tabs { css }
import server/scenarios { becomes_true, wait }
import ../share/parties { at_dawn }
import ./main { play }
import ./scenes {
  accept_place, board_summary, confirmed_convoy, driver, party_of, set_scene, wait_for_evening,
}

with scenarios

test "a new time keeps everyone's answers, and a new day asks them again" with test_tabs {
  play(() => {
    scene = set_scene()
    [ann, _] = confirmed_convoy(scene, ["Ann", "Bo"]) else never
    accept_place(ann)
    tab = scene.mick.open_tab("/workshop")
    tab.click("Rearrange Ann, Bo")
    tab.type("Time", "08:15")
    tab.type("Note for the drivers", "UHF 18")
    tab.click("Save")
    expect tab.texts(css(".acceptance")) == ["Accepted", "Yet to accept"]
    expect ann.open_tab("/trip").is_visible("From the mechanic: “UHF 18”")

    tab.click("Rearrange Ann, Bo")
    tab.type("Day", "2027-03-05")
    expect tab.is_visible("Everyone will be asked to accept the new day.")
    tab.click("Save")
    expect tab.texts(css(".party-card h3")) == ["2 vehicles, Fri 5 Mar at 8:15 am"]
    expect tab.texts(css(".acceptance")) == ["Yet to accept", "Yet to accept"]
  })
}

test "a convoy can't be moved outside anyone's window, or into the past" {
  play(() => {
    scene = set_scene()
    _ = confirmed_convoy(scene, ["Ann", "Bo"])
    wait_for_evening(2)
    (day, message) = each((6, "Not everyone can leave on Sat 6 Mar."), (1, "Mon 1 Mar has passed."))
    moving =
      Server.convoys.rearrange(party_of(scene.mick, "Ann").id, Edit.of(at_dawn(3), at_dawn(day)))
    expect scene.mick.send(moving) fails e and e.message == message
  })
}

test "a driver who is looking at the old day doesn't accept the new one" with test_tabs {
  play(() => {
    scene = set_scene()
    [ann, _] = confirmed_convoy(scene, ["Ann", "Bo"]) else never
    tab = ann.open_tab("/trip")
    tab.set_network(:late_request(2s))
    tab.click("Accept my place")
    id = party_of(scene.mick, "Ann").id
    _ = scene.mick.send(Server.convoys.rearrange(id, Edit.of(at_dawn(3), at_dawn(4))))
    expect becomes_true(10s, () => tab.has_text(css("body"), "changed since"))
    expect not party_of(ann, "Ann").drivers[0].has_accepted
  })
}

test "the mechanic takes a driver out, and then calls the convoy off" with test_tabs {
  play(() => {
    scene = set_scene()
    [ann, bo, _] = confirmed_convoy(scene, ["Ann", "Bo", "Cy"]) else never
    tab = scene.mick.open_tab("/workshop")
    tab.click("Take Ann out")
    tab.click("Take them out")
    expect board_summary(ann) == ["confirmed 3: Bo, Cy", "alone 5: Ann"]
    expect ann.open_tab("/trip")
      .has_text(css(".setback"), "has taken you out of your convoy for Wed 3 Mar")

    tab.click("Call off Bo, Cy")
    tab.click("Call it off")
    expect board_summary(ann) == ["suggested 5: Ann, Bo, Cy"]
    expect bo.open_tab("/trip")
      .has_text(css(".setback"), "has called off your convoy for Wed 3 Mar")
  })
}

test "a latecomer waits for a confirmed convoy, and the mechanic adds them" with test_tabs {
  play(() => {
    scene = set_scene()
    _ = confirmed_convoy(scene, ["Ann", "Bo"])
    (cy, _) = (driver("Cy", scene.north, 1, 2), driver("Di", scene.south, 1, 5))
    expect scene.mick.open_tab("/workshop").count(css(".latecomer")) == 0

    cys_tab = cy.open_tab("/trip")
    expect cys_tab.has_text(css(".offer"), "Waiting 1 day, until Wed 3 Mar, would bring a convoy")
    cys_tab.click("Wait 1 day")
    expect cys_tab.has_text(css(".offer"), "No need to wait")
    expect board_summary(cy) == ["confirmed 3: Ann, Bo", "alone 3: Cy", "alone 5: Di"]

    tab = scene.mick.open_tab("/workshop")
    expect tab.texts(css(".latecomer p")) == ["Cy is alone, and could join."]
    tab.click("Add Cy to Ann, Bo")
    expect board_summary(cy) == ["confirmed 3: Ann, Bo, Cy", "alone 5: Di"]
    expect becomes_true(3s, () => cys_tab.is_visible("Accept my place"))
  })
}

test "a latecomer can be added on the convoy's day, but not after it" with test_tabs {
  play(() => {
    scene = set_scene()
    _ = (confirmed_convoy(scene, ["Ann", "Bo"]), driver("Cy", scene.north, 1, 9))
    has_day_passed = each(false, true)
    wait_for_evening(if has_day_passed { 4 } else { 3 })
    expect scene.mick.open_tab("/workshop").is_visible("Add Cy to Ann, Bo") != has_day_passed
    cys_id = party_of(scene.mick, "Cy").drivers[0].id
    adding = Server.convoys.add_driver(Seen.of(party_of(scene.mick, "Ann")), cys_id)
    expect (scene.mick.send(adding) fails _) == has_day_passed
  })
}

test "nobody is added to a convoy that doesn't suit them, or that they're already in" {
  play(() => {
    scene = set_scene()
    _ = confirmed_convoy(scene, ["Ann", "Bo"])
    _ = (driver("Cy", scene.north, 4, 5), driver("Di", scene.south, 1, 5))
    seen = Seen.of(party_of(scene.mick, "Ann"))
    for name in ["Cy", "Di", "Ann"] {
      adding = Server.convoys.add_driver(seen, party_of(scene.mick, name).drivers[0].id)
      expect scene.mick.send(adding) fails e and e.kind is :invalid
    }
  })
}

test "a driver can't rearrange their convoy, add or take out anyone, or call it off" {
  play(() => {
    [ann, _] = confirmed_convoy(set_scene(), ["Ann", "Bo"]) else never
    party = party_of(ann, "Ann")
    expect ann.send(Server.convoys.rearrange(party.id, Edit.of(at_dawn(3), at_dawn(4)))) fails e
      and e.kind is :forbidden
    expect ann.send(Server.convoys.take_out(Seen.of(party), party.drivers[1].id)) fails e
      and e.kind is :forbidden
    expect ann.send(Server.convoys.add_driver(Seen.of(party), "anyone")) fails e
      and e.kind is :forbidden
    expect ann.send(Server.convoys.call_off(Seen.of(party))) fails e and e.kind is :forbidden
  })
}

test "a latecomer who has other company is offered a place, if its day suits them" with test_tabs {
  play(() => {
    scene = set_scene()
    _ = confirmed_convoy(scene, ["Ann", "Bo"])
    _ = (driver("Cy", scene.north, 1, 5), driver("Di", scene.north, 4, 5))
    expect board_summary(scene.mick) == ["confirmed 3: Ann, Bo", "suggested 5: Cy, Di"]

    tab = scene.mick.open_tab("/workshop")
    expect tab.texts(css(".latecomer p")) == ["Cy has other company, but could join."]
    tab.click("Add Cy to Ann, Bo")
    expect board_summary(scene.mick) == ["confirmed 3: Ann, Bo, Cy", "alone 5: Di"]
  })
}

test "Call off and Take out are stopped once if a driver accepts behind the question"
    with test_tabs {
  play(() => {
    scene = set_scene()
    [ann, _] = confirmed_convoy(scene, ["Ann", "Bo"]) else never
    (button, warning, answer) = each(
      ("Call off Ann, Bo", "Its drivers will go back to waiting.", "Call it off"),
      ("Take Bo out", "That ends the convoy, and both will go back to waiting.", "Take them out"),
    )
    tab = scene.mick.open_tab("/workshop")
    tab.click(button)
    expect tab.is_visible(warning)
    accept_place(ann)
    wait(5s)
    tab.click(answer)
    expect tab.has_text(css("body"), "changed since")
    expect board_summary(ann) == ["confirmed 3: Ann, Bo"]

    tab.click(button)
    tab.click(answer)
    expect board_summary(ann) == ["suggested 5: Ann, Bo"]
  })
}
