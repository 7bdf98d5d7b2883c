import test_tabs { css }
import server/scenarios { becomes_true, wait }
import ../share/parties { at_dawn }
import ./main { play }
import ./scenes {
  accept_place, board_summary, confirm_for, confirmed_convoy, driver, place_of, set_scene,
  wait_for_evening,
}

with scenarios

test "a driver is asked on the board to accept, and the others see that they have" with test_tabs {
  play(() => {
    [ann, bo] = confirmed_convoy(set_scene(), ["Ann", "Bo"]) else never
    (tab, bos_tab) = (ann.open_tab("/"), bo.open_tab("/trip"))
    expect tab.has_text(css(".my-news"), "A place is being held for you")
    tab.click("Answer now")
    expect tab.is_visible("Your convoy leaves on Wednesday 3 March at 6:30 am")
    tab.click("Accept my place")
    expect not tab.is_visible("Accept my place")
    expect becomes_true(
      3s,
      () => bos_tab.texts(css(".acceptance")) == ["Accepted", "Yet to accept"],
    )

    // Ann's answer has changed Bo's screen, but not what Bo is agreeing to.
    wait(1s)
    bos_tab.click("Accept my place")
    tab.click("Board")
    expect tab.texts(css(".acceptance")) == ["Accepted", "Accepted"]
  })
}

test "a convoy that drops to one driver is no longer shown, and they're told why" with test_tabs {
  play(() => {
    scene = set_scene()
    [ann, bo, cy] = confirmed_convoy(scene, ["Ann", "Bo", "Cy"]) else never
    ann.send(Server.places.give_up(place_of(ann)))
    expect board_summary(cy) == ["confirmed 3: Bo, Cy", "alone 5: Ann"]
    expect cy.send(Server.places.my_setback()) is none

    tab = bo.open_tab("/trip")
    tab.click("Give up my place")
    expect tab.has_text(css("dialog"), "That ends the convoy.")
    tab.click("Give it up")
    expect tab.count(css(".setback")) == 0
    expect board_summary(cy) == ["suggested 5: Ann, Bo, Cy"]
    expect cy.open_tab(each("/", "/trip")).texts(css(".setback"))
      == ["Everyone else has left your convoy for Wed 3 Mar, so you're waiting again."]
  })
}

test "a place can't be accepted by a stranger, or once its convoy has ended" {
  play(() => {
    scene = set_scene()
    [ann, bo] = confirmed_convoy(scene, ["Ann", "Bo"]) else never
    seen = place_of(ann)
    for stranger in [driver("Mal", scene.north, 1, 5), copy scene.mick] {
      expect stranger.send(Server.places.accept(seen)) fails e and e.kind is :invalid
      expect stranger.send(Server.places.give_up(seen)) fails e and e.kind is :invalid
    }

    bo.send(Server.places.give_up(seen))
    expect ann.send(Server.places.accept(seen)) fails e
      and e.message == "You no longer have a place in that convoy."

    // An answer to the old convoy doesn't count for a new one on the same day.
    confirm_for(scene.mick, "Ann", at_dawn(3))
    expect ann.send(Server.places.accept(seen)) fails e and e.code == "changed_elsewhere"
  })
}

test "a place can be accepted on the convoy's day, but not after it" with test_tabs {
  play(() => {
    [ann, bo] = confirmed_convoy(set_scene(), ["Ann", "Bo"]) else never
    wait_for_evening(3)
    accept_place(ann)
    wait_for_evening(4)
    expect accept_place(bo) fails e and e.message.contains("was due to leave on Wed 3 Mar")
    tab = bo.open_tab("/trip")
    expect tab.is_visible("Give up my place") and not tab.is_visible("Accept my place")
  })
}

test "the only driver to accept is told that their convoy's day has passed, and can leave it"
    with test_tabs {
  play(() => {
    [ann, _] = confirmed_convoy(set_scene(), ["Ann", "Bo"], accepting: 1) else never
    wait_for_evening(4)
    tab = ann.open_tab("/trip")
    expect tab.is_visible("Your convoy was due to leave on Wednesday 3 March at 6:30 am")
    expect tab.is_visible("It hasn't been marked as departed. Ask the mechanic about it.")
    tab.click("Give up my place")
    tab.click("Give it up")
    expect board_summary(ann) == ["suggested 5: Ann, Bo"]
  })
}
