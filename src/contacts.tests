import test_tabs { css }
import server/scenarios { wait }
import ../share/parties { at_dawn }
import ./account { joined }
import ./main { play }
import ./scenes {
  accept_place, anns_details, confirm_for, confirmed_convoy, driver, in_fields, not_saved, party_of,
  send_off, set_scene, type_details, wait_for_evening,
}

with scenarios

test "a driver's details reach the mechanic, before and after they leave" with test_tabs {
  play(() => {
    scene = set_scene()
    [ann, bo] = confirmed_convoy(scene, ["Ann", "Bo"]) else never
    tab = ann.open_tab("/trip")
    tab.type("Number plate", "S123-ABC")
    tab.type("Emergency contact", "Joan, 0491 570 006")
    tab.click("Save my details")
    tab.close()

    anns_facts: List<Text> = [
      "White Troopy · 4WD · 1 person",
      "S123-ABC",
      "Not given",
      "Joan, 0491 570 006",
    ]
    bench = scene.mick.open_tab("/workshop")
    bench.click("About Ann")
    expect bench.texts(css("dialog dd")) == anns_facts
    bench.close()

    for client in [ann, bo] { accept_place(client) }
    wait_for_evening(3)
    send_off(scene.mick, "Ann")
    office = scene.mick.open_tab("/logbook")
    office.click("Wed 3 Mar 2027")
    expect office.texts(css(".card h2")) == ["Ann", "Bo"]
    expect office.texts(css("dd"))[..4] == anns_facts
    expect office.texts(css("dd"))[5..] == ["Not given", "Not given", "Not given"]
  })
}

test "another driver is refused, whether or not there's anything to see" {
  play(() => {
    scene = set_scene()
    (ann, bo) = (driver("Ann", scene.north, 1, 3), driver("Bo", scene.north, 1, 3))
    if each(true, false) {
      _ = ann.send(Server.contacts.update(Edit.of(Contact {}, Contact { phone: "0491 570 006" })))
    }

    anns_id = party_of(bo, "Ann").drivers[0].id
    expect bo.send(Server.contacts.of_driver(anns_id)) fails e and e.kind is :forbidden
  })
}

test "details that are typed stay, marked as not saved, as a trip comes and goes" with test_tabs {
  play(() => {
    (scene, ann) = (set_scene(), joined("Ann"))
    tab = ann.open_tab("/trip")
    expect not tab.is_visible(not_saved)
    tab.type("Track", scene.north.track_id)
    tab.click("To Birdsville")
    tab.type("Latest day", "2027-03-12")
    tab.type("Vehicle", "White Troopy")
    type_details(tab, anns_details)
    tab.click("Put me on the board")
    expect tab.is_visible("What you've put up") and in_fields(tab) == anns_details
    expect tab.is_visible(not_saved) and ann.send(Server.contacts.mine()) == Contact {}

    tab.click("Save my details")
    expect not tab.is_visible(not_saved)
    bench = scene.mick.open_tab("/workshop")
    bench.click("About Ann")
    expect bench.texts(css("dialog dd"))[1..] == ["S123-ABC", "0491 570 156", "Joan, 0491 570 006"]
    bench.close()

    tab.type("Emergency contact", "Sam, 0491 570 157")
    if each(true, false) {
      bo = driver("Bo", scene.north, 1, 12)
      confirm_for(scene.mick, "Ann", at_dawn(1))
      for client in [copy ann, bo] { accept_place(client) }
      send_off(scene.mick, "Ann")
      wait(5s)
      expect tab.is_visible("You're out on the track")
    } else {
      tab.click("Take me off the board")
      tab.click("Take me off")
      expect tab.is_visible("Put me on the board")
    }

    expect tab.value("Emergency contact") == "Sam, 0491 570 157" and tab.is_visible(not_saved)
    tab.click("Save my details")
    expect not tab.is_visible(not_saved)
    expect ann.send(Server.contacts.mine())
      == Contact { ..anns_details, next_of_kin: "Sam, 0491 570 157" }
  })
}
