import test_tabs { css }
import server/scenarios { wait }
import ./departures { send_off }
import ./main { play }
import ./places { accept_place, confirmed_convoy }
import ./trips { driver, set_scene }
import ./workshop { party_of }

with scenarios

test "a driver's details reach the mechanic, before and after they leave" with test_tabs {
  play(() => {
    scene = set_scene()
    [ann, bo] = confirmed_convoy(scene, ["Ann", "Bo"]) else never
    tab = ann.open_tab("/trip")
    tab.type("Number plate", "S123-ABC")
    tab.type("Emergency contact", "Joan, 0491 570 006")
    tab.click("Save my details")
    tab.close()

    anns_facts: List<Text> = [
      "White Troopy · 4WD · 1 person",
      "S123-ABC",
      "Not given",
      "Joan, 0491 570 006",
    ]
    bench = scene.mick.open_tab("/workshop")
    bench.click("About Ann")
    expect bench.texts(css("dialog dd")) == anns_facts
    bench.close()

    for client in [ann, bo] { accept_place(client) }
    wait(48h)
    send_off(scene.mick, "Ann")
    office = scene.mick.open_tab("/logbook")
    office.click("Wed 3 Mar 2027")
    expect office.texts(css(".card h2")) == ["Ann", "Bo"]
    expect office.texts(css("dd"))[..4] == anns_facts
    expect office.texts(css("dd"))[5..] == ["Not given", "Not given", "Not given"]
  })
}

test "another driver is refused, whether or not there's anything to see" {
  play(() => {
    scene = set_scene()
    (ann, bo) = (driver("Ann", scene.north, 1, 3), driver("Bo", scene.north, 1, 3))
    if each(true, false) {
      _ = ann.send(Server.contacts.update(Edit.of(Contact {}, Contact { phone: "0491 570 006" })))
    }

    anns_id = party_of(bo, "Ann").drivers[0].id
    expect bo.send(Server.contacts.of_driver(anns_id)) fails e and e.kind is :forbidden
  })
}
