import calls { Seen }
import test_tabs { css }
import server/scenarios { wait }
import ../share/days { march }
import ./account { joined }
import ./main { play }
import ./places { confirmed_convoy }
import ./trips { driver, plan_of, set_scene }

with scenarios, test_tabs

test "a lone driver is offered two waits, and takes the one that strands nobody" {
  play(() => {
    scene = set_scene()
    _ = driver("Bo", scene.north, 4, 8)
    _ = driver("Cy", scene.north, 7, 8)
    _ = driver("Di", scene.south, 3, 8)
    tab = driver("Ann", scene.north, 1, 2).open_tab("/trip")
    expect tab.texts(css(".offer p")) == [
      "2 days of waiting, until Thu 4 Mar, would bring Bo. That would leave Cy alone.",
      "5 days of waiting, until Sun 7 Mar, would bring Bo and Cy.",
    ]

    tab.click("Wait 5 days")
    expect tab.is_visible("You could leave together on Sunday 7 March")
    expect tab.texts(css(".drivers strong")) == ["Bo", "Cy", "Ann (you)"]
    expect tab.has_text(css(".plan"), "Mon 1 Mar to Sun 7 Mar")
  })
}

test "the form says who would come along, before anything is saved" {
  play(() => {
    scene = set_scene()
    bo = driver("Bo", scene.north, 4, 8)
    tab = joined("Ann").open_tab("/trip")
    tab.type("Track", scene.north.track_id)
    tab.click("To Birdsville")
    tab.type("Latest day", "2027-03-03")
    expect tab.texts(css(".preview p")) == [
      "With these days you'd be alone, for now.",
      "1 day of waiting, until Thu 4 Mar, would bring Bo.",
    ]

    tab.type("Latest day", "2027-03-10")
    expect tab.texts(css(".preview p")) == ["With these days you'd leave on Mon 8 Mar with Bo."]
    expect bo.send(Server.outlook.mine())?.party.standing == :alone(none)
  })
}

test "a driver who is changing their trip isn't company for themselves" {
  play(() => {
    tab = driver("Ann", set_scene().north, 4, 8).open_tab("/trip/edit")
    tab.type("Earliest day", "2027-03-01")
    tab.type("Latest day", "2027-03-02")
    expect tab.texts(css(".preview p")) == ["With these days you'd be alone, for now."]
  })
}

test "the form doesn't offer other company to a driver who has a place" {
  play(() => {
    scene = set_scene()
    [ann, _] = confirmed_convoy(scene, ["Ann", "Bo"]) else never
    _ = driver("Cy", scene.north, 1, 2)
    tab = ann.open_tab("/trip/edit")
    expect tab.texts(css(".preview p")) == ["With these days you'd leave on Wed 3 Mar with Bo."]
    tab.type("Latest day", "2027-03-02")
    expect tab.count(css(".preview")) == 0
  })
}

test "a driver whose last day has passed is told, and comes back with new days" {
  play(() => {
    ann = driver("Ann", set_scene().north, 1, 1)
    wait(5h)
    tab = ann.open_tab("/trip")
    expect tab.is_visible("Your last day has passed")
    tab.click("Change my trip")
    tab.type("Latest day", "2027-03-04")
    tab.click("Save my trip")
    expect tab.is_visible("Nobody can leave with you yet")
  })
}

test "a wait that's taken from an old screen doesn't undo a newer change" {
  play(() => {
    ann = driver("Ann", set_scene().north, 1, 2)
    as_it_was = Seen.of(plan_of(ann))
    ann.send(Server.trips.wait_until(as_it_was, march(9)))
    expect ann.send(Server.trips.wait_until(as_it_was, march(4))) fails e
      and e.code == "changed_elsewhere"
    expect ann.send(Server.trips.wait_until(Seen.of(plan_of(ann)), march(200))) fails e
      and e.message == "The board only looks 90 days ahead."
  })
}
