import test_tabs { css }
import server/scenarios { TestClient, wait }
import ../share/plans { plan_for }
import ../share/wording { progress_label }
import ./account
import ./departures { accepted_convoy, send_off }
import ./main { play }
import ./places { accept_place }
import ./roadhouse
import ./trips { Scene, set_scene }
import ./workshop { board_summary, confirm_for }

with scenarios

// Logs Ann and Bo at 7:30 pm on Wed 3 March, as due on the 5th.
pub fn convoy_out(scene: Scene) -> (TestClient, TestClient) {
  [ann, bo] = accepted_convoy(scene, ["Ann", "Bo"]) else never
  wait(48h)
  send_off(scene.mick, "Ann")
  (ann, bo)
}

pub fn departure_of(driver: TestClient) -> Text {
  driver.send(Server.departures.my_last())?.departure_id else panic("they haven't left")
}

pub fn report_for(reporter: TestClient, driver: TestClient, ending: Ending = :arrived) {
  reporter.send(
    Server.reports.report(departure_of(driver), driver.send(Server.account.my_id()), ending)
  )
}

pub fn report_in(driver: TestClient) { report_for(driver, driver) }

pub fn standing_of(driver: TestClient) -> Text {
  progress_label(
    driver.send(Server.departures.my_last())?.progress,
    driver.send(Server.roadhouse.today()),
  )
}

test "a driver is out until they report in, which covers them alone" with test_tabs {
  play(() => {
    scene = set_scene()
    [ann, bo, cy] = accepted_convoy(scene, ["Ann", "Bo", "Cy"]) else never
    wait(48h)
    send_off(scene.mick, "Ann")
    expect board_summary(cy) == ["alone 5: Cy"] and cy.send(Server.departures.my_last()) is none
    entering = Server.trips.enter(plan_for(scene.south, 8, 10))
    expect ann.send(entering) fails e and e.message.contains("still out on the track")

    wait(48h)
    expect (standing_of(ann), standing_of(bo)) == ("Out", "Out")
    (tab, ending) = (ann.open_tab("/trip"), each("arrived", "turned back"))
    expect tab.texts(css(".out dd")) == ["Birdsville", "Wed 3 Mar", "Fri 5 Mar"]
    expect not tab.is_visible("Put me on the board")
    tab.click("Ann {ending}")
    expect tab.is_visible("Report that Ann {ending}?")
    tab.click("Cancel")
    expect standing_of(ann) == "Out"
    tab.click("Ann {ending}")
    tab.click("Report it")
    expect tab.has_text(css(".last-trip"), "The roadhouse has heard that you {ending}.")
    expect tab.is_visible("Put me on the board")
    tab.close()
    ann.send(entering)

    for other in [ann, cy] {
      expect report_for(other, bo) fails e and e.kind is :forbidden
    }

    wait(24h)
    expect bo.open_tab("/trip").texts(css(".progress")) == ["1 day overdue"]
    report_for(scene.mick, bo)
    expect standing_of(bo) == "Arrived"
  })
}

// Has two drivers who are in leave again on the 3rd, as due on the 5th.
pub fn leave_again(scene: Scene, drivers: [TestClient]) {
  for client in drivers { client.send(Server.trips.enter(plan_for(scene.north, 3, 3))) }
  confirm_for(scene.mick, "Ann", 3)
  for client in drivers { accept_place(client) }
  send_off(scene.mick, "Ann")
}

test "a report that comes late doesn't end the driver's next trip" {
  play(() => {
    scene = set_scene()
    (ann, bo) = convoy_out(scene)
    late = Server.reports.report(departure_of(ann), ann.send(Server.account.my_id()), :turned_back)
    ann.send(late)
    report_in(bo)
    leave_again(scene, [copy ann, bo])
    expect scene.mick.send(late) fails e and e.message == "That trip has already been reported."
    expect standing_of(ann) == "Out"
  })
}
