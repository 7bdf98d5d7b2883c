import tasks
import test_tabs { css }
import server/scenarios { wait }
import ../share/days { march }
import ../share/plans { plan_for }
import ./account
import ./departures
import ./main { play }
import ./scenes {
  board_summary, confirmed_convoy, convoy_out, departure_of, leave_again, logged, news_of, plan_of,
  report_for, report_in, send_off, set_scene, standing_of, wait_for_clock, wait_for_evening,
  watch_summary,
}
import ./trips

with scenarios

test "a driver is out until they report in, which covers them alone" with test_tabs {
  play(() => {
    scene = set_scene()
    [ann, bo, cy] = confirmed_convoy(scene, ["Ann", "Bo", "Cy"], accepting: 2) else never
    wait_for_evening(3)
    send_off(scene.mick, "Ann")
    expect board_summary(cy) == ["alone 5: Cy"] and cy.send(Server.departures.my_last()) is none
    entering = Server.trips.enter(plan_for(scene.south, 8, 10))
    expect ann.send(entering) fails e and e.message.contains("still out on the track")

    wait_for_evening(5)
    expect (standing_of(ann), standing_of(bo)) == ("Out", "Out")
    (tab, ending) = (ann.open_tab("/trip"), each("arrived", "turned back"))
    expect tab.texts(css(".out dd")) == ["Birdsville", "Wed 3 Mar", "Fri 5 Mar"]
    expect not tab.is_visible("Put me on the board")
    expect tab.screen()
      .contains("hears of overdue drivers, but nobody calls for help automatically")
    tab.click("Ann {ending}")
    expect tab.is_visible("Report that Ann {ending}?")
    tab.click("Cancel")
    expect standing_of(ann) == "Out"
    tab.click("Ann {ending}")
    tab.click("Report it")
    expect tab.has_text(css(".last-trip"), "The roadhouse has heard that you {ending}.")
    expect tab.is_visible("Put me on the board")
    tab.close()
    ann.send(entering)

    for other in [ann, cy] {
      expect report_for(other, bo) fails e and e.kind is :forbidden
    }

    wait_for_evening(6)
    bos_tab = bo.open_tab("/")
    expect not bos_tab.is_visible("Put up my trip")
    bos_tab.click("See my trip")
    expect bos_tab.texts(css(".progress")) == ["1 day overdue"]
    report_for(scene.mick, bo)
    expect standing_of(bo) == "Arrived"
  })
}

test "a report that comes late doesn't end the driver's next trip" {
  play(() => {
    scene = set_scene()
    (ann, bo) = convoy_out(scene)
    late = Server.reports.report(departure_of(ann), ann.send(Server.account.my_id()), :turned_back)
    ann.send(late)
    report_in(bo)
    leave_again(scene, [copy ann, bo])
    expect scene.mick.send(late) fails e and e.message == "That trip has already been reported."
    expect standing_of(ann) == "Out"
  })
}

test "a mechanic undoes a report, unless the driver has a trip" with test_tabs {
  play(() => {
    scene = set_scene()
    (mick, (ann, bo)) = (copy scene.mick, convoy_out(scene))
    wait_for_clock(4, 19, minute: 30)
    report_for(mick, bo)
    report_for(ann, ann, :turned_back)
    ann.send(Server.trips.enter(plan_for(scene.north, 8, 10)))

    wait_for_clock(7, 19, minute: 30)
    expect bo.send(Server.reports.undo(news_of(mick, bo))) fails e and e.kind is :forbidden
    tab = mick.open_tab("/logbook/{departure_of(bo)}")
    for name in ["Bo", "Ann"] {
      tab.click("Undo the report for {name}")
      tab.click("Undo it")
    }

    expect tab.is_visible("They've entered another trip, so that report can't be undone.")
    expect tab.texts(css(".progress")) == ["Turned back", "2 days overdue"]
    expect tab.texts(css(".updates :is(p, small)")) == [
      "Reported that they turned back",
      "Ann, Thu 4 Mar 2027 at 7:30 pm",
      "Reported that they arrived",
      "Mick, Thu 4 Mar 2027 at 7:30 pm",
      "Report undone",
      "Mick, Sun 7 Mar 2027 at 7:30 pm",
    ]
    expect watch_summary(mick) == ["Bo, due 5"]
    tab.close()

    // A trip whose last day has passed could still be given new days.
    wait_for_evening(11)
    expect mick.send(Server.reports.undo(news_of(mick, ann))) fails e
      and e.message.contains("another trip")
    ann.send(Server.trips.withdraw(Seen.of(plan_of(ann))))
    mick.send(Server.reports.undo(news_of(mick, ann)))
    expect standing_of(ann) == "6 days overdue"
  })
}

test "a report isn't undone once its driver has left again, even if they're back" {
  play(() => {
    scene = set_scene()
    (ann, bo) = convoy_out(scene)
    for client in [copy ann, copy bo] { report_in(client) }
    undoing = Server.reports.undo(news_of(scene.mick, ann))
    leave_again(scene, [copy ann, bo])
    if each(false, true) { report_in(ann) }
    expect scene.mick.send(undoing) fails e and e.message.contains("They've left again")
  })
}

test "undoing restores the due day that the report ended, and not a report that came since" {
  play(() => {
    scene = set_scene()
    (mick, (_, bo)) = (copy scene.mick, convoy_out(scene))
    mick.send(Server.reports.set_due(news_of(mick, bo), march(8), "Bogged"))
    report_for(mick, bo)
    undoing = Server.reports.undo(news_of(mick, bo))
    mick.send(undoing)
    expect watch_summary(mick) == ["Ann, due 5", "Bo, due 8"]
    report_in(bo)
    expect mick.send(undoing) fails e and e.message.contains("changed")
    expect standing_of(bo) == "Arrived"
  })
}

test "a driver and a mechanic report at the same moment, and one report is added" {
  play(() => {
    scene = set_scene()
    (mick, (_, bo)) = (copy scene.mick, convoy_out(scene))
    report_for(mick, bo)
    mick.send(Server.reports.undo(news_of(mick, bo)))
    (id, bos_id) = (departure_of(bo), bo.send(Server.account.my_id()))
    racing = [
      bo.new_call(Server.reports.report(id, bos_id, :arrived)),
      mick.new_call(Server.reports.report(id, bos_id, :turned_back)),
    ]
    simulate(only: [], () => {
      statuses = tasks.map_index(2, i => racing[i].send().status())
      expect statuses.sorted() == [200, 400]
      expect logged(mick, bo).lines[2..].map(it => it.author)
        == if statuses[0] == 200 { ["Bo"] } else { ["Mick"] }
      expect standing_of(bo) == if statuses[0] == 200 { "Arrived" } else { "Turned back" }
    })
  })
}

test "a mechanic gives one driver a new due day, with a reason" with test_tabs {
  play(() => {
    scene = set_scene()
    (mick, (_, bo)) = (copy scene.mick, convoy_out(scene))
    wait_for_clock(7, 19, minute: 30)
    tyre = "Rang from Mungerannie, waiting for a tyre"
    expect bo.send(Server.reports.set_due(news_of(mick, bo), march(8), tyre)) fails e
      and e.kind is :forbidden
    (tab, range) = (mick.open_tab("/workshop"), "Choose a day from Sun 7 Mar to 30 days after it.")
    tab.click("New due day for Bo")
    for (due, reason, refusal) in [
      ("2027-03-08", " ", "Give a reason."),
      ("2027-03-06", tyre, range),
      ("2027-04-07", tyre, range),
    ] {
      tab.type("New due day", due)
      tab.type("Reason", reason)
      tab.click("Save")
      expect tab.is_visible(refusal) and standing_of(bo) == "2 days overdue"
    }

    tab.type("New due day", "2027-03-08")
    tab.click("Save")
    expect tab.texts(css(".progress")) == ["2 days overdue", "Out"]
    tab.visit("/logbook/{departure_of(bo)}")
    expect tab.is_visible("First due on Friday 5 March.") and tab.is_visible("Due Mon 8 Mar")
    expect tab.texts(css(".updates :is(p, small)"))
      == ["New due day, Mon 8 Mar: “{tyre}”", "Mick, Sun 7 Mar 2027 at 7:30 pm"]
    for due in [7, 37] {
      mick.send(Server.reports.set_due(news_of(mick, bo), march(due), tyre))
    }

    report_in(bo)
    expect mick.send(Server.reports.set_due(news_of(mick, bo), march(9), tyre)) fails e
      and e.message.contains("already been reported")
  })
}

test "a question stays with its driver if the watch changes under it" with test_tabs {
  play(() => {
    scene = set_scene()
    [ann, _, _] = confirmed_convoy(scene, ["Ann", "Bo", "Cy"], accepting: 3) else never
    wait_for_evening(3)
    send_off(scene.mick, "Ann")
    (tab, is_report) = (scene.mick.open_tab("/workshop"), each(false, true))
    tab.click(if is_report { "Bo arrived" } else { "New due day for Bo" })
    report_in(ann)
    wait(5s)
    if is_report {
      tab.click("Report it")
      expect watch_summary(scene.mick) == ["Cy, due 5"]
    } else {
      tab.type("New due day", "2027-03-08")
      tab.type("Reason", "Bogged")
      tab.click("Save")
      expect watch_summary(scene.mick) == ["Cy, due 5", "Bo, due 8"]
    }
  })
}
