import calls { Edit }
import test_tabs { css }
import server/scenarios {
  Checkpoint, anonymous, checkpoint, kill, last_as_reply, set_peer, start, wait,
}
import ../share/days { march }
import ../share/parties { at_dawn }
import ../share/plans { Plan, Vehicle, plan_for }
import ./account { mailed_code, signed_in }
import ./contacts
import ./main { play }
import ./people { invited }
import ./reports
import ./reset
import ./scenes {
  accept_place, bos_contact, confirm_for, confirmed_convoy, convoy_out, driver, move_west, news_of,
  report_for, report_in, send_off, set_scene, standing_of, wait_for_clock, wait_for_evening,
}
import ./state { Contact }
import ./trips

with scenarios

fn subjects(since: Checkpoint, reader: Str) -> List<Text> {
  since.outgoing_calls("MAIL {reader}@example.com")
    .map(it => last_as_reply([it]).header("subject"))
    .sorted()
}

// The subjects that the mechanic has been sent. The admin has the same, and nobody else has any.
pub fn mails(since: Checkpoint) -> List<Text> {
  found = subjects(since, "mick")
  expect subjects(since, "admin") == found and since.outgoing_calls("MAIL").size == 2 * found.size
  found
}

const both: List<Text> = ["Ann is overdue", "Bo is overdue"]

test "staff who can sign in are mailed once for each due day, with no plate or contacts" {
  play(() => {
    (scene, admin) = (set_scene(), signed_in("admin"))
    admin.send(Server.people.set_disabled(invited("Meg", :mechanic).1, true))
    admin.send(Server.people.invite("Max", "max@example.com", :mechanic))
    (ann, bo) = convoy_out(scene)
    _ = bo.send(Server.contacts.update(Edit.of(Contact {}, bos_contact)))
    since = checkpoint()
    wait_for_clock(5, 23, minute: 55)
    report_in(ann)
    expect mails(since) == []

    wait_for_clock(6, 0, minute: 55)
    expect mails(since) == ["Bo is overdue"]
    for sent in since.outgoing_calls("MAIL") {
      expect last_as_reply([sent]).body.trim().lines() == [
        "Bo hasn't reported in.",
        "",
        "Vehicle: White Troopy · 4WD · 1 person",
        "Track: Birdsville Track to Birdsville",
        "Left: Wednesday 3 March",
        "Due: Friday 5 March",
        "",
        "Nobody has called for help. See \"Out on the track\" in Workshop for the latest.",
      ]
    }

    kill()
    start([])
    wait_for_clock(7, 0, minute: 55)
    expect mails(since).size == 1 and standing_of(bo) == "2 days overdue"
    scene.mick.send(Server.reports.set_due(news_of(scene.mick, bo), march(8), "Waiting for a tyre"))
    wait_for_clock(8, 22, minute: 55)
    expect mails(since).size == 1 and standing_of(bo) == "Out"
    wait_for_clock(9, 0, minute: 55)
    expect mails(since).size == 2 and standing_of(bo) == "1 day overdue"
    expect last_as_reply(since.outgoing_calls("MAIL")).body.contains("Due: Monday 8 March")
  })
}

test "a convoy that's logged after its due day is overdue at once" {
  play(() => {
    scene = set_scene()
    drivers = confirmed_convoy(scene, ["Ann", "Bo"], accepting: 2)
    wait_for_evening(7)
    since = checkpoint()
    send_off(scene.mick, "Ann")
    expect drivers.map(it => standing_of(it)) == ["2 days overdue", "2 days overdue"]
    wait(1h)
    expect mails(since) == both
  })
}

test "a driver who is heard from before the server's next look causes no mail" {
  play(() => {
    scene = set_scene()
    [ann, _] = confirmed_convoy(scene, ["Ann", "Bo"], accepting: 2) else never
    wait_for_clock(7, 19, minute: 32)  // This is between two looks.
    since = checkpoint()
    send_off(scene.mick, "Ann")
    expect standing_of(ann) == "2 days overdue"
    if each(true, false) {
      report_in(ann)
    } else {
      scene.mick.send(Server.reports.set_due(news_of(scene.mick, ann), march(9), "Rang"))
    }

    wait(1h)
    expect mails(since) == ["Bo is overdue"]
  })
}

test "a server that was down mails once it's back" {
  play(() => {
    _ = convoy_out(set_scene())
    since = checkpoint()
    wait_for_clock(5, 12)
    kill()
    wait_for_clock(7, 12)
    start([])
    wait(1h)
    expect mails(since) == both
  })
}

test "undoing a report brings the mail, unless it has already been sent for that day" {
  play(() => {
    scene = set_scene()
    (ann, bo) = convoy_out(scene)
    (since, reported_on) = (checkpoint(), each(4, 6))
    report_in(ann)
    wait_for_evening(reported_on)
    report_for(scene.mick, bo)
    wait_for_evening(7)
    expect mails(since).size == if reported_on == 4 { 0 } else { 1 }
    scene.mick.send(Server.reports.undo(news_of(scene.mick, bo)))
    wait(1h)
    expect mails(since) == ["Bo is overdue"]
  })
}

test "a due day that comes round again isn't mailed about twice" {
  play(() => {
    scene = set_scene()
    ((_, bo), since) = (convoy_out(scene), checkpoint())
    wait_for_clock(6, 0, minute: 30)
    move_west()
    for due in [8, 5] {
      scene.mick.send(Server.reports.set_due(news_of(scene.mick, bo), march(due), "Rang"))
    }

    wait_for_clock(7, 0, minute: 30)
    expect mails(since) == both
  })
}

test "a mail waits out a relay that's down for a week, unless its reader is disabled" {
  play(() => {
    (scene, (_, megs_id)) = (set_scene(), invited("Meg", :mechanic))
    (_, since) = (convoy_out(scene), checkpoint())
    set_peer("smtp", :down)
    wait_for_evening(13)
    signed_in("admin").send(Server.people.set_disabled(megs_id, true))
    set_peer("smtp", :ok)
    wait(1h)
    expect mails(since) == both
  })
}

test "a crash may repeat a mail, but never loses one" {
  set_time_limit(3m)
  play(() => {
    (ann, _) = convoy_out(set_scene())
    report_in(ann)
    wait_for_clock(5, 23, minute: 59)
    since = checkpoint()
    simulate(() => wait(2m))
    wait(1h)
    for reader in ["mick", "admin"] { expect Set.of(subjects(since, reader)) == Set.of(both[1..]) }
  })
}

test "nothing that a driver types can stop the mail about them" {
  play(() => {
    (scene, odd, since) =
      (set_scene(), each("Zo\r\nBcc: x@example.com\n.\n\u{0}", "🦘".repeat(60)), checkpoint())
    scene.mick.send(Server.people.invite(odd, "zo@example.com", :driver))
    anonymous().send(Server.reset.set_password(mailed_code("zo", since), "a-password"))
    drivers = [signed_in("zo"), driver("Ann", scene.north, 1, 1)]
    drivers[0].send(Server.trips.enter(Plan {
      ..plan_for(scene.north, 1, 1),
      vehicle: Vehicle { model: odd },
    }))

    confirm_for(scene.mick, "Ann", at_dawn(1))
    for client in drivers { accept_place(client) }
    send_off(scene.mick, "Ann", due: 1)
    left = checkpoint()
    wait_for_evening(2)
    expect mails(left).size == 2
  })
}

test "a screen that's left open shows who becomes overdue" with test_tabs {
  play(() => {
    scene = set_scene()
    _ = convoy_out(scene)
    wait_for_clock(5, 23, minute: 58)
    tab = scene.mick.open_tab("/tracks")
    wait_for_clock(6, 0, minute: 6)
    expect tab.texts(css(".overdue-count")) == ["2 drivers are overdue"]
  })
}
