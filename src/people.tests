import test_tabs { css, open_tab }
import server/scenarios { TestClient, anonymous, checkpoint, wait }
import ../share/parties { at_dawn }
import ../share/plans { plan_for }
import ./account { joined, mailed_code, signed_in }
import ./main { play }
import ./people
import ./reset
import ./roles { Role }
import ./scenes {
  board_summary, confirm_for, confirmed_convoy, convoy_out, driver, plan_of, report_in, set_scene,
  wait_for_clock, wait_for_evening,
}
import ./trips
import ./workshop

// Returns someone whom the admin has invited, and their account's id.
pub fn invited(name: Str, role: Role = :driver) -> (TestClient, Text) {
  (admin, since) = (signed_in("admin"), checkpoint())
  admin.send(Server.people.invite(name, "{name.lower_ascii()}@example.com", role))
  anonymous().send(Server.reset.set_password(mailed_code(name, since), "a-password"))
  (signed_in(name), id_of(admin, name))
}

fn id_of(staff: TestClient, name: Str) -> Text {
  everyone = staff.send(Server.people.list())
  copy (everyone.first_where(it => it.email == "{name.lower_ascii()}@example.com")
    else panic("not listed")).id
}

test "an admin invites someone as a mechanic, demotes them, and disables them"
    with scenarios, test_tabs {
  play(() => {
    (office, since) = (signed_in("admin").open_tab("/account"), checkpoint())
    office.click("People")
    office.type("Their name", "ann")
    office.type("Their email", "ann@example.com")
    office.type("Their role", "mechanic")
    office.click("Invite")
    anonymous().send(Server.reset.set_password(mailed_code("ann", since), "a-password"))

    ann = signed_in("ann")
    expect ann.send(Server.people.list()).size == 2
    office.click("Make ann@example.com driver")
    expect ann.send(Server.people.list()) fails e and e.kind is :forbidden
    office.click("Disable ann@example.com")
    office.click("Disable them")
    expect ann.send(Server.people.list()) fails e and e.kind is :signed_out
  })
}

test "a mechanic can't give a role, or change their equals or an admin" with scenarios {
  play(() => {
    ((ann, _), _) = (invited("ann", :mechanic), invited("bo", :mechanic))
    inviting = Server.people.invite("cy", "cy@example.com", :mechanic)
    expect ann.send(inviting) fails e and e.kind is :forbidden
    for person in ann.send(Server.people.list()) {
      expect ann.send(Server.people.set_disabled(person.id, true)) fails e and e.kind is :forbidden
    }
  })
}

test "an admin can disable another, even the first, but not themselves" with scenarios {
  play(() => {
    ((ann, ann_id), first) = (invited("ann", :admin), signed_in("admin"))
    ann.send(Server.people.set_disabled(id_of(ann, "admin"), true))
    expect first.send(Server.people.list()) fails e and e.kind is :signed_out
    expect ann.send(Server.people.set_disabled(ann_id, true)) fails e and e.kind is :forbidden
  })
}

test "a mechanic finds one driver among many" with scenarios, test_tabs {
  play(() => {
    _ = (invited("Ann"), invited("Bo"))
    tab = invited("Mick", :mechanic).0.open_tab("/people")
    tab.type("Search", "BO@")
    expect tab.texts(css("li small")) == ["bo@example.com, driver"]
  })
}

test "Disable asks first, and says what would be lost" with scenarios, test_tabs {
  play(() => {
    scene = set_scene()
    [ann, bo] = confirmed_convoy(scene, ["Ann", "Bo"]) else never
    _ = joined("Eve")
    tab = scene.mick.open_tab("/people")
    tab.click("Disable ann@example.com")
    expect tab.texts(css("dialog :is(h2, p)")) == [
      "Disable Ann?",
      "They'll be signed out. Their trip will be deleted for good, and Enable won't bring it back. Their convoy will end.",
    ]

    tab.click("Cancel")
    expect board_summary(ann) == ["confirmed 3: Ann, Bo"]
    tab.click("Disable ann@example.com")
    tab.click("Disable them")
    expect board_summary(ann) fails e and e.kind is :signed_out
    expect board_summary(bo) == ["alone 5: Bo"]

    tab.click("Disable eve@example.com")
    expect tab.texts(css("dialog :is(h2, p)")) == ["Disable Eve?", "They'll be signed out."]
  })
}

test "Disable's question tells of just the losses that follow, wherever the driver stands"
    with scenarios, test_tabs {
  play(() => {
    scene = set_scene()
    _ = confirmed_convoy(scene, ["Ann", "Bo"])
    _ = confirmed_convoy(scene, ["Cy", "Di", "Eve"])
    _ = (driver("Flo", scene.north, 1, 5), driver("Gus", scene.north, 1, 5))
    _ = (driver("Lapsed", scene.south, 1, 1), joined("Tripless"))
    wait_for_evening(2)
    (name, tab) = (each("ann", "cy", "flo", "lapsed", "tripless"), scene.mick.open_tab("/people"))
    (trips_before, convoys_before) = count_trips_and_convoys(scene.mick)
    tab.click("Disable {name}@example.com")
    expect count_trips_and_convoys(scene.mick) == (trips_before, convoys_before)

    (tells_of_trip, tells_of_convoy) =
      (tab.has_text(css("dialog"), "trip"), tab.has_text(css("dialog"), "convoy"))
    tab.click("Disable them")
    (trips_after, convoys_after) = count_trips_and_convoys(scene.mick)
    expect tab.is_visible("Enable {name}@example.com")
    expect tells_of_trip == (trips_after < trips_before)
    expect tells_of_convoy == (convoys_after < convoys_before)
  })
}

test "a trip or a convoy that comes while Disable's question is open isn't lost unseen"
    with scenarios, test_tabs {
  play(() => {
    scene = set_scene()
    (ann, _, had_trip) = (joined("Ann"), driver("Bo", scene.north, 1, 5), each(false, true))
    entering = Server.trips.enter(plan_for(scene.north, 1, 5))
    if had_trip { ann.send(entering) }
    tab = scene.mick.open_tab("/people")
    tab.click("Disable ann@example.com")
    if had_trip { confirm_for(scene.mick, "Ann", at_dawn(3)) } else { ann.send(entering) }
    board = board_summary(ann)
    wait(5s)
    tab.click("Disable them")
    expect tab.has_text(css("body"), "changed since you were asked") and board_summary(ann) == board

    tab.click("Disable ann@example.com")
    expect tab.has_text(css("dialog"), if had_trip { "convoy will end" } else { "trip will be" })
    tab.click("Disable them")
    expect board_summary(scene.mick) == ["alone 5: Bo"]
  })
}

test "People says why a driver whose place is held can't be disabled" with scenarios, test_tabs {
  play(() => {
    scene = set_scene()
    [_, bo] = confirmed_convoy(scene, ["Ann", "Bo"], accepting: 2) else never

    // The convoy's day ends either before the question or while it's open.
    is_asked_first = each(false, true)
    if is_asked_first { wait_for_clock(3, 23, minute: 55) } else { wait_for_evening(4) }
    tab = scene.mick.open_tab("/people")
    tab.click("Disable bo@example.com")
    if is_asked_first {
      wait_for_clock(4, 0, minute: 5)
      tab.click("Disable them")
    }

    expect tab.has_text(css("body"), "due to leave on Wed 3 Mar, so a mechanic must first say")
    expect tab.count(css("dialog")) == 0 and board_summary(bo) == ["confirmed 3: Ann, Bo"]
  })
}

test "no single press deletes a trip or ends a convoy" with scenarios, test_tabs {
  set_time_limit(2m)
  play(() => {
    scene = set_scene()
    [ann, _] = confirmed_convoy(scene, ["Ann", "Bo"]) else never
    _ = driver("Cy", scene.south, 1, 5)
    (client, address) = each(
      (copy ann, "/trip"),
      (copy scene.mick, "/workshop"),
      (copy scene.mick, "/tracks"),
      (copy scene.mick, "/people"),
    )

    // The Tab key reaches each control in turn, starting from the last one in the header.
    tab = client.open_tab(address)
    var place = 1
    loop {
      tab.visit(address)
      tab.focus("Sign out")
      for _ in 0..place { tab.press("tab") }
      if tab.count(css("main :focus")) == 0 { break }
      tab.press("enter")
      expect count_trips_and_convoys(scene.mick) == (3, 1)
      place += 1
    }

    expect place > 4
  })
}

fn count_trips_and_convoys(mick: TestClient) -> (Int, Int) {
  parties = mick.send(Server.workshop.show()).parties
  trips = parties.sum(it => it.drivers.size) + mick.send(Server.workshop.lapsed()).size
  (trips, parties.count(it => it.standing is :confirmed(_)))
}

test "a driver who was said to be out isn't disabled once they have another trip"
    with scenarios, test_tabs {
  play(() => {
    scene = set_scene()
    (ann, _) = convoy_out(scene)
    tab = scene.mick.open_tab("/people")
    tab.click("Disable ann@example.com")
    expect tab.has_text(css("dialog"), "They're out on the track, and will stay on the watch")

    next = plan_for(scene.south, 8, 10)
    report_in(ann)
    ann.send(Server.trips.enter(next))
    wait(5s)
    tab.click("Disable them")
    expect tab.is_visible(
      "Their trip or convoy has changed since you were asked. Have another look."
    )
    expect plan_of(ann) == next  // This would be refused if she'd been signed out.

    tab.click("Disable ann@example.com")
    expect tab.has_text(css("dialog"), "Their trip will be deleted")
  })
}
