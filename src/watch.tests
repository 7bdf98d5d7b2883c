import calls { Edit, Seen }
import test_tabs { css }
import server/scenarios { kill, start }
import ../share/geography { Track }
import ./account { signed_in }
import ./contacts
import ./main { play }
import ./scenes {
  birdsville, bos_contact, confirmed_convoy, convoy_out, move_west, report_in, send_off, set_scene,
  standing_of, wait_for_clock, wait_for_evening, watch_summary,
}
import ./state { Contact }
import ./tracks

with scenarios

test "Workshop begins with the watch, and every screen counts the overdue" with test_tabs {
  play(() => {
    scene = set_scene()
    [ann, bo, cy] = confirmed_convoy(scene, ["Ann", "Bo", "Cy"], accepting: 2) else never
    wait_for_evening(3)
    send_off(scene.mick, "Ann")
    wait_for_evening(5)
    var tab = scene.mick.open_tab("/workshop")
    expect tab.texts(css("h2"))[0] == "Out on the track"
    expect tab.texts(css(".watch .progress")) == ["Out", "Out"]
    expect tab.count(css(".overdue, .overdue-count")) == 0
    tab.close()
    report_in(ann)

    wait_for_evening(6)
    tab = scene.mick.open_tab("/workshop")
    expect tab.texts(css(".overdue :is(strong, small)")) == ["Bo", "White Troopy · 4WD · 1 person"]
    expect tab.count(css(".watch tbody tr")) == 1
    expect tab.texts(css(".watch td"))[1..6]
      == ["1 day overdue", "Birdsville Track to Birdsville", "Wed 3 Mar", "Fri 5 Mar", "Ann"]
    for address in ["/tracks", "/", "/trip", "/logbook", "/people", "/account", "/workshop"] {
      tab.visit(address)
      expect tab.texts(css(".overdue-count")) == ["1 driver is overdue"]
    }

    for client in [ann, copy bo, cy] {
      expect watch_summary(client) fails e and e.kind is :forbidden
      expect client.open_tab("/tracks").count(css(".overdue-count")) == 0
    }

    tab.click("Bo turned back")
    expect tab.is_visible("Report that Bo turned back?")
    tab.click("Report it")
    expect tab.is_visible("Nobody is out.") and tab.count(css(".overdue-count")) == 0
    expect standing_of(bo) == "Turned back"
  })
}

test "the watch has the earliest due day first, and then goes by name" {
  play(() => {
    scene = set_scene()
    _ = (
      confirmed_convoy(scene, ["Cy", "Ann"], accepting: 2),
      confirmed_convoy(scene, ["Zed", "Eve"], accepting: 2),
      confirmed_convoy(scene, ["Di", "bo"], accepting: 2),
    )
    wait_for_evening(3)
    for (name, due) in [("Ann", 6), ("Zed", 4), ("Di", 6)] { send_off(scene.mick, name, due: due) }
    expect watch_summary(scene.mick)
      == ["Eve, due 4", "Zed, due 4", "Ann, due 6", "bo, due 6", "Cy, due 6", "Di, due 6"]
    wait_for_evening(6)
    expect scene.mick.send(Server.watch.overdue_count()) == 2
  })
}

test "a driver is overdue from midnight at the roadhouse, which follows its zone at once" {
  play(() => {
    scene = set_scene()
    (ann, _) = convoy_out(scene)
    wait_for_clock(5, 23, minute: 55)
    expect standing_of(ann) == "Out" and scene.mick.send(Server.watch.overdue_count()) == 0
    wait_for_clock(6, 0, minute: 5)
    expect standing_of(ann) == "1 day overdue"
      and scene.mick.send(Server.watch.overdue_count()) == 2
    move_west()
    expect standing_of(ann) == "Out" and scene.mick.send(Server.watch.overdue_count()) == 0
  })
}

test "a driver stays on the watch if they're disabled, their track goes and the server restarts"
    with test_tabs {
  play(() => {
    scene = set_scene()
    (mick, (_, bo)) = (copy scene.mick, convoy_out(scene))
    _ = bo.send(Server.contacts.update(Edit.of(Contact {}, bos_contact)))
    wait_for_evening(4)
    var tab = mick.open_tab("/people")
    tab.click("Disable bo@example.com")
    expect tab.has_text(css("dialog"), "They're out on the track, and will stay on the watch")
    tab.click("Disable them")
    tab.close()
    expect standing_of(bo) fails e and e.kind is :signed_out

    closed = Track { ..birdsville, is_closed: true }
    for change in [
      Edit.of(birdsville, closed),
      Edit.of(closed, Track { ..closed, name: "Old Track" }),
    ] {
      _ = mick.send(Server.tracks.update(scene.north.track_id, change))
    }

    for listed in mick.send(Server.tracks.list()) {
      mick.send(Server.tracks.remove(Seen.of(listed)))
    }

    kill()
    start([])
    wait_for_evening(6)
    expect signed_in("Ann").open_tab("/trip").is_visible("Ann arrived")
    tab = mick.open_tab("/workshop")
    expect tab.texts(css(".overdue strong")) == ["Ann", "Bo"]
    expect tab.texts(css(".progress")) == ["1 day overdue", "1 day overdue"]
    expect tab.count(css("td", text: "Birdsville Track to Birdsville")) == 2
    tab.click("About Bo")
    expect tab.texts(css("dialog dd"))[1..] == ["S123-ABC", "0491 570 006", "Joan Smith"]
    tab.click("Close")
    tab.click("Bo arrived")
    tab.click("Report it")
    expect watch_summary(mick) == ["Ann, due 5"]
  })
}
