import test_tabs { css, open_tab }
import server/scenarios
import ../share/days { TimeZone, march }
import ./account { joined, signed_in }
import ./main { play }
import ./people { invited }
import ./scenes { wait_for_clock }
import ./state { empty_state }

with scenarios

const at_first = Roadhouse { name: "The Roadhouse", time_zone: :south_australia }

test "the day turns at the roadhouse's midnight, wherever the admin says that it is" {
  play(() => {
    ann = joined("Ann")
    wait_for_clock(1, 23, minute: 30)
    expect ann.send(Server.roadhouse.today()) == march(1)
    wait_for_clock(2, 0, minute: 30)
    expect ann.send(Server.roadhouse.today()) == march(2)

    in_the_west = Roadhouse { ..at_first, time_zone: :western_australia }
    _ = signed_in("admin").send(Server.roadhouse.update(Edit.of(at_first, in_the_west)))
    expect ann.send(Server.roadhouse.today()) == march(1)
  })
}

test "every time zone that's offered is known" (time_zone: TimeZone) {
  var db = empty_state()
  db.time_zone = time_zone
  expect db.today(march(1).start_of_day() + 20h) == march(2)
}

test "an admin names the roadhouse for its visitors, and a mechanic can't" with test_tabs {
  play(() => {
    office = signed_in("admin").open_tab("/account")
    office.type("Roadhouse's name", "Mulga Bore Roadhouse")
    office.click("Save the roadhouse")
    expect open_tab("/", browser: "visitor").has_text(css(".welcome"), "Mulga Bore Roadhouse")

    (mick, _) = invited("Mick", :mechanic)
    expect not mick.open_tab("/account").is_visible("Save the roadhouse")
    renaming =
      Edit.of(mick.send(Server.roadhouse.settings()), Roadhouse { ..at_first, name: "Mick's" })
    expect mick.send(Server.roadhouse.update(renaming)) fails e and e.kind is :forbidden
  })
}
