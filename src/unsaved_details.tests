// Ann has typed her emergency details and not saved them. Whatever then happens on My trip, they
// have to stay in their fields, marked as not saved, and saving them has to work.
import calls { Seen }
import test_tabs { BrowserTab, css }
import server/scenarios { TestClient, move_clock, wait }
import ../share/days { march }
import ../share/geography { Route }
import ../share/parties { at_dawn }
import ../share/plans { plan_for }
import ./account { joined, signed_in }
import ./contacts
import ./departures
import ./going_alone
import ./main { play }
import ./scenes {
  anns_details, as_lone, birdsville, in_fields, not_saved, party_of, report_in, type_details,
}
import ./tracks
import ./trips
import ./workshop
import ./outlook

with scenarios, test_tabs

type Happening =
  | add_track
  | remove_track
  | enter
  | change
  | cancel_change
  | withdraw
  | go_alone
  | get_place
  | depart
  | report
  | sleep

type Visit { admin: TestClient, ann: TestClient, bo: TestClient, tab: BrowserTab, today: Int = 1 }

fn Visit.new() -> Visit {
  (admin, ann) = (signed_in("admin"), joined("Ann"))
  _ = admin.send(Server.tracks.add(birdsville))
  tab = ann.open_tab("/trip")
  type_details(tab, anns_details)
  Visit { admin, ann, bo: joined("Bo"), tab }
}

// One that's refused, or that has nothing to act on, does nothing.
fn Visit.bring_about(edit self, happening: Happening) {
  track = copy @admin.send(Server.tracks.list()).first()
  plan = @ann.send(Server.trips.my_plan())
  party = @ann.send(Server.outlook.mine())?.party
  match (happening, track, plan) {
    (:add_track, none, _) => _ = @admin.send(Server.tracks.add(birdsville))
    (:remove_track, some(it), _) => _ = @admin.post_call(Server.tracks.remove(Seen.of(it)))
    (:enter, some(it), _) => {
      route = Route { track_id: it.id, direction: :to_second_end }
      _ = @ann.post_call(Server.trips.enter(plan_for(route, @today, @today)))
    }
    (:change | :cancel_change, _, _) if @tab.is_visible("Change my trip") => {
      @tab.click("Change my trip")
      @tab.type("Latest day", "{march(@today + 1)}")
      @tab.click(if happening is :change { "Save my trip" } else { "Cancel" })
    }
    (:withdraw, _, some(it)) => _ = @ann.post_call(Server.trips.withdraw(Seen.of(it)))
    (:go_alone, _, some(it)) =>
      _ = @ann.post_call(Server.going_alone.choose(Seen.of(it), march(@today)))
    (:get_place, _, some(it)) if party?.standing is some(:alone(_)) => {
      if @bo.send(Server.trips.my_plan()) is some(last) {
        @bo.send(Server.trips.withdraw(Seen.of(last)))
      }

      @bo.send(Server.trips.enter(it))
      (pair, ids) =
        (party_of(@ann, "Ann"), [@ann, @bo].map(one => one.send(Server.account.my_id())))
      @admin.send(Server.workshop.confirm(Seen.of(pair), ids, at_dawn(@today), ids))
    }
    (:depart, _, some(_)) => {
      day = @ann.send(Server.going_alone.my_day())?.day else @today
      _ = @admin.post_call(Server.departures.mark_alone(as_lone(@ann, day), march(@today)))
    }
    (:report, _, _) if @tab.is_visible("You're out on the track") => report_in(@ann)
    (:sleep, _, _) => {
      move_clock(24h)
      @today += 1
    }
    else => {}
  }

  wait(3s)
  expect in_fields(@tab) == anns_details and @tab.is_visible(not_saved)
  expect not @tab.screen().contains("may not have been saved")
}

fn Visit.save_details(self) {
  expect @ann.send(Server.contacts.mine()) != anns_details
  @tab.click("Save my details")
  expect @ann.send(Server.contacts.mine()) == anns_details and not @tab.is_visible(not_saved)
}

test "unsaved details outlast whatever happens on My trip" (happenings: List<Happening>) {
  set_time_limit(2m)
  play(() => {
    var visit = Visit()
    for it in happenings[..min(happenings.size, 12)] { visit.bring_about(it) }
    visit.save_details()
  })
}

test "unsaved details outlast each thing that My trip can show" {
  play(() => {
    var visit = Visit()
    tour: List<(Happening, Text)> = [
      (:remove_track, "No tracks are listed yet"),
      (:add_track, "Where are you headed?"),
      (:enter, "You're alone so far"),
      (:sleep, "Your last day has passed"),
      (:cancel_change, "Your last day has passed"),
      (:change, "You're alone so far"),
      (:go_alone, "You're going alone"),
      (:sleep, "You may be out on the track"),
      (:depart, "You're out on the track"),
      (:report, "The roadhouse has heard that you arrived"),
      (:enter, "You're alone so far"),
      (:get_place, "Your convoy leaves"),
      (:withdraw, "Where are you headed?"),
    ]

    for (happening, shown) in tour {
      visit.bring_about(happening)
      expect visit.tab.has_text(css("main"), shown)
    }

    visit.save_details()
  })
}
