// The build from before there was a watch saved these files, in a scene. Ann and Bo had left for
// Birdsville on Wed 3 March, without Cy.
import test_tabs { css }
import server/scenarios { checkpoint }
import ../share/plans { plan_for }
import ./account { signed_in }
import ./departures
import ./main { play_on }
import ./reports
import ./scenes {
  as_lone, go_alone, news_of, plan_of, report_in, standing_of, wait_for_evening, watch_summary,
}
import ./trips

with scenarios, test_tabs

const first_log: [u8] = embed "../test/before_the_watch/state.0"
const second_log: [u8] = embed "../test/before_the_watch/state.1"
const log_end: [u8] = embed "../test/before_the_watch/state.end"

test "a departure from before there was a watch isn't watched" {
  play_on(
    [("data/state.0", first_log), ("data/state.1", second_log), ("data/state.end", log_end)],
    () => {
      since = checkpoint()
      wait_for_evening(41)
      (mick, ann) = (signed_in("Mick"), signed_in("Ann"))
      expect watch_summary(mick) == [] and since.outgoing_calls("MAIL") == []
      tab = mick.open_tab("/logbook")
      expect tab.texts(css("tbody td"))
        == ["Wed 3 Mar 2027", "Birdsville Track to Birdsville", "Ann, Bo", "2", "2", "Not watched"]
      tab.click("Wed 3 Mar 2027")
      expect tab.texts(css(".progress")) == ["Not watched", "Not watched"]
      expect ann.open_tab("/trip").texts(css(".last-trip"))
        == ["Your last convoy left for Birdsville on Wed 3 Mar. Safe travels."]
      expect report_in(ann) fails e and e.kind is :invalid
      expect mick.send(Server.reports.undo(news_of(mick, ann))) fails e
        and e.message == "There's no report to undo."

      plan = plan_for(plan_of(signed_in("Cy")).route, 41, 42)
      ann.send(Server.trips.enter(plan))
      go_alone(ann, 41)
      mick.send(Server.departures.mark_alone(as_lone(ann, 41), plan.window.latest))
      expect standing_of(ann) == "Out"
    },
  )
}
