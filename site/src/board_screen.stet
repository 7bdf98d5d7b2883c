// The board, which has a timeline for each way that someone is going.
import icons { Icon }
import time { Date }
import ../../share/days { days_between, long_day_label }
import ../../share/geography { Direction, Route, Track }
import ../../share/parties { Board, Party }
import ../../share/plans { max_days_ahead }
import ../../src/account
import ../../src/board
import ../../src/departures
import ../../src/places
import ./layout { Shell }
import ./my_news { MyNews }
import ./place_card { SetbackNotice }
import ./timeline { Timeline, days_shown }

// `week` is how many weeks ahead the timelines begin.
view BoardScreen(edit week: Int = 0) at "/" in Shell {
  live shown = await Server.board.show()
  live my_id = await Server.account.my_id()
  live setback = await Server.places.my_setback()
  live hold = await Server.places.my_hold()
  live last_trip = await Server.departures.my_last()
  live is_away = @hold is not none or @last_trip?.progress?.is_out() == true
  live my_party = @shown.parties.first_where(party => party.has(@my_id))
  live weeks_ahead = @week.clamp(0, max_days_ahead / 7)
  live first_day = @shown.today.plus_days(7 * @weeks_ahead) else @shown.today
  live has_later_days = @shown.parties.any(party => reaches_past(party, @first_day))

  <title>"The board"</title>
  <header>
    <hgroup><h1>"The board"</h1><p>{long_day_label(@shown.today)}</p></hgroup>
    if @my_party is none and @is_away {
      <a class="button" href="/trip">"See my trip"</a>
    } else if @my_party is none {
      <a class="button primary" href="/trip"><Icon name={icons.plus}/>"Put up my trip"</a>
    }
  </header>
  if @setback is some(setback) { <SetbackNotice setback={setback}/> }
  if @my_party is some(party) {
    <MyNews party={party} my_id={@my_id} today={@shown.today}/>
  }
  if @shown.parties.is_empty() {
    <p class="empty">
      "Nobody is waiting. Put up your trip, and the next driver through will see it."
    </p>
  } else {
    <Totals shown={@shown}/>
  }
  if @weeks_ahead > 0 or @has_later_days {
    <div class="row">
      <button class="small end" disabled={@weeks_ahead == 0} on.click={@week = @weeks_ahead - 1}>
        <Icon name={icons.chevron_left}/>"Earlier"
      </button>
      <button class="small" disabled={not @has_later_days} on.click={@week = @weeks_ahead + 1}>
        "Later"<Icon name={icons.chevron_right}/>
      </button>
    </div>
  }
  for listed in @shown.tracks {
    for direction in Direction.all {
      going =
        @shown.parties.filter(party => party.route == Route { track_id: listed.id, direction })
      if not going.is_empty() {
        <article class="card route">
          <RouteHeading track={listed.track} direction={direction}/>
          <Timeline going={going} first_day={@first_day} today={@shown.today} my_id={@my_id}/>
        </article>
      }
    }
  }
}

fn reaches_past(party: Party, first_day: Date) -> Bool {
  party.drivers.any(driver => days_between(first_day, driver.plan.window.latest) >= days_shown)
}

view Totals(shown: Board) {
  <dl class="stats">
    <div><dt>"Drivers"</dt><dd>{shown.parties.sum(party => party.drivers.size)}</dd></div>
    <div>
      <dt>"Confirmed" <span class="wide-only">" convoys"</span></dt>
      <dd>{shown.parties.count(it => it.standing is :confirmed(_))}</dd>
    </div>
    <div>
      <dt>"Suggested" <span class="wide-only">" convoys"</span></dt>
      <dd>{shown.parties.count(it => it.standing is :suggested)}</dd>
    </div>
    <div><dt>"Still alone"</dt><dd>{shown.parties.count(it => it.standing is :alone(_))}</dd></div>
  </dl>
}

view RouteHeading(track: Track, direction: Direction) {
  <header>
    <Icon name={icons.signpost}/>
    <div>
      <h2>"{track.name} " <span>"to {track.destination(direction)}"</span></h2>
      if not track.conditions.is_blank() { <p class="muted">{track.conditions}</p> }
    </div>
    if track.is_closed { <span class="badge danger">"Track closed"</span> }
  </header>
}
