// Draws each driver's window as a bar, and the day that their party leaves as a dot on it.
import time { Date }
import zone
import ../../share/days { days_between }
import ../../share/parties { Driver, Party }
import ../../share/wording { party_label, vehicle_label, wait_label, window_label }
import ./party_parts { AcceptanceBadge, StandingBadge }

pub const days_shown = 14

pub view Timeline(going: List<Party>, first_day: Date, today: Date, my_id: Str) {
  <div class="line scale" aria-hidden="true">
    <div class="days">
      for day in first_day.through(first_day.plus_days(days_shown - 1) else first_day) key day {
        <span class.today={day == today}>
          <small>{zone.format("%a", day.start_of_day())[..2]}</small>
          "{day.day}"
        </span>
      }
    </div>
  </div>
  for party in going {
    <div class="party {party.standing.tone()}">
      <div class="row heading">
        <StandingBadge party={party}/>
        <h3>{party_label(party, today)}</h3>
        if party.standing is :alone(wait) { <p class="advice">{wait_label(wait)}</p> }
      </div>
      for driver in party.drivers {
        <DriverLine driver={driver} party={party} first_day={first_day} is_me={driver.id == my_id}/>
      }
    </div>
  }
}

view DriverLine(driver: Driver, party: Party, first_day: Date, is_me: Bool) {
  live window = driver.plan.window

  <div class="line">
    <div class="who">
      <p>
        <strong>{driver.name}</strong>
        if is_me { <span>"(you)"</span> }
        <AcceptanceBadge party={party} driver={driver}/>
      </p>
      <small class="muted">{vehicle_label(driver.plan.vehicle)}</small>
    </div>
    <div
      class="days lane"
      role="img"
      aria-label="Can leave {window_label(@window)}"
      title={window_label(@window)}
    >
      if columns(first_day, @window.earliest, @window.latest) is some((start, end)) {
        <span
          class="bar"
          class.began-earlier={@window.earliest < first_day}
          class.goes-on={days_between(first_day, @window.latest) >= days_shown}
          style.grid-column="{start} / {end}"
        ></span>
      } else {
        <small class="elsewhere muted">{window_label(@window)}</small>
      }
      if party.standing is :alone(some(wait))
          and @window.latest.plus_days(1) is some(next_day)
          and columns(first_day, next_day, wait.until) is some((start, end)) {
        <span class="bar wait" style.grid-column="{start} / {end}">"+{wait.days}"</span>
      }
      if party.standing is not :alone(_)
          and columns(first_day, party.day, party.day) is some((start, _)) {
        <span class="dot" style.grid-column="{start}"></span>
      }
    </div>
  </div>
}

// The grid lines on either side of these days, or none if they're all out of view.
fn columns(first_day: Date, from: Date, through: Date) -> (Int, Int)? {
  start = max(days_between(first_day, from), 0)
  end = min(days_between(first_day, through) + 1, days_shown)
  if start < end { (start + 1, end + 1) } else { none }
}
