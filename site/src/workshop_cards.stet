// A party as the mechanic sees it, with the buttons that apply to it.
import calls
import icons { Icon }
import widgets/dialog
import ../../share/days { day_label }
import ../../share/parties { Board, Driver, Party }
import ../../share/wording { party_label, route_label, wait_label }
import ../../src/departures
import ../../src/going_alone { LoneDriver }
import ../../src/workshop
import ./convoy_controls { ConvoyControls }
import ./depart_button { DepartButton }
import ./driver_details { DetailsButton }
import ./party_parts { DriverList, DriverRow, StandingBadge }
import ./workshop_dialogs { ConfirmDialog }

pub view PartyCard(party: Party, shown: Board, lone: List<LoneDriver>) {
  live label = party_label(party, shown.today)

  <article class="card stack party-card {party.standing.tone()}">
    <div class="row">
      <p class="eyebrow">{route_label(shown.tracks, party.route)}</p>
      <span class="row end">
        if shown.is_closed(party.route) { <span class="badge danger">"Track closed"</span> }
        <StandingBadge party={party}/>
      </span>
    </div>
    <h3>{@label}</h3>
    match party.standing {
      :alone(wait) => {
        <p class="muted">{wait_label(wait)}</p>
        <WaitingDrivers party={party} lone={lone}/>
      }
      :suggested => <Suggestion party={party} shown={shown} lone={lone}/>
      :confirmed(it) => <ConvoyControls party={party} arrangements={it} shown={shown} lone={lone}/>
    }
  </article>
}

// A driver whose day to go alone has come.
pub view LoneDriverCard(lone: LoneDriver, shown: Board) {
  live decision = calls.deciding_on(lone)
  live driver = lone.driver

  fn mark_stayed() {
    if await dialog.confirm(
      "Did {@driver.name} stay behind on {day_label(lone.day)}?",
      detail: "They'll go back to waiting, and nobody will watch for them.",
      accept: "They didn't go",
    ) {
      await Server.going_alone.mark_stayed(@decision.seen)
    }
  }

  <article class="card stack party-card tone-alone">
    <div class="row">
      <p class="eyebrow">{route_label(shown.tracks, @driver.plan.route)}</p>
      if shown.is_closed(@driver.plan.route) {
        <span class="badge danger end">"Track closed"</span>
      }
    </div>
    <h3>
      if lone.day == shown.today {
        "Going alone today"
      } else {
        "Due to have gone alone on {day_label(lone.day)}"
      }
    </h3>
    <ul class="drivers">
      <DriverRow driver={@driver}><DetailsButton driver={@driver}/></DriverRow>
    </ul>
    <footer class="row">
      if lone.day < shown.today {
        <button aria-label="{@driver.name} didn't go" on.click={await mark_stayed()}>
          "Didn't go"
        </button>
      }
      <DepartButton
        subject={lone}
        who={@driver.name}
        day={lone.day}
        route={@driver.plan.route}
        shown={shown}
        aria-label="Mark {@driver.name} as departed"
        on.answer={
          await Server.departures.mark_alone(value.seen, value.due, value.left_before_closure)
        }
      />
    </footer>
  </article>
}

view Suggestion(party: Party, shown: Board, lone: List<LoneDriver>) {
  var is_confirming = false

  <WaitingDrivers party={party} lone={lone}/>
  <footer class="row">
    <button class="primary" aria-label="Confirm {party.names()}" on.click={@is_confirming = true}>
      "Confirm…"
    </button>
  </footer>
  if @is_confirming {
    <ConfirmDialog party={party} shown={shown} lone={lone} on.close={@is_confirming = false}/>
  }
}

view WaitingDrivers(party: Party, lone: List<LoneDriver>) {
  <DriverList party={party}>
    view tag(driver) {
      if lone.first_where(it => it.driver.id == driver.id) is some(it) {
        " " <span class="badge warning">"Going alone on {day_label(it.day)}"</span>
      }
    }
    view controls(driver) { <WaitingControls driver={driver}/> }
  </DriverList>
}

pub view WaitingControls(driver: Driver) {
  live decision = calls.deciding_on(driver)

  <DetailsButton driver={driver}/>
  <button
    class="ghost icon small"
    aria-label="Clear {driver.name}'s trip"
    title="Take off the board"
    on.click={
      if await dialog.confirm(
        "Take {driver.name}'s trip off the board?",
        accept: "Take it off",
        is_destructive: true,
      ) {
        await Server.workshop.clear_trip(@decision.seen)
      }
    }
  >
    <Icon name={icons.trash_2}/>
  </button>
}
