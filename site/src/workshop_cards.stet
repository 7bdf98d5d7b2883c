// A party or a lone driver as the mechanic sees them, with the buttons that apply.
import calls
import icons { Icon }
import widgets/dialog
import ../../share/days { day_label }
import ../../share/parties { Driver, Party }
import ../../share/wording { party_label, wait_label }
import ../../src/departures
import ../../src/going_alone { LoneDriver }
import ../../src/workshop
import ./bench { GoingAlone, Leaving, Subject }
import ./convoy_controls { ConvoyControls }
import ./depart_dialog { DepartDialog }
import ./driver_details { DetailsButton }
import ./party_parts { DriverList, DriverRow, StandingBadge }
import ./workshop_dialogs { ConfirmDialog }

pub view WorkshopCard(subject: Subject, leaving: Leaving) {
  match subject {
    :due_alone(lone) => <LoneDriverCard lone={lone} leaving={leaving}/>
    :waiting(party, alone) => <PartyCard party={party} leaving={leaving}>
      if party.standing is :alone(wait) {
        <p class="muted">{wait_label(wait)}</p>
        <WaitingDrivers party={party} alone={alone}/>
      } else {
        <Suggestion party={party} alone={alone} leaving={leaving}/>
      }
    </PartyCard>
    :convoy(party, arrangements, latecomers) => <PartyCard party={party} leaving={leaving}>
      <ConvoyControls
        party={party}
        arrangements={arrangements}
        latecomers={latecomers}
        leaving={leaving}
      />
    </PartyCard>
  }
}

view PartyCard(party: Party, leaving: Leaving, children: view()) {
  <article class="card stack party-card {party.standing.tone()}">
    <div class="row">
      <p class="eyebrow">{leaving.route}</p>
      <span class="row end">
        if leaving.is_closed { <span class="badge danger">"Track closed"</span> }
        <StandingBadge party={party}/>
      </span>
    </div>
    <h3>{party_label(party, leaving.today)}</h3>
    children()
  </article>
}

// A driver whose day to go alone has come.
view LoneDriverCard(lone: LoneDriver, leaving: Leaving) {
  live decision = calls.deciding_on(lone)
  live driver = lone.driver
  var is_logging = false

  fn mark_stayed() {
    if await dialog.confirm(
      "Did {@driver.name} stay behind on {day_label(lone.day)}?",
      detail: "They'll go back to waiting, and nobody will watch for them.",
      accept: "They didn't go",
    ) {
      await Server.going_alone.mark_stayed(@decision.seen)
    }
  }

  <article class="card stack party-card tone-alone">
    <div class="row">
      <p class="eyebrow">{leaving.route}</p>
      if leaving.is_closed {
        <span class="badge danger end">"Track closed"</span>
      }
    </div>
    <h3>
      if lone.day == leaving.today {
        "Going alone today"
      } else {
        "Due to have gone alone on {day_label(lone.day)}"
      }
    </h3>
    <ul class="drivers">
      <DriverRow driver={@driver}><DetailsButton driver={@driver}/></DriverRow>
    </ul>
    <footer class="row">
      if lone.day < leaving.today {
        <button aria-label="{@driver.name} didn't go" on.click={await mark_stayed()}>
          "Didn't go"
        </button>
      }
      <button
        class="primary"
        aria-label="Mark {@driver.name} as departed"
        on.click={@is_logging = true}
      >
        "Mark as departed"
      </button>
      if @is_logging {
        <DepartDialog
          subject={lone}
          who={@driver.name}
          leaving={leaving}
          on.answer={
            await Server.departures.mark_alone(value.seen, value.due, value.left_before_closure)
          }
          on.close={@is_logging = false}
        />
      }
    </footer>
  </article>
}

view Suggestion(party: Party, alone: List<GoingAlone>, leaving: Leaving) {
  live due_alone = alone.filter(it => it.is_due).map(it => it.lone.driver)
  var is_confirming = false

  <WaitingDrivers party={party} alone={alone}/>
  <footer class="row">
    <button class="primary" aria-label="Confirm {party.names()}" on.click={@is_confirming = true}>
      "Confirm…"
    </button>
  </footer>
  if @is_confirming {
    <ConfirmDialog
      party={party}
      leaving={leaving}
      due_alone={@due_alone}
      on.close={@is_confirming = false}
    />
  }
}

view WaitingDrivers(party: Party, alone: List<GoingAlone>) {
  <DriverList party={party}>
    view tag(driver) {
      if alone.first_where(it => it.lone.driver.id == driver.id) is some(it) {
        " " <span class="badge warning">"Going alone on {day_label(it.lone.day)}"</span>
      }
    }
    view controls(driver) { <WaitingControls driver={driver}/> }
  </DriverList>
}

pub view WaitingControls(driver: Driver) {
  live decision = calls.deciding_on(driver)

  <DetailsButton driver={driver}/>
  <button
    class="ghost icon small"
    aria-label="Clear {driver.name}'s trip"
    title="Take off the board"
    on.click={
      if await dialog.confirm(
        "Take {driver.name}'s trip off the board?",
        accept: "Take it off",
        is_destructive: true,
      ) {
        await Server.workshop.clear_trip(@decision.seen)
      }
    }
  >
    <Icon name={icons.trash_2}/>
  </button>
}
