// The mechanic's buttons for a confirmed convoy.
import calls { Seen }
import icons { Icon }
import locale
import widgets/dialog
import ../../share/days { day_label }
import ../../share/parties { Arrangements, Board, Driver, Party }
import ../../src/convoys
import ../../src/departures
import ./driver_details { DetailsButton }
import ./party_parts { DriverList }
import ./workshop_dialogs { RearrangeDialog }

pub view ConvoyControls(party: Party, arrangements: Arrangements, shown: Board) {
  live decision = calls.deciding_on(party)
  var is_rearranging = false

  fn take_out(driver: Driver) {
    effect = if party.drivers.size == 2 { "That ends the convoy, and both" } else { "They" }
    if await dialog.confirm(
      "Take {driver.name} out of this convoy?",
      detail: "{effect} will go back to waiting.",
      accept: "Take them out",
      is_destructive: true,
    ) {
      await Server.convoys.take_out(@decision.seen, driver.id)
    }
  }

  fn call_off() {
    if await dialog.confirm(
      "Call off this convoy?",
      detail: "Its drivers will go back to waiting.",
      accept: "Call it off",
      is_destructive: true,
    ) {
      await Server.convoys.call_off(@decision.seen)
    }
  }

  if not arrangements.note.is_blank() { <p class="muted">"“{arrangements.note}”"</p> }
  <DriverList party={party}>
    view controls(driver) {
      <DetailsButton driver={driver}/>
      <button
        class="ghost icon small"
        aria-label="Take {driver.name} out"
        title="Take out"
        on.click={await take_out(driver)}
      >
        <Icon name={icons.user_minus}/>
      </button>
    }
  </DriverList>
  if party.day >= shown.today {
    <Latecomers convoy={party} seen={@decision.seen} shown={shown}/>
  }
  if is_closed_on_its_day(party, shown) { <p class="alert warning">"The track is closed."</p> }
  if party.day <= shown.today and has_too_few(party) {
    <p class="alert warning">"Fewer than two drivers have accepted."</p>
  }
  <footer class="row">
    <button class="ghost" aria-label="Call off {party.names()}" on.click={await call_off()}>
      "Call off"
    </button>
    <button aria-label="Rearrange {party.names()}" on.click={@is_rearranging = true}>
      "Rearrange…"
    </button>
    if party.day <= shown.today {
      <DepartButton party={party} seen={@decision.seen} shown={shown}/>
    }
  </footer>
  if @is_rearranging {
    <RearrangeDialog
      party={party}
      saved={arrangements}
      shown={shown}
      on.close={@is_rearranging = false}
    />
  }
}

// The waiting drivers whom this convoy would suit.
view Latecomers(convoy: Party, seen: Seen<Party>, shown: Board) {
  for party in shown.parties if party.standing is not :confirmed(_) {
    for driver in party.drivers if driver.plan.suits(convoy.route, convoy.day) {
      <div class="latecomer {party.standing.tone()}">
        <p>
          <strong>{driver.name}</strong>
          if party.standing is :alone(_) {
            " is alone, and could join."
          } else {
            " has other company, but could join."
          }
        </p>
        <button
          class="small"
          aria-label="Add {driver.name} to {convoy.names()}"
          on.click={await Server.convoys.add_driver(seen, driver.id)}
        >
          "Add"
        </button>
      </div>
    }
  }
}

// The server checks these two as well, when a convoy is marked as departed.
fn has_too_few(party: Party) -> Bool { party.drivers.count(it => it.has_accepted) < 2 }

fn is_closed_on_its_day(party: Party, shown: Board) -> Bool {
  party.day == shown.today and shown.is_closed(party.route)
}

view DepartButton(party: Party, seen: Seen<Party>, shown: Board) {
  live staying = party.drivers.filter(it => not it.has_accepted).map(it => it.name)
  live question = if is_closed_on_its_day(party, shown) {
    "Did this convoy leave before the track closed?"
  } else if party.day == shown.today {
    "Has this convoy left?"
  } else {
    "Did this convoy leave on {day_label(party.day)}?"
  }

  live warning = if @staying.is_empty() {
    ""
  } else {
    "{locale.list(@staying)} will stay behind, not having accepted. "
  }

  <button
    class="primary"
    aria-label="Mark {party.names()} as departed"
    disabled={has_too_few(party)}
    on.click={
      // The track may close while the question is open, which mustn't change what the answer means.
      is_about_closure = is_closed_on_its_day(party, shown)
      if await dialog.confirm(
        @question,
        detail: "{@warning}It goes in the logbook for good.",
        accept: if is_about_closure { "Yes, before it closed" } else { "They've left" },
      ) {
        await Server.departures.mark(seen, left_before_closure: is_about_closure)
      }
    }
  >
    "Mark as departed"
  </button>
}
