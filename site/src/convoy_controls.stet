// The mechanic's buttons for a confirmed convoy.
import calls { Seen }
import icons { Icon }
import locale
import widgets/dialog
import ../../share/parties { Arrangements, Board, Driver, Party }
import ../../src/convoys
import ../../src/departures
import ../../src/going_alone { LoneDriver }
import ./depart_button { DepartButton, is_closed_on }
import ./driver_details { DetailsButton }
import ./party_parts { DriverList }
import ./still_here { ask_if_still_here }
import ./workshop_dialogs { RearrangeDialog }

pub view ConvoyControls(
  party: Party,
  arrangements: Arrangements,
  shown: Board,
  lone: List<LoneDriver>,
) {
  live decision = calls.deciding_on(party)
  var is_rearranging = false

  fn take_out(driver: Driver) {
    effect = if party.drivers.size == 2 { "That ends the convoy, and both" } else { "They" }
    if await dialog.confirm(
      "Take {driver.name} out of this convoy?",
      detail: "{effect} will go back to waiting.",
      accept: "Take them out",
      is_destructive: true,
    ) {
      await Server.convoys.take_out(@decision.seen, driver.id)
    }
  }

  fn call_off() {
    if await dialog.confirm(
      "Call off this convoy?",
      detail: "Its drivers will go back to waiting.",
      accept: "Call it off",
      is_destructive: true,
    ) {
      await Server.convoys.call_off(@decision.seen)
    }
  }

  if not arrangements.note.is_blank() { <p class="muted">"“{arrangements.note}”"</p> }
  <DriverList party={party}>
    view controls(driver) {
      <DetailsButton driver={driver}/>
      <button
        class="ghost icon small"
        aria-label="Take {driver.name} out"
        title="Take out"
        on.click={await take_out(driver)}
      >
        <Icon name={icons.user_minus}/>
      </button>
    }
  </DriverList>
  if party.day >= shown.today {
    <Latecomers convoy={party} seen={@decision.seen} shown={shown} lone={lone}/>
  }
  if is_closed_on(party.day, party.route, shown) {
    <p class="alert warning">"The track is closed."</p>
  }
  if party.day <= shown.today and has_too_few(party) {
    <p class="alert warning">"Fewer than two drivers have accepted."</p>
  }
  <footer class="row">
    <button class="ghost" aria-label="Call off {party.names()}" on.click={await call_off()}>
      "Call off"
    </button>
    <button aria-label="Rearrange {party.names()}" on.click={@is_rearranging = true}>
      "Rearrange…"
    </button>
    if party.day <= shown.today {
      <DepartButton
        subject={party}
        who="this convoy"
        day={party.day}
        route={party.route}
        shown={shown}
        detail={who_leaves(party)}
        aria-label="Mark {party.names()} as departed"
        disabled={has_too_few(party)}
        on.answer={await Server.departures.mark(value.seen, value.due, value.left_before_closure)}
      />
    }
  </footer>
  if @is_rearranging {
    <RearrangeDialog
      party={party}
      saved={arrangements}
      shown={shown}
      on.close={@is_rearranging = false}
    />
  }
}

// The waiting drivers whom this convoy would suit.
view Latecomers(convoy: Party, seen: Seen<Party>, shown: Board, lone: List<LoneDriver>) {
  fn add(driver_id: Text) {
    still_here = await ask_if_still_here([copy driver_id], lone, shown.today) else return
    await Server.convoys.add_driver(seen, driver_id, still_here)
  }

  for party in shown.parties if party.standing is not :confirmed(_) {
    for driver in party.drivers if driver.plan.suits(convoy.route, convoy.day) {
      <div class="latecomer {party.standing.tone()}">
        <p>
          <strong>{driver.name}</strong>
          if party.standing is :alone(_) {
            " is alone, and could join."
          } else {
            " has other company, but could join."
          }
        </p>
        <button
          class="small"
          aria-label="Add {driver.name} to {convoy.names()}"
          on.click={await add(driver.id)}
        >
          "Add"
        </button>
      </div>
    }
  }
}

// The server checks this as well, when a convoy is marked as departed.
fn has_too_few(party: Party) -> Bool { party.drivers.count(it => it.has_accepted) < 2 }

fn who_leaves(party: Party) -> Text {
  if has_too_few(party) {
    return "Nobody can be logged until two drivers have accepted. "
  }

  leaving = party.drivers.filter(it => it.has_accepted).map(it => it.name)
  staying = party.drivers.filter(it => not it.has_accepted).map(it => it.name)
  var text = "{locale.list(leaving)} will be logged as leaving. "
  if not staying.is_empty() {
    text.add("{locale.list(staying)} will stay behind, not having accepted. ")
  }

  text
}
