// The mechanic's buttons for a confirmed convoy.
import calls { Seen }
import icons { Icon }
import locale
import widgets/dialog
import ../../share/parties { Arrangements, Driver, Party }
import ../../src/convoys
import ../../src/departures
import ../../src/going_alone
import ./bench { Latecomer, Leaving }
import ./depart_dialog { DepartDialog }
import ./driver_details { DetailsButton }
import ./party_parts { DriverList }
import ./still_here { ask_if_still_here }
import ./workshop_dialogs { RearrangeDialog }

pub view ConvoyControls(
  party: Party,
  arrangements: Arrangements,
  latecomers: List<Latecomer>,
  leaving: Leaving,
) {
  live decision = calls.deciding_on(party)
  var is_rearranging = false
  var is_logging = false

  fn take_out(driver: Driver) {
    effect = if party.drivers.size == 2 { "That ends the convoy, and both" } else { "They" }
    if await dialog.confirm(
      "Take {driver.name} out of this convoy?",
      detail: "{effect} will go back to waiting.",
      accept: "Take them out",
      is_destructive: true,
    ) {
      await Server.convoys.take_out(@decision.seen, driver.id)
    }
  }

  fn call_off() {
    if await dialog.confirm(
      "Call off this convoy?",
      detail: "Its drivers will go back to waiting.",
      accept: "Call it off",
      is_destructive: true,
    ) {
      await Server.convoys.call_off(@decision.seen)
    }
  }

  if not arrangements.note.is_blank() { <p class="muted">"“{arrangements.note}”"</p> }
  <DriverList party={party}>
    view controls(driver) {
      <DetailsButton driver={driver}/>
      <button
        class="ghost icon small"
        aria-label="Take {driver.name} out"
        title="Take out"
        on.click={await take_out(driver)}
      >
        <Icon name={icons.user_minus}/>
      </button>
    }
  </DriverList>
  <Latecomers convoy={party} seen={@decision.seen} latecomers={latecomers}/>
  if leaving.is_blocked() {
    <p class="alert warning">"The track is closed."</p>
  }
  if party.day <= leaving.today and has_too_few(party) {
    <p class="alert warning">"Fewer than two drivers have accepted."</p>
  }
  <footer class="row">
    <button class="ghost" aria-label="Call off {party.names()}" on.click={await call_off()}>
      "Call off"
    </button>
    <button aria-label="Rearrange {party.names()}" on.click={@is_rearranging = true}>
      "Rearrange…"
    </button>
    if party.day <= leaving.today {
      <button
        class="primary"
        aria-label="Mark {party.names()} as departed"
        disabled={has_too_few(party)}
        on.click={@is_logging = true}
      >
        "Mark as departed"
      </button>
    }
    if @is_logging {
      <DepartDialog
        subject={party}
        who="this convoy"
        leaving={leaving}
        sentences={who_leaves(party)}
        on.answer={await Server.departures.mark(value.seen, value.due, value.left_before_closure)}
        on.close={@is_logging = false}
      />
    }
  </footer>
  if @is_rearranging {
    <RearrangeDialog
      party={party}
      saved={arrangements}
      leaving={leaving}
      on.close={@is_rearranging = false}
    />
  }
}

view Latecomers(convoy: Party, seen: Seen<Party>, latecomers: List<Latecomer>) {
  fn add(latecomer: Latecomer) {
    due_alone: List<Driver> = if latecomer.is_due_alone { [latecomer.driver] } else { [] }
    still_here = await ask_if_still_here(due_alone) else return
    await Server.convoys.add_driver(seen, latecomer.driver.id, still_here)
  }

  for it in latecomers key (it.party_id, it.driver.id) {
    <div class="latecomer {it.standing.tone()}">
      <p>
        <strong>{it.driver.name}</strong>
        if it.standing is :alone(_) {
          " is alone, and could join."
        } else {
          " has other company, but could join."
        }
      </p>
      <button
        class="small"
        aria-label="Add {it.driver.name} to {convoy.names()}"
        on.click={await add(it)}
      >
        "Add"
      </button>
    </div>
  }
}

// The server checks this as well, when a convoy is marked as departed.
fn has_too_few(party: Party) -> Bool { party.drivers.count(it => it.has_accepted) < 2 }

fn who_leaves(party: Party) -> List<Text> {
  if has_too_few(party) {
    return ["Nobody can be logged until two drivers have accepted."]
  }

  going = party.drivers.filter(it => it.has_accepted).map(it => it.name)
  staying = party.drivers.filter(it => not it.has_accepted).map(it => it.name)
  var sentences: List<Text> = ["{locale.list(going)} will be logged as leaving."]
  if not staying.is_empty() {
    sentences.push("{locale.list(staying)} will stay behind, not having accepted.")
  }

  sentences
}
