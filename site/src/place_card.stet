// A driver's place in a confirmed convoy, and what they're told if they lose it.
import calls
import time { Date }
import widgets/dialog
import ../../share/days { day_label, long_day_label, time_label }
import ../../share/parties { Arrangements, Party, Setback }
import ../../share/wording { hold_label }
import ../../src/places { Place }
import ./party_parts { DriverList }

pub view PlaceDetails(
  party: Party,
  arrangements: Arrangements,
  my_id: Str,
  today: Date,
  is_held: Bool,
) {
  live decision = calls.deciding_on(Place { convoy_id: party.id, arrangements })
  live has_day_passed = party.day < today
  live verb = if @has_day_passed { "was due to leave" } else { "leaves" }

  <h2>"Your convoy {@verb} on {long_day_label(party.day)} at {time_label(arrangements.time)}"</h2>
  if not arrangements.note.is_blank() { <p>"From the mechanic: “{arrangements.note}”"</p> }
  <p class="muted">
    if is_held {
      "{hold_label(:in_convoy(party.day))} Until then, you can't give up your place, change your trip or leave the board."
    } else if @has_day_passed {
      "It hasn't been marked as departed. Ask the mechanic about it."
    } else if party.is_waiting_on(my_id) {
      "A place is being held for you. The convoy only takes those who have accepted."
    } else {
      "You've accepted. Call in at the workshop before you go."
    }
  </p>
  if not is_held {
    <div class="row">
      if party.is_waiting_on(my_id) and not @has_day_passed {
        <button class="primary" on.click={await Server.places.accept(@decision.seen)}>
          "Accept my place"
        </button>
      }
      <button
        on.click={
          if await dialog.confirm(
            "Give up your place?",
            detail: effect_of_leaving(party),
            accept: "Give it up",
            is_destructive: true,
          ) {
            await Server.places.give_up(@decision.seen)
          }
        }
      >
        "Give up my place"
      </button>
    </div>
  }
  <DriverList party={party} my_id={my_id}/>
}

fn effect_of_leaving(party: Party) -> Text {
  on_others = if party.drivers.size == 2 {
    "That ends the convoy."
  } else {
    "The others will go without you."
  }

  "{on_others} You'll stay on the board, so change your days if they no longer suit."
}

pub view SetbackNotice(setback: Setback) {
  live convoy = "your convoy for {day_label(setback.day)}"

  <p class="alert warning setback">
    match setback.reason {
      :others_left => "Everyone else has left {@convoy}, so you're waiting again."
      :called_off => "The mechanic has called off {@convoy}, so you're waiting again."
      :taken_out => "The mechanic has taken you out of {@convoy}, so you're waiting again."
      :left_behind => "You hadn't accepted, so {@convoy} left without you."
    }
  </p>
}
