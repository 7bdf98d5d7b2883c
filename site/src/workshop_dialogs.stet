// The dialogs in which the mechanic settles a convoy's day and time.
import calls
import editing { Draft }
import locale
import time { Date }
import widgets/dialog
import ../../share/days { long_day_label }
import ../../share/parties { Arrangements, Driver, Party }
import ../../src/convoys
import ../../src/going_alone
import ../../src/workshop
import ./bench { Leaving }
import ./layout { Field }
import ./still_here { ask_if_still_here }

// `due_alone` has those of the party whose day to go alone has come.
pub view ConfirmDialog(party: Party, leaving: Leaving, due_alone: List<Driver>, on.close) {
  // This lists who would go, so only a change since it opened should stop the answer.
  live decision = calls.deciding_on(party)

  fn confirm(going: List<Text>, arrangements: Arrangements) {
    still_here = await ask_if_still_here(due_alone.filter(it => going.has(it.id))) else return
    await Server.workshop.confirm(@decision.seen, going, arrangements, still_here)
    await on.close()
  }

  <dialog.Dialog aria-label="Confirm a convoy" on.close={on.close()}>
    <h2>{leaving.route}</h2>
    // allow(unchecked-edit): the day and time are only suggestions, and replace nothing.
    <form on.submit={await confirm(form)}>
      <fieldset name="going">
        <legend>"Who's going"</legend>
        for driver in party.drivers {
          <label>
            <input type="checkbox" name="going" value={driver.id} checked/> {driver.name}
          </label>
        }
      </fieldset>
      <div class="pair">
        <div>
          <label>
            "Day"
            <select name="day" value="{party.day}">
              // Any two of them make a convoy, if the rest are unticked.
              <DayOptions party={party} at_least={2} today={leaving.today}/>
            </select>
          </label>
        </div>
        <Field label="Time" name="time" type="time" value="07:00" required/>
      </div>
      <Field label="Note for the drivers" name="note" placeholder="Meet at the bowsers. UHF 18."/>
      <footer>
        <button type="button" on.click={on.close()}>"Cancel"</button>
        <button class="primary">"Confirm the convoy"</button>
      </footer>
    </form>
  </dialog.Dialog>
}

pub view RearrangeDialog(party: Party, saved: Arrangements, leaving: Leaving, on.close) {
  var draft = Draft.of(saved)

  <dialog.Dialog aria-label="Rearrange a convoy" on.close={on.close()}>
    <h2>{leaving.route}</h2>
    <form
      edits={edit @draft}
      key={party.id}
      on.submit={
        await Server.convoys.rearrange(party.id, form)
        on.close()
      }
    >
      <div class="pair">
        <div>
          <label>
            "Day"
            <select value={edit @draft.day}>
              if saved.day < leaving.today {
                <option value="{saved.day}">"{long_day_label(saved.day)} (passed)"</option>
              }
              <DayOptions party={party} at_least={party.drivers.size} today={leaving.today}/>
            </select>
          </label>
        </div>
        <Field label="Time" type="time" value={edit @draft.time} required/>
      </div>
      <Field label="Note for the drivers" value={edit @draft.note}/>
      if @draft.day.value() != saved.day {
        <p class="alert warning">"Everyone will be asked to accept the new day."</p>
      }
      <footer>
        <button type="button" on.click={on.close()}>"Cancel"</button>
        <button class="primary">"Save"</button>
      </footer>
    </form>
  </dialog.Dialog>
}

view DayOptions(party: Party, at_least: Int, today: Date) {
  for day in party.days_that_suit(at_least, today) key day {
    missing = party.drivers.filter(it => not it.plan.suits(party.route, day)).map(it => it.name)
    caveat = if missing.is_empty() { "" } else { " (not {locale.list(missing)})" }
    <option value="{day}">"{long_day_label(day)}{caveat}"</option>
  }
}
