// The dialogs in which the mechanic settles a convoy's day and time.
import calls { Seen }
import time { Date }
import widgets/dialog
import ../../share/days { long_day_label }
import ../../share/parties { Board, Party }
import ../../share/wording { route_label }
import ../../src/workshop
import ./layout { Field }

pub view ConfirmDialog(party: Party, seen: Seen<Party>, shown: Board, on.close) {
  <dialog.Dialog aria-label="Confirm a convoy" on.close={on.close()}>
    <h2>{route_label(shown.tracks, party.route)}</h2>
    <form
      on.submit={
        await Server.workshop.confirm(seen, form)
        on.close()
      }
    >
      <fieldset name="going">
        <legend>"Who's going"</legend>
        for driver in party.drivers {
          <label>
            <input type="checkbox" name="going" value={driver.id} checked/> {driver.name}
          </label>
        }
      </fieldset>
      <div class="pair">
        <div>
          <label>
            "Day"
            <select name="day" value="{party.day}">
              <DayOptions party={party} today={shown.today}/>
            </select>
          </label>
        </div>
        <Field label="Time" name="time" type="time" value="07:00" required/>
      </div>
      <Field label="Note for the drivers" name="note" placeholder="Meet at the bowsers. UHF 18."/>
      <footer>
        <button type="button" on.click={on.close()}>"Cancel"</button>
        <button class="primary">"Confirm the convoy"</button>
      </footer>
    </form>
  </dialog.Dialog>
}

view DayOptions(party: Party, today: Date) {
  for day in party.days_in_common(today) key day {
    <option value="{day}">{long_day_label(day)}</option>
  }
}
