// Asks the mechanic for a day, lists the convoys that would move to it, and then says which did.
import locale
import time { Date }
import widgets/dialog
import ../../share/days { day_label }
import ../../share/geography { ListedTrack }
import ../../src/putting_off { DueConvoy, Listed }
import ./layout { Field }

// The list doesn't follow other people's changes, so only what the mechanic has read is moved.
type Stage =
  | choosing
  | checking(day: Date, due: List<DueConvoy>)
  | saved(moved: Int, left: List<DueConvoy>)

pub view PutOffDialog(listed: ListedTrack, on.close) {
  var stage = Stage.choosing

  fn list(day: Date) {
    due = await Server.putting_off.list(listed.id, day)
    @stage = :checking(day, due)
  }

  fn save(day: Date, due: List<DueConvoy>) {
    moving = due.filter(can_move).map(it => Listed { id: it.id, day: it.day })
    moved = Set.of(await Server.putting_off.save(listed.id, day, moving))
    @stage = :saved(moved.size, due.filter(it => not moved.has(it.id)))
  }

  <dialog.Dialog aria-label="Put off convoys" on.close={on.close()}>
    <h2>"Put off convoys on {listed.track.name}"</h2>
    match @stage {
      :choosing => <form on.submit={await list(form)}>
        <p>"Those that are due to leave before this day will be moved to it."</p>
        <Field label="Put off until" name="day" type="date" required autofocus/>
        <footer>
          <button type="button" on.click={on.close()}>"Cancel"</button>
          <button class="primary">"List the convoys"</button>
        </footer>
      </form>
      :checking(day, due) => <form on.submit={await save(day, due)}>
        <DueList day={day} due={due}/>
        <footer>
          <button type="button" on.click={@stage = :choosing}>"Another day"</button>
          <button type="button" on.click={on.close()}>"Cancel"</button>
          if due.any(can_move) {
            <button class="primary">
              "Put off {due.count(can_move).with_noun("convoy", "convoys")}"
            </button>
          }
        </footer>
      </form>
      :saved(moved, left) => <form on.submit={on.close()}>
        <Outcome moved={moved} left={left}/>
        <footer><button class="primary">"Done"</button></footer>
      </form>
    }
  </dialog.Dialog>
}

fn can_move(convoy: DueConvoy) -> Bool {
  convoy.cannot_wait.is_empty() and not convoy.may_have_left
}

// The focus goes to the first line, so that a long list is read from its top.
view DueList(day: Date, due: List<DueConvoy>) {
  if due.is_empty() {
    <p tabindex="-1" autofocus>
      "There's nothing to put off. No convoy is due to leave before {day_label(day)}."
    </p>
    return
  }

  <p tabindex="-1" autofocus>
    "These are due to leave before {day_label(day)}."
    if due.any(can_move) { " Drivers who are moved will be asked to accept again." }
  </p>
  <ul class="list">
    for convoy in due {
      <li>
        <div>
          <strong>{locale.list(convoy.drivers)}</strong>
          <small>"To {convoy.destination} on {day_label(convoy.day)}"</small>
          if convoy.may_have_left {
            <p class="alert danger">
              "This will stay as it is, since it may already have left. Log it or rearrange it in Workshop."
            </p>
          }
          if not convoy.cannot_wait.is_empty() {
            <p class="alert warning">
              "This won't be moved, since {locale.list(convoy.cannot_wait)} can't leave on {day_label(day)}."
            </p>
          }
        </div>
      </li>
    }
  </ul>
}

view Outcome(moved: Int, left: List<DueConvoy>) {
  <p tabindex="-1" autofocus>"{moved.with_noun("convoy was", "convoys were")} moved."</p>
  for convoy in left {
    <p class="alert warning">
      "{locale.list(convoy.drivers)} weren't put off. Check on them in Workshop."
    </p>
  }
}
