// Asks the mechanic whether someone has left, and when they're due at the far end.
import time { Date }
import widgets/dialog
import ../../share/days { day_label }
import ../../share/geography { Route }
import ../../share/parties { Board }
import ./layout { Field }

pub data Answer { due: Date, left_before_closure: Bool }

// A closure only matters on the leaving day itself. The server checks this as well.
pub fn is_closed_on(day: Date, route: Route, shown: Board) -> Bool {
  day == shown.today and shown.is_closed(route)
}

pub view DepartButton(
  who: Str,
  day: Date,
  route: Route,
  shown: Board,
  warning: Str = "",
  on.answer: Answer,
  ...button,
) {
  var is_asking = false

  // The track may close while the question is open, which mustn't change what the answer means.
  var is_about_closure = false

  fn send(due: Date) {
    await on.answer(Answer { due, left_before_closure: @is_about_closure })
    @is_asking = false
  }

  <button
    class="primary"
    on.click={(@is_asking, @is_about_closure) = (true, is_closed_on(day, route, shown))}
    ...
  >
    "Mark as departed"
  </button>
  if @is_asking {
    <dialog.Dialog aria-label="Log a departure" on.close={@is_asking = false}>
      <h2>
        if @is_about_closure {
          "Did {who} leave before the track closed?"
        } else if day == shown.today {
          "Has {who} left?"
        } else {
          "Did {who} leave on {day_label(day)}?"
        }
      </h2>
      <form on.submit={await send(form)}>
        <p>"{warning}It goes in the logbook for good."</p>
        <Field label="Due at the far end" name="due" type="date" required/>
        <footer>
          <button type="button" on.click={@is_asking = false}>"Cancel"</button>
          <button class="primary">
            if @is_about_closure { "Yes, before it closed" } else { "They've left" }
          </button>
        </footer>
      </form>
    </dialog.Dialog>
  }
}
