// Asks the mechanic whether someone has left, and when they're due at the far end.
import calls { Seen }
import time { Date }
import widgets/dialog
import ../../share/days { day_label }
import ./bench { Leaving }
import ./layout { Field }

pub data DepartureAnswer<T> { seen: Seen<T>, due: Date, left_before_closure: Bool }

// `subject` is the convoy or the lone driver, as it's shown now. `sentences` begin the text.
pub view DepartDialog<T: Owned + Copy + Equal>(
  subject: T,
  who: Str,
  leaving: Leaving,
  sentences: List<Text> = [],
  on.answer: DepartureAnswer<T>,
  on.close,
) {
  // The question says who will be logged, so only a change since it opened should stop the answer.
  live decision = calls.deciding_on(subject)

  // The track may close while the question is open, which mustn't change what the answer means.
  var is_about_closure = leaving.is_blocked()

  fn send(due: Date) {
    await on.answer(DepartureAnswer {
      seen: @decision.seen,
      due,
      left_before_closure: @is_about_closure,
    })

    await on.close()
  }

  <dialog.Dialog aria-label="Log a departure" on.close={on.close()}>
    <h2>
      if @is_about_closure {
        "Did {who} leave before the track closed?"
      } else if leaving.day == leaving.today {
        "Has {who} left?"
      } else {
        "Did {who} leave on {day_label(leaving.day)}?"
      }
    </h2>
    <form on.submit={await send(form)}>
      <p>
        for i, sentence in sentences key i { "{sentence} " }
        "It goes in the logbook for good."
      </p>
      <Field label="Due at the far end" name="due" type="date" required/>
      <footer>
        <button type="button" on.click={on.close()}>"Cancel"</button>
        <button class="primary">
          if @is_about_closure { "Yes, before it closed" } else { "They've left" }
        </button>
      </footer>
    </form>
  </dialog.Dialog>
}
