// Where a waiting driver says that they'll go alone, or takes that back.
import calls
import time { Date }
import ../../share/days { long_day_label }
import ../../share/plans { Plan }
import ../../src/going_alone

pub view GoAloneForm(plan: Plan, today: Date) {
  live decision = calls.deciding_on(plan)

  <form class="card alone" on.submit={await Server.going_alone.choose(@decision.seen, form)}>
    <hgroup>
      <h2>"Going anyway?"</h2>
      <p>
        "Say when, so that the mechanic can log you. You'll still be grouped, in case company turns up."
      </p>
    </hgroup>
    <div>
      <label>
        "Day to go alone"
        <select name="day" required>
          <option value="">"Choose a day"</option>
          for day in max(today, plan.window.earliest).through(plan.window.latest) key day {
            <option value="{day}">{long_day_label(day)}</option>
          }
        </select>
      </label>
    </div>
    <footer><button>"I'll go alone"</button></footer>
  </form>
}

pub view AloneCard(day: Date) {
  live decision = calls.deciding_on(day)

  <article class="card stack alone">
    <h2>"You're going alone on {long_day_label(day)}"</h2>
    <p class="muted">
      "Call in at the workshop before you go. Changing your trip, taking a wait or getting a place cancels this."
    </p>
    <div>
      <button on.click={await Server.going_alone.take_back(@decision.seen)}>
        "I won't go alone"
      </button>
    </div>
  </article>
}
