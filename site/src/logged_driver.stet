// One driver of a logbook entry, with all that has been added about them.
import calls
import time { Date }
import widgets/dialog
import ../../share/days { day_label, time_label }
import ../../share/progress { News }
import ../../src/logbook { LoggedDriver }
import ../../src/reports
import ./driver_details { DriverFacts }
import ./out_card { ProgressBadge }

pub view LoggedDriverCard(logged: LoggedDriver, today: Date) {
  live decision = calls.deciding_on(logged.revision)

  fn undo(due: Date) {
    if await dialog.confirm(
      "Undo the report for {logged.driver.name}?",
      detail: "They'll be back on the watch, as due on {day_label(due)}.",
      accept: "Undo it",
    ) {
      await Server.reports.undo(@decision.seen)
    }
  }

  <article class="card stack">
    <DriverFacts driver={logged.driver}/>
    <div class="row">
      <ProgressBadge progress={logged.progress} today={today}/>
      if logged.progress is some(it) {
        if it.is_out() {
          <span>"Due {day_label(it.due)}"</span>
        } else {
          <button
            class="small end"
            aria-label="Undo the report for {logged.driver.name}"
            on.click={await undo(it.due)}
          >
            "Undo the report"
          </button>
        }
      }
    </div>
    if not logged.lines.is_empty() {
      <ol class="updates">
        for i, line in logged.lines key i {
          <li>
            <p>{news_label(line.news)}</p>
            <small class="muted">
              "{line.author}, {day_label(line.day)} {line.day.year} at {time_label(line.time)}"
            </small>
          </li>
        }
      </ol>
    }
  </article>
}

fn news_label(news: News) -> Text {
  match news {
    :reported(ending) => "Reported that they {ending.label}"
    :undone => "Report undone"
    :new_due(due, reason) => "New due day, {day_label(due)}: “{reason}”"
  }
}
