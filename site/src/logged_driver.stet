// One driver of a logbook entry, with all that has been added about them.
import time { Date }
import ../../share/days { day_label, time_label }
import ../../share/progress { News }
import ../../src/logbook { LoggedDriver }
import ./driver_details { DriverFacts }
import ./out_card { ProgressBadge }

pub view LoggedDriverCard(logged: LoggedDriver, today: Date) {
  <article class="card stack">
    <DriverFacts driver={logged.driver}/>
    <div class="row">
      <ProgressBadge progress={logged.progress} today={today}/>
      if logged.progress is some(it) and it.is_out() { <span>"Due {day_label(it.due)}"</span> }
    </div>
    if not logged.lines.is_empty() {
      <ol class="updates">
        for i, line in logged.lines key i {
          <li>
            <p>{news_label(line.news)}</p>
            <small class="muted">
              "{line.author}, {day_label(line.day)} {line.day.year} at {time_label(line.time)}"
            </small>
          </li>
        }
      </ol>
    }
  </article>
}

fn news_label(news: News) -> Text {
  match news {
    :reported(ending) => "Reported that they {ending.label}"
  }
}
