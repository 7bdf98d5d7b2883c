// What My trip shows a driver who is out on the track.
import time { Date }
import ../../share/days { day_label }
import ../../share/progress { Progress }
import ../../share/wording { progress_label }
import ../../src/departures { LastTrip }
import ./report_buttons { ReportButtons }

pub view ProgressBadge(progress: Progress?, today: Date) {
  <span
    class="badge progress"
    class.danger={progress is some(it) and it.days_overdue(today) > 0}
    class.success={progress?.ending == :arrived}
  >
    {progress_label(progress, today)}
  </span>
}

pub view OutCard(trip: LastTrip, progress: Progress, my_id: Str, my_name: Str, today: Date) {
  <article class="card stack out">
    <div><ProgressBadge progress={progress} today={today}/></div>
    <h2>"You're out on the track"</h2>
    <dl class="facts">
      <div><dt>"Heading for"</dt><dd>{trip.destination}</dd></div>
      <div>
        <dt>
          {if trip.went_alone { "Went alone" } else { "Left" }}
        </dt>
        <dd>{day_label(trip.day)}</dd>
      </div>
      <div><dt>"Due"</dt><dd>{day_label(progress.due)}</dd></div>
    </dl>
    <p class="muted">"Report in as soon as you can. Until then, you can't enter another trip."</p>
    <div class="row">
      <ReportButtons departure_id={trip.departure_id} driver_id={my_id} name={my_name}/>
    </div>
  </article>
}
