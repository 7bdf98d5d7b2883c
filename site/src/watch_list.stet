// The watch, with which Workshop begins.
import calls
import locale
import time { Date }
import extra/data_table
import widgets/dialog
import ../../share/days { day_label }
import ../../share/wording { vehicle_label }
import ../../src/reports
import ../../src/watch { OutDriver }
import ./driver_details { DetailsButton }
import ./layout { Field }
import ./out_card { ProgressBadge }
import ./report_buttons { ReportButtons }

// It can't be sorted, so whoever is most overdue is always first.
// allow(may-not-terminate): the stored calls are data_table's, and none that it's given calls it.
pub view WatchList(out: List<OutDriver>, today: Date) {
  live columns = [
    data_table.column("driver", "Driver", cell_class: "wraps", has_data: false),
    data_table.column("standing", "Standing", has_data: false),
    data_table.column("route", "Track", cell_class: "wraps", has_data: false),
    data_table.column("left", "Left", has_data: false),
    data_table.column("due", "Due", has_data: false),
    data_table.column("company", "Company", cell_class: "wraps", has_data: false),
    data_table.column("report", "Report", has_data: false),
  ]
  live table = data_table.table(out, it => it.driver.id, @columns)

  <section class="watch">
    <h2>"Out on the track"</h2>
    if out.is_empty() {
      <p class="muted">"Nobody is out."</p>
    } else {
      <data_table.Table table={@table} label="Drivers who are out">
        view cell(it, field) { <Cell out={it} field={field} today={today}/> }
      </data_table.Table>
      if @table.page_count > 1 { <data_table.Footer table={@table}/> }
    }
  </section>
}

view Cell(out: OutDriver, field: Str, today: Date) {
  live driver = out.driver

  match field {
    "driver" => <div class="who" class.overdue={out.progress.days_overdue(today) > 0}>
      <div>
        <strong>{@driver.name}</strong>
        <small class="muted">{vehicle_label(@driver.plan.vehicle)}</small>
      </div>
      <DetailsButton driver={@driver}/>
    </div>
    "standing" => <ProgressBadge progress={out.progress} today={today}/>
    "route" => "{out.route}"
    "left" => "{day_label(out.left)}"
    "due" => "{day_label(out.progress.due)}"
    "company" if out.companions.is_empty() => "Went alone"
    "company" => "{locale.list(out.companions)}"
    else => <div class="buttons">
      <ReportButtons
        departure_id={out.revision.departure_id}
        driver_id={@driver.id}
        name={@driver.name}
        is_small
      />
      <NewDueButton out={out}/>
    </div>
  }
}

view NewDueButton(out: OutDriver) {
  live decision = calls.deciding_on(out.revision)
  var is_asking = false

  <button
    class="small ghost"
    aria-label="New due day for {out.driver.name}"
    on.click={@is_asking = true}
  >
    "New due day…"
  </button>
  if @is_asking {
    <dialog.Dialog aria-label="Give a new due day" on.close={@is_asking = false}>
      <h2>"When is {out.driver.name} due now?"</h2>
      <form
        on.submit={
          await Server.reports.set_due(@decision.seen, form)
          @is_asking = false
        }
      >
        <p>"Their due day is {day_label(out.progress.due)}. This changes nobody else's."</p>
        <Field label="New due day" name="due" type="date" required/>
        <Field label="Reason" name="reason" required/>
        <footer>
          <button type="button" on.click={@is_asking = false}>"Cancel"</button>
          <button class="primary">"Save"</button>
        </footer>
      </form>
    </dialog.Dialog>
  }
}
