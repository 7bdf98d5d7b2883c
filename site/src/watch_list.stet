// The watch, with which Workshop begins.
import locale
import time { Date }
import extra/data_table
import ../../share/days { day_label }
import ../../share/wording { vehicle_label }
import ../../src/watch { OutDriver }
import ./driver_details { DetailsButton }
import ./out_card { ProgressBadge }
import ./report_buttons { ReportButtons }

// It can't be sorted, so whoever is most overdue is always first.
// allow(may-not-terminate): the stored calls are data_table's, and none that it's given calls it.
pub view WatchList(out: List<OutDriver>, today: Date) {
  live columns = [
    data_table.column("driver", "Driver", cell_class: "wraps", has_data: false),
    data_table.column("standing", "Standing", has_data: false),
    data_table.column("route", "Track", cell_class: "wraps", has_data: false),
    data_table.column("left", "Left", has_data: false),
    data_table.column("due", "Due", has_data: false),
    data_table.column("company", "Company", cell_class: "wraps", has_data: false),
    data_table.column("report", "Report", has_data: false),
  ]
  live table = data_table.table(out, it => it.driver.id, @columns)

  <section class="watch">
    <h2>"Out on the track"</h2>
    if out.is_empty() {
      <p class="muted">"Nobody is out."</p>
    } else {
      <data_table.Table table={@table} label="Drivers who are out">
        view cell(it, field) { <Cell out={it} field={field} today={today}/> }
      </data_table.Table>
      if @table.page_count > 1 { <data_table.Footer table={@table}/> }
    }
  </section>
}

view Cell(out: OutDriver, field: Str, today: Date) {
  live driver = out.driver

  match field {
    "driver" => <div class="who" class.overdue={out.progress.days_overdue(today) > 0}>
      <div>
        <strong>{@driver.name}</strong>
        <small class="muted">{vehicle_label(@driver.plan.vehicle)}</small>
      </div>
      <DetailsButton driver={@driver}/>
    </div>
    "standing" => <ProgressBadge progress={out.progress} today={today}/>
    "route" => "{out.route}"
    "left" => "{day_label(out.left)}"
    "due" => "{day_label(out.progress.due)}"
    "company" => "{locale.list(out.companions)}"
    else => <div class="buttons">
      <ReportButtons
        departure_id={out.departure_id}
        driver_id={@driver.id}
        name={@driver.name}
        is_small
      />
    </div>
  }
}
