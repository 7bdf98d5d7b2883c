// The two reports, which a driver makes for themselves or a mechanic makes for them.
import widgets/dialog
import ../../share/progress { Ending }
import ../../src/reports

pub view ReportButtons(departure_id: Str, driver_id: Str, name: Str, is_small: Bool = false) {
  fn report(ending: Ending) {
    asked_about = Text(departure_id)
    if await dialog.confirm(
      "Report that {name} {ending.label}?",
      detail: "The roadhouse will stop watching for {name}. This covers nobody else.",
      accept: "Report it",
    ) {
      await Server.reports.report(asked_about, driver_id, ending)
    }
  }

  <button class.small={is_small} aria-label="{name} arrived" on.click={await report(:arrived)}>
    "Arrived"
  </button>
  <button
    class.small={is_small}
    aria-label="{name} turned back"
    on.click={await report(:turned_back)}
  >
    "Turned back"
  </button>
}
