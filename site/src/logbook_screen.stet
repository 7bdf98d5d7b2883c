// The convoys and lone drivers that have left, newest first.
import extra/data_table { Query }
import ../../share/days { day_label, long_day_label }
import ../../src/logbook
import ./layout { Shell }
import ./logged_driver { LoggedDriverCard }

// allow(may-not-terminate): the stored calls are data_table's, and none that it's given calls it.
view LogbookScreen(
  edit search: Text = "",
  edit filter: Text = "",
  edit sort: Text = "",
  edit page: Int = 1,
  edit page_size: Int = 25,
) at "/logbook" in Shell {
  live found = await Server.logbook.list(Query {
    search: @search,
    filter: @filter,
    sort: @sort,
    page: @page,
    page_size: @page_size,
  })

  live query = Query {
    search: @search,
    filter: @filter,
    sort: @sort,
    page: @page,
    page_size: @page_size,
  }

  live columns = [
    data_table.column("day", "Left"),
    data_table.column("route", "Track", cell_class: "wraps"),
    data_table.column("drivers", "Drivers", sortable: false, cell_class: "wraps"),
    data_table.column("vehicles", "Vehicles", sortable: false, numeric: true),
    data_table.column("people", "People", sortable: false, numeric: true),
    data_table.column("standing", "Standing", sortable: false, cell_class: "wraps"),
  ]
  live table = data_table.table(
    @found.rows,
    entry => entry.id,
    @columns,
    @query,
    default_sort: "-day",
    server_total: @found.total,
    is_loading: @found.query != @query,
    on.query: (@search, @filter, @sort, @page, @page_size) = value.parts(),
  )

  <title>"Logbook"</title>
  <header>
    <hgroup><h1>"Logbook"</h1><p>"Everyone who has left, and how they stand."</p></hgroup>
    <data_table.Search table={@table} label="Search by driver or track"/>
  </header>
  <data_table.Table table={@table} label="Departures" empty="Nobody has left yet.">
    view cell(entry, field) {
      match field {
        "day" => <a class="row-link" href="/logbook/{entry.id}">
          "{day_label(entry.day)} {entry.day.year}"
        </a>
        else => "{@table.cell_text(entry, field)}"
      }
    }
  </data_table.Table>
  <data_table.Footer table={@table}/>
}

view ManifestScreen(id: Text) at "/logbook/{id}" in Shell {
  live manifest = await Server.logbook.manifest(id)
  live entry = @manifest.entry
  live day = "{long_day_label(@entry.day)} {@entry.day.year}"

  <title>{@entry.route}</title>
  <header>
    <hgroup>
      <h1>{@entry.route}</h1>
      <p>
        if @entry.vehicles == 1 {
          "Went alone on {@day}, with {@entry.people.with_noun("person", "people")} aboard."
        } else {
          "Left on {@day}, with {@entry.people} people in {@entry.vehicles} vehicles."
        }
      </p>
      if @manifest.first_due is some(due) { <p>"First due on {long_day_label(due)}."</p> }
    </hgroup>
    <a class="button" href="/logbook">"Back to the logbook"</a>
  </header>
  <div class="cards">
    for logged in @manifest.drivers key logged.driver.id {
      <LoggedDriverCard logged={logged} today={@manifest.today}/>
    }
  </div>
}
