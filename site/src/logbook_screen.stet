// The convoys that have left, newest first.
import extra/data_table { Query }
import ../../share/days { day_label }
import ../../src/logbook
import ./layout { Shell }

view LogbookScreen(
  edit search: Text = "",
  edit filter: Text = "",
  edit sort: Text = "",
  edit page: Int = 1,
  edit page_size: Int = 25,
) at "/logbook" in Shell {
  live found = await Server.logbook.list(Query {
    search: @search,
    filter: @filter,
    sort: @sort,
    page: @page,
    page_size: @page_size,
  })

  live query = Query {
    search: @search,
    filter: @filter,
    sort: @sort,
    page: @page,
    page_size: @page_size,
  }

  live columns = [
    data_table.column("day", "Left"),
    data_table.column("route", "Track"),
    data_table.column("drivers", "Drivers", sortable: false),
    data_table.column("vehicles", "Vehicles", sortable: false, numeric: true),
    data_table.column("people", "People", sortable: false, numeric: true),
  ]
  live table = data_table.table(
    @found.rows,
    entry => entry.id,
    @columns,
    @query,
    default_sort: "-day",
    server_total: @found.total,
    is_loading: @found.query != @query,
    on.query: (@search, @filter, @sort, @page, @page_size) = value.parts(),
  )

  <title>"Logbook"</title>
  <header>
    <hgroup><h1>"Logbook"</h1><p>"Every convoy that has left, and who was in it."</p></hgroup>
    <data_table.Search table={@table} label="Search by driver or track"/>
  </header>
  <data_table.Table table={@table} label="Departures" empty="No convoy has left yet.">
    view cell(entry, field) {
      match field {
        "day" => "{day_label(entry.day)} {entry.day.year}"
        else => "{@table.cell_text(entry, field)}"
      }
    }
  </data_table.Table>
  <data_table.Footer table={@table}/>
}
