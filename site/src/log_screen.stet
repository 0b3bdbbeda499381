// Every survey that the user may see, to search, sort and filter.
import locale
import extra/data_table { DataTable, FilterOption, Query }
import ../../src/log { Entry }
import ../../src/survey { Progress }
import ./layout { Shell }
import ./words { ProgressBadge }

view LogScreen(
  edit search: Text = "",
  edit filter: Text = "",
  edit sort: Text = "",
  edit page: Int = 1,
  edit page_size: Int = 25,
) at "/surveys" in Shell {
  live entries = await Server.log.all()
  live query = Query {
    search: @search,
    filter: @filter,
    sort: @sort,
    page: @page,
    page_size: @page_size,
  }

  live table = data_table.table(
    @entries,
    entry => entry.id,
    columns(),
    @query,
    on.query: (@search, @filter, @sort, @page, @page_size) = value.parts(),
  )

  <title>"Survey log"</title>
  <header>
    <hgroup>
      <h1>"Survey log"</h1>
      <p>"Until a survey is accepted, only its volunteer and the scientists can see it."</p>
    </hgroup>
  </header>
  <DataTable
    table={@table}
    label="Surveys"
    class="log"
    empty="No surveys yet. Choose a line to start one."
  >
    view cell(entry, field) {
      match field {
        "day" => <SurveyLink entry={entry}/>
        "length" => "{words.meters(entry.length)}"
        "progress" => <ProgressBadge progress={entry.progress}/>
        else => "{@table.cell_text(entry, field)}"
      }
    }
  </DataTable>
}

fn columns() -> List<data_table.Column> {
  statuses =
    Progress.all.map(it => FilterOption { value: it.name, label: words.progress_label(it) })
  [
    data_table.column("day", "Date"),
    data_table.column("beach", "Beach", filter: true),
    data_table.column("line", "Line"),
    data_table.column("volunteer", "Volunteer", filter: true),
    data_table.column("length", "Length", searchable: false),
    data_table.column("progress", "Status", options: statuses, cell_class: "card-top"),
  ]
}

view SurveyLink(entry: Entry) {
  <a class="row-link" href="/surveys/{entry.id}">{locale.date(entry.day)}</a>
}
