// A line's surveys, each with its change since the one before.
import locale
import extra/data_table
import ../../src/history { Visit }
import ./words { ChangeInShort, ProgressBadge }

pub view VisitsTable(visits: List<Visit>) {
  live columns = [
    data_table.column("entry.day", "Date"),
    data_table.column("entry.volunteer", "Volunteer"),
    data_table.column("entry.length", "Length"),
    data_table.column("entry.progress", "Status", cell_class: "card-top"),
    data_table.column("since", "Since the last accepted", has_data: false),
  ]
  live table = data_table.table(visits, visit => visit.entry.id, @columns)

  <data_table.Table
    table={@table}
    label="Surveys"
    class="visits"
    empty="No surveys yet. Yours could be the first."
  >
    view cell(visit, field) {
      entry = visit.entry
      match field {
        "entry.day" => <a href="/surveys/{entry.id}">{locale.date(entry.day)}</a>
        "entry.volunteer" => "{entry.volunteer}"
        "entry.length" => "{words.meters(entry.length)}"
        "entry.progress" => <ProgressBadge progress={entry.progress}/>
        else => if visit.change is some(change) {
          <a class="change-link" href="/compare?first={change.earlier_id}&second={entry.id}">
            <ChangeInShort change={change}/>
          </a>
        }
      }
    }
  </data_table.Table>
  if @table.page_count > 1 { <data_table.Footer table={@table}/> }
}
