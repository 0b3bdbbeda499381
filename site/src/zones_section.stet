// A line's zones, each with its latest change.
import fields
import icons { Icon }
import locale
import time
import extra/data_table
import ../../share/zone { Zone }
import ../../src/lines { ListedLine }
import ../../src/sand_change { Change }
import ../../src/zone_history { ZoneHistory }
import ./downloads
import ./words { SandChange }
import ./zone_forms { AddZoneDialog, EditZoneDialog, ZoneButtons }

pub view ZonesSection(line: ListedLine, zones: [ZoneHistory], is_scientist: Bool) {
  var is_adding = false
  var edited_id: Text? = none

  if zones.is_empty() and not is_scientist { return }

  <section>
    <header>
      <h2>"Zones"</h2>
      if not zones.is_empty() {
        <button class="ghost" on.click={downloads.download_zones(line.setup, zones)}>
          <Icon name={icons.download}/>"Download zones"
        </button>
      }
      if is_scientist {
        <button on.click={@is_adding = true}><Icon name={icons.plus}/>"Add a zone"</button>
      }
    </header>
    if zones.is_empty() {
      <p class="muted">"Add a zone, such as the dune or the berm, to follow its sand by itself."</p>
    } else {
      <ZonesTable
        line={line}
        zones={zones}
        is_scientist={is_scientist}
        on.edit={@edited_id = value}
      />
    }
  </section>
  if @is_adding {
    <AddZoneDialog line={line} on.close={@is_adding = false}/>
  }
  if @edited_id is some(id) {
    <EditZoneDialog line={line} id={id} on.close={@edited_id = none}/>
  }
}

// `latest` is the date of the latest counting survey that covers the zone.
data Row { zone: Zone, latest: time.Date?, since_first: Change?, since_previous: Change? }

Row is fields.Fields

view ZonesTable(line: ListedLine, zones: [ZoneHistory], is_scientist: Bool, on.edit: Text) {
  live rows = zones.map(it => Row {
    zone: it.zone,
    latest: it.figures.last_where(figure => figure.amount is not none)?.day,
    since_first: it.since_first,
    since_previous: it.since_previous,
  })

  live table = data_table.table(@rows, row => row.zone.id, columns(is_scientist))

  <data_table.Table table={@table} label="Zones" class="zones">
    view cell(row, field) {
      match field {
        "zone.name" => "{row.zone.name}"
        "extent" => "{words.extent(row.zone, line.setup.spacing)}"
        "latest" => if row.latest is some(day) {
          "{locale.date(day)}"
        } else {
          <span class="muted">"Not covered"</span>
        }
        "first" => <Since change={row.since_first}/>
        "previous" => <Since change={row.since_previous}/>
        else => <ZoneButtons line_id={line.id} zone={row.zone} on.edit={on.edit(row.zone.id)}/>
      }
    }
  </data_table.Table>
}

fn columns(is_scientist: Bool) -> List<data_table.Column> {
  var all: List<data_table.Column> = [
    data_table.column("zone.name", "Zone", sortable: false),
    data_table.column("extent", "Ground", has_data: false),
    data_table.column("latest", "Latest survey", sortable: false),
    data_table.column("first", "Since the first", has_data: false),
    data_table.column("previous", "Since the one before", has_data: false),
  ]
  if is_scientist { all.push(data_table.actions_column("Change", width: 96)) }
  all
}

view Since(change: Change?) {
  if change is some(found) {
    <span>
      <SandChange amount={found.amount}/>
      " " <span class="muted unbroken">"since {locale.date(found.earlier_day)}"</span>
    </span>
  } else {
    <span class="muted">"Too few surveys"</span>
  }
}
