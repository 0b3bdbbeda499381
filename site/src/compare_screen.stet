// Where sand has come or gone between two surveys of a line.
import fields
import locale
import extra/data_table
import ../../share/sand
import ../../share/units
import ../../share/zone { Zone }
import ../../src/comparing { Pair }
import ../../src/log { Entry }
import ./comparison_charts { ComparisonCharts }
import ./layout { Shell }
import ./words { SandChange }

view CompareScreen(edit first: Text = "", edit second: Text = "") at "/compare" in Shell {
  live pair = await Server.comparing.pair(@first, @second)
  live sides = [@pair.earlier.entry, @pair.later.entry]

  <title>"Comparing surveys of {@pair.setup.name}"</title>
  <header>
    <hgroup>
      <a class="eyebrow" href="/lines/{@pair.line_id}">
        "{@pair.setup.beach} · {@pair.setup.name}"
      </a>
      <h1>"From {locale.date(@sides[0].day)} to {locale.date(@sides[1].day)}"</h1>
    </hgroup>
  </header>
  <div class="field-pair">
    <SurveyPicker label="Compare" choices={@pair.choices} chosen={edit @first}/>
    <SurveyPicker label="With" choices={@pair.choices} chosen={edit @second}/>
  </div>
  if @sides[0].id == @sides[1].id {
    <p class="empty">"That's the same survey twice. Choose two different ones."</p>
  } else if @pair.comparison.step_count() == 0 {
    <p class="empty">"One of these has no readings yet, so there's no ground to compare."</p>
  } else {
    if @sides.any(entry => entry.progress is not :accepted | :set_aside) {
      <p class="alert warning">
        "This is provisional, since a survey that isn't accepted may still change."
      </p>
    }
    for entry in @sides if entry.progress is :set_aside {
      <p class="alert warning">
        <span>
          "The survey of {locale.date(entry.day)} has been set aside, so these figures may mislead. "
          <a href="/surveys/{entry.id}">"See why."</a>
        </span>
      </p>
    }
    <Totals pair={@pair}/>
    <ComparisonCharts pair={@pair}/>
    if not @pair.zones.is_empty() {
      <section><h2>"Zone by zone"</h2><ZoneTable pair={@pair}/></section>
    }
    <section>
      <h2>"Where the sand came and went"</h2>
      <StretchTable pair={@pair}/>
    </section>
  }
}

view SurveyPicker(label: Str, choices: [Entry], edit chosen: Text) {
  <div class="field">
    <label>
      {label}
      <select value={edit @chosen}>
        for entry in choices {
          status = match entry.progress {
            :accepted => ""
            :set_aside => " (set aside)"
            else => " (not accepted)"
          }
          <option value={entry.id}>"{locale.date(entry.day)}, by {entry.volunteer}{status}"</option>
        }
      </select>
    </label>
    <small><a href="/surveys/{@chosen}">"See its readings"</a></small>
  </div>
}

view Totals(pair: Pair) {
  live balance = pair.comparison.balance
  live shared = units.distance(pair.setup.spacing, pair.comparison.step_count())
  live left_out = max(pair.earlier.entry.length, pair.later.entry.length) - @shared

  <dl class="stats">
    <div>
      <dt>"Net change"</dt>
      <dd><SandChange amount={@balance.net()}/></dd>
      <dd>"cubic meters per meter of shore"</dd>
    </div>
    <div><dt>"Sand gained"</dt><dd>{words.sand(@balance.gained)}</dd></div>
    <div><dt>"Sand lost"</dt><dd>{words.sand(@balance.lost)}</dd></div>
    <div>
      <dt>"Ground that both covered"</dt>
      <dd>{words.meters(@shared)}</dd>
      if @left_out > 0 { <dd>"{words.meters(@left_out)} more isn't compared"</dd> }
    </div>
  </dl>
}

// The amounts are none unless both surveys cover the zone.
data ZoneRow { zone: Zone, gained: Int?, lost: Int?, net: Int? }

ZoneRow is fields.Fields

view ZoneTable(pair: Pair) {
  live rows = pair.zones.map(it => ZoneRow {
    zone: it.zone,
    gained: it.balance?.gained,
    lost: it.balance?.lost,
    net: it.balance?.net(),
  })

  live columns = [
    data_table.column("zone.name", "Zone", sortable: false),
    data_table.column("extent", "Ground", has_data: false),
    data_table.column("gained", "Sand gained", sortable: false),
    data_table.column("lost", "Sand lost", sortable: false),
    data_table.column("net", "Net change", sortable: false),
  ]
  live table = data_table.table(@rows, row => row.zone.id, @columns)

  <data_table.Table table={@table} label="Zones" class="zones">
    view cell(row, field) {
      match field {
        "zone.name" => "{row.zone.name}"
        "extent" => "{words.extent(row.zone, pair.setup.spacing)}"
        "gained" => if row.gained is some(amount) { "{words.sand(amount)}" }
        "lost" => if row.lost is some(amount) { "{words.sand(amount)}" }
        else => if row.net is some(amount) {
          <SandChange amount={amount}/>
        } else {
          <span class="muted">"Not covered"</span>
        }
      }
    }
  </data_table.Table>
}

data StretchRow { from: Int, to: Int, amount: Int }

StretchRow is fields.Fields

view StretchTable(pair: Pair) {
  live rows = sand.stretches(pair.comparison.changes, pair.setup.spacing)
    .map(it => StretchRow { from: it.from, to: it.to, amount: it.amount })
  live columns = [
    data_table.column("from", "From"),
    data_table.column("to", "To"),
    data_table.column("amount", "Sand"),
    data_table.column("bar", "Share", has_data: false),
  ]
  live total = max(pair.comparison.balance.gained + pair.comparison.balance.lost, 1)
  live table = data_table.table(@rows, row => "{row.from}-{row.to}", @columns)

  <data_table.Table
    table={@table}
    label="Stretches"
    class="stretches"
    cards={false}
    empty="Nothing changed."
  >
    view cell(row, field) {
      match field {
        "from" => "{words.rough_meters(row.from)}"
        "to" => "{words.rough_meters(row.to)}"
        "amount" => <SandChange amount={row.amount}/>
        else => <div
          class="bar {if row.amount > 0 { "gain" } else { "loss" }}"
          style.width="{100 * row.amount.abs() / @total}%"
        ></div>
      }
    }
  </data_table.Table>
  if @table.page_count > 1 { <data_table.Footer table={@table}/> }
}
