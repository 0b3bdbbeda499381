// A survey's readings in a table, and the figures that sum them up.
import fields
import icons { Icon }
import extra/data_table
import ../../share/profile { Check }
import ../../share/units
import ../../src/surveys { FullSurvey }
import ./blind { Hidden }
import ./words

// `distance` and `height` are those of the step's seaward pole.
pub data Row {
  number: Int,
  distance: Int,
  out: Int,
  back: Int?,
  apart: Int?,
  repeat: Int?,
  height: Int,
  check: Check,
  is_doubtful: Bool,
  is_hidden: Bool,
}

pub Row is fields.Fields

pub fn rows(survey: FullSurvey) -> List<Row> {
  heights = profile.heights(survey.steps)
  List.filled_by(survey.steps.size, index => {
    step = survey.steps[index]
    Row {
      number: index + 1,
      distance: units.distance(survey.setup.spacing, index + 1),
      out: step.out,
      back: step.back,
      apart: step.disagreement(),
      repeat: step.repeat,
      height: heights[index + 1],
      check: step.check(survey.tolerance),
      is_doubtful: step.is_doubtful(survey.tolerance),
      is_hidden: blind.hides_step(survey, index),
    }
  })
}

pub view Figures(survey: FullSurvey) {
  live steps = survey.steps
  live checked = @steps.count(step => step.back is not none)

  <dl class="stats">
    <div>
      <dt>"Length"</dt>
      <dd>{words.distance(survey.setup.spacing, @steps.size)}</dd>
      <dd>
        "{@steps.size.with_noun("step", "steps")} of {words.distance(survey.setup.spacing, 1)}"
      </dd>
    </div>
    <div>
      <dt>"Height at the end"</dt>
      <dd>
        if blind.hides_step(survey, @steps.size - 1) {
          <Hidden/>
        } else {
          {words.millimeters(profile.heights(@steps).last() else 0)}
        }
      </dd>
      <dd>"from the marker"</dd>
    </div>
    <div>
      <dt>"Walked back"</dt>
      <dd>"{@checked} of {@steps.size}"</dd>
      <dd>{@steps.count(step => step.repeat is not none).with_noun("repeat", "repeats")}</dd>
    </div>
    <div>
      <dt>"Closing error"</dt>
      <dd>
        if profile.closing_error(@steps) is some(error) { {words.millimeters(error)} } else { "–" }
      </dd>
      <dd>"out and back, added up"</dd>
    </div>
  </dl>
}

const page_size = 50

fn columns(may_correct: Bool) -> List<data_table.Column> {
  var shown: List<data_table.Column> = [
    data_table.column("number", "Step"),
    data_table.column("distance", "To (m)", cell_class: "roomy-only"),
    data_table.column("out", "Out", sortable: false),
    data_table.column("back", "Back", sortable: false),
    data_table.column("apart", "Apart", cell_class: "roomy-only"),
    data_table.column("repeat", "Repeat", sortable: false),
    data_table.column("height", "Height", sortable: false),
    data_table.column("check", "Check", cell_class: "roomy-only"),
  ]

  if may_correct { shown.push(data_table.actions_column("Correct", width: 48)) }
  shown
}

pub view ReadingsTable(survey: FullSurvey, on.correct: Int) {
  var query = data_table.Query { page_size }
  live table = data_table.table(
    rows(survey),
    row => "{row.number}",
    columns(survey.may_correct),
    @query,
    on.query: @query = value,
  )

  <data_table.Table
    table={@table}
    label="Readings"
    empty="No readings yet."
    cards={false}
    class="readings"
  >
    view header(index, column) {
      <data_table.Header
        table={@table}
        index={index}
        column={column}
        class={column.cell_class else ""}
      />
    }
    view cell(row, field) {
      match field {
        "number" => "{row.number}"
        "distance" => "{units.in_meters(row.distance)}"
        "out" | "height" if row.is_hidden => <Hidden/>
        "repeat" if row.is_hidden and row.repeat is not none => <Hidden/>
        "out" => <span class={row.check.name} class.replaced={row.repeat is not none}>
          {reading(row.out)}
        </span>
        "back" => "{reading(row.back)}"
        "apart" => "{row.apart?.with_commas() else ""}"
        "repeat" => <RepeatCell row={row}/>
        "height" => <b>{reading(row.height)}</b>
        "check" => <CheckStatus row={row}/>
        else => <button
          class="icon ghost small"
          aria-label="Correct step {row.number}"
          on.click={on.correct(row.number - 1)}
        >
          <Icon name={icons.pencil}/>
        </button>
      }
    }
  </data_table.Table>
  if survey.steps.size > page_size { <data_table.Footer table={@table}/> }
}

fn reading(millimeters: Int?) -> Text { units.signed_millimeters(millimeters else return "") }

// A phone has no room for the Check column, so its warnings go here.
view RepeatCell(row: Row) {
  {reading(row.repeat)}
  if row.is_doubtful or row.check is :needs_repeat {
    <small class="cramped-only" class.danger={row.is_doubtful}>{check_words(row)}</small>
  }
}

fn check_words(row: Row) -> Str {
  if row.is_doubtful { "Repeat matches neither" } else { words.check_label(row.check) }
}

table check_tone(check: Check) -> Literal {
  :unchecked    => "muted"
  :agrees       => "success"
  :needs_repeat => "warning"
  :repeated     => "primary"
}

view CheckStatus(row: Row) {
  <span class="status {if row.is_doubtful { "danger" } else { check_tone(row.check) }}">
    {check_words(row)}
  </span>
}
