// Where a volunteer corrects one step, removes it, or puts in one that they missed.
import calls
import widgets/dialog
import ../../share/profile { Reading, Step }
import ../../src/corrections { StepChange }
import ../../src/surveys { FullSurvey }
import ./agenda { agenda_of }
import ./moved_steps
import ./slope { Direction, ReadingInput, TypedNumber }
import ./words

// A reading's two fields. It's left out if its number is blank.
data Entry { direction: Direction, number: TypedNumber? }

fn Entry.reading(self) -> Reading? { slope.reading(@direction, try @number) }

pub view StepDialog(survey: FullSurvey, agenda: agenda_of, index: Int, on.close) {
  live decision = calls.deciding_on(survey.version)
  var is_inserting = false
  live shown = if @is_inserting { none } else { survey.steps.get(index) }
  live title = if @is_inserting {
    "A missed step before step {index + 1}"
  } else {
    "Correct step {index + 1}"
  }

  // Once the readings have changed, `index` may be another step, so nothing here is ever saved. The
  // change that this dialog is sending doesn't count, since the dialog then closes.
  live readings = moved_steps.unchanged(survey.steps)
  var is_sending = false
  live is_outdated = not @readings.holds and not @is_sending
  var has_typed = false

  task close_if_step_has_gone {
    run while @is_outdated
    restart on survey.steps.size

    if index >= survey.steps.size and not @has_typed { on.close() }
  }

  fn send(change: StepChange) {
    if @is_outdated {
      fail calls.invalid("This survey has changed since you began, so nothing was saved.")
    }

    @is_sending = true
    on_exit(() => @is_sending = false)
    await agenda.change_step(@decision.seen, index, change)
    await on.close()
  }

  fn save(out: Entry, back: Entry, repeat: Entry) {
    outward =
      out.reading() else fail calls.invalid("Enter the outward reading.", field: "out.number")
    step = Step { out: outward, back: back.reading(), repeat: repeat.reading() }
    await send(if @is_inserting { :insert_before(step) } else { :replace(step) })
  }

  fn remove() {
    question = "Remove step {index + 1}?"
    detail = "Each step beyond it moves one place toward the marker."
    if await dialog.confirm(question, detail, accept: "Remove it", is_destructive: true) {
      await send(:remove)
    }
  }

  <dialog.Dialog aria-label={@title} on.close={on.close()}>
    // allow(unchecked-edit): it sends the version that it showed, so it can't undo a later change.
    <form key={@is_inserting} on.input={@has_typed = true} on.submit={await save(form)}>
      <hgroup>
        <h2>{@title}</h2>
        <p>
          "From {words.distance(survey.setup.spacing, index)} to {words.distance(survey.setup.spacing, index + 1)}"
        </p>
      </hgroup>
      if @is_outdated {
        <p class="alert warning" role="alert">
          "This survey's readings have changed, so this can't be saved. Press Cancel, find the step afresh, and type it again."
        </p>
      }
      <EntryFields name="out" label="Out" toward="sea" saved={@shown?.out} usual={:fall}/>
      <EntryFields name="back" label="Back" toward="marker" saved={@shown?.back} usual={:rise}/>
      <EntryFields name="repeat" label="Repeat" toward="sea" saved={@shown?.repeat} usual={:fall}/>
      if not @is_inserting {
        <div class="row">
          <button type="button" class="link small" on.click={@is_inserting = true}>
            "Insert a step before it"
          </button>
          <button type="button" class="link small" on.click={await remove()}>
            "Remove this step"
          </button>
        </div>
      }
      <footer>
        <button type="button" on.click={on.close()}>"Cancel"</button>
        <button class="primary">"Save"</button>
      </footer>
    </form>
  </dialog.Dialog>
}

view EntryFields(name: HtmlName, label: Str, toward: Str, saved: Reading?, usual: Direction) {
  var text = if saved is some(reading) { "{reading.abs()}" } else { "" }
  var direction: Direction = match saved {
    some(reading) if reading > 0 => :rise
    some(reading) if reading < 0 => :fall
    else => usual
  }

  <div class="entry">
    <p>{label} <small class="muted">"to the {toward}"</small></p>
    <select
      name="{name}.direction"
      aria-label="{label}: rise or fall"
      value={edit @direction}
      on.change={@text = slope.without_sign(@text)}
    >
      <option value="rise">"Rise"</option>
      <option value="fall">"Fall"</option>
    </select>
    <div>
      <label class="input">
        <ReadingInput
          name="{name}.number"
          aria-label="{label} in millimeters"
          text={edit @text}
          on.sign={@direction = value}
        />
        <span>"mm"</span>
      </label>
    </div>
  </div>
}
