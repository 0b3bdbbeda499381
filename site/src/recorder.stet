// The panel that leads a volunteer along the line, one reading at a time.
import calls { Seen }
import icons { Icon }
import widgets/toasts
import ../../share/profile { Leg, Slot }
import ../../src/fieldwork
import ../../src/surveys { FullSurvey, Version }
import ./blind
import ./moved_steps { Place }
import ./slope { Direction, TypedNumber }
import ./typing { PanelInput, typing_at }
import ./words

pub view Recorder(survey: FullSurvey, next: Place?, on.put_off, on.correct: Int) {
  // If another device moves the survey on, what was typed here may be for a different step.
  live decision = calls.deciding_on(survey.version)

  // Once a step has been put in or removed, this slot may hold a different reading.
  var last_saved: Slot? = none
  live step_count = moved_steps.unchanged(survey.steps.size)

  fn remember(slot: Slot) {
    @last_saved = slot
    @step_count.restart_from(max(survey.steps.size, slot.index + 1))  // It may have added a step.
  }

  <div class="card stack panel recorder" tabindex="-1">
    if next is some(place) {
      <Prompt survey={survey} slot={place.slot}/>
      <ReadingForm
        survey={survey}
        place={place}
        seen={@decision.seen}
        on.save={remember(value)}
        on.put_off={on.put_off()}
      />
    } else if survey.progress is :walking_out {
      <h2>"That's as far as a survey can go"</h2>
      <button class="primary" on.click={await Server.fieldwork.turn_back(@decision.seen)}>
        "Turn back here"
      </button>
    } else {
      <HandIn seen={@decision.seen}/>
    }
    if @last_saved is some(slot) and @step_count.holds {
      <LastSaved survey={survey} slot={slot} on.correct={on.correct(slot.index)}/>
    }
    if survey.progress is not :walking_out {
      <button class="link small" on.click={await Server.fieldwork.walk_on(@decision.seen)}>
        "Add steps at the sea end"
      </button>
    }
  </div>
}

table leg_title(leg: Leg) -> Str {
  :out    => "Walking out"
  :back   => "Walking back"
  :repeat => "Please repeat"
}

// This leaves out the outward reading on the way back, where it would sway the check.
view Prompt(survey: FullSurvey, slot: Slot) {
  live near = words.distance(survey.setup.spacing, slot.index)
  live far = words.distance(survey.setup.spacing, slot.index + 1)

  <div class="prompt" role="status">
    <p class="eyebrow" class.warning={slot.leg is :repeat}>
      "{leg_title(slot.leg)} · step {slot.index + 1}"
    </p>
    <h2>
      if slot.leg is :back { "From {@far} to {@near}" } else { "From {@near} to {@far}" }
    </h2>
    if slot.leg is :repeat and survey.steps.get(slot.index)?.disagreement() is some(gap) {
      <p class="alert warning">
        "Your two readings are {gap.with_commas()} mm apart, and this survey allows {survey.tolerance} mm. Measure the step once more, toward the sea."
      </p>
    } else {
      <p class="muted">
        "Toward the {if slot.leg is :back { "marker" } else { "sea" }}, does the ground rise or fall?"
      </p>
    }
  </div>
}

view ReadingForm(survey: FullSurvey, place: Place, seen: Seen<Version>, on.save: Slot, on.put_off) {
  // A beach mostly keeps its slope, so a choice lasts for as long as the leg does.
  var chosen = Map<Leg, Direction>()
  live direction = @chosen.get(place.slot.leg) else usual_direction(place.slot.leg)

  var text = ""
  live typing = typing_at(place)
  live has_typed = not @text.is_empty()

  fn choose(new_direction: Direction) {
    @chosen[place.slot.leg] = new_direction
    @text = slope.without_sign(@text)
    Window.focus("reading")
  }

  fn save(number: TypedNumber) {
    if not @typing.is_for(place) {
      fail calls.invalid(
        "What's asked for has changed since you typed this. Check the step, and type its reading afresh.",
        field: "number",
      )
    }

    sent = @direction
    @typing.begin_save()
    on_exit(() => @typing.end_save())
    await Server.fieldwork.record(seen, place.slot, slope.reading(sent, number)) catch error {
      // If it's still there to be tried again, it keeps its direction, whatever was pressed since.
      if @typing.is_for(place) { @chosen[place.slot.leg] = sent }
      fail error
    }

    @text = ""
    on.save(place.slot)
  }

  <div class="stack entering">
    // These are outside the form, which would drop a choice that's made for the next reading.
    <DirectionButtons chosen={@direction} on.choose={choose(value)}/>

    // allow(unchecked-edit): the field starts blank, and only fills a slot that has no reading.
    <form
      on.submit={
        Window.focus("reading")  // This keeps a phone's keypad open for the next one.
        await save(form)
        form.reset()
      }
    >
      <div>
        <label class="input reading">
          <PanelInput
            id="reading"
            name="number"
            aria-label="Reading in millimeters"
            required
            text={edit @text}
            typing={@typing}
            on.sign={@chosen[place.slot.leg] = value}
            on.sign_key={choose(value)}
          />
          <span>"mm"</span>
        </label>
      </div>
      <button class="primary">"Save the reading"</button>
    </form>
  </div>

  // These wait while there's a reading to save, since they move on to another slot.
  if place.slot.leg is :out and place.slot.index > 0 {
    <button disabled={@has_typed} on.click={await Server.fieldwork.turn_back(seen)}>
      <Icon name={icons.undo_2}/>
      "Turn back at {words.distance(survey.setup.spacing, place.slot.index)}"
    </button>
  }
  if place.slot.leg is :repeat and survey.wanted.any(other => other.leg is :back) {
    <button disabled={@has_typed} on.click={on.put_off()}>"Repeat it later"</button>
  }
}

fn usual_direction(leg: Leg) -> Direction {
  if leg is :back { :rise } else { :fall }
}

view DirectionButtons(chosen: Direction, on.choose: Direction) {
  <div class="directions" role="group" aria-label="Direction">
    <button type="button" aria-pressed={chosen is :rise} on.click={on.choose(:rise)}>
      <Icon name={icons.move_up_right}/>"Rise"
    </button>
    <button type="button" aria-pressed={chosen is :fall} on.click={on.choose(:fall)}>
      <Icon name={icons.move_down_right}/>"Fall"
    </button>
  </div>
}

// A slip is easiest to put right straight away.
view LastSaved(survey: FullSurvey, slot: Slot, on.correct) {
  step = survey.steps.get(slot.index) else return
  reading = match slot.leg {
    :out => some(step.out)
    :back => step.back
    :repeat => step.repeat
  }

  if reading is some(saved) {
    what = if blind.hides_step(survey, slot.index) { "a reading" } else { slope.in_words(saved) }
    <p class="muted last-saved">
      <span>"Saved {what} for step {slot.index + 1}."</span>
      <button class="link" on.click={on.correct()}>"Correct it"</button>
    </p>
  }
}

view HandIn(seen: Seen<Version>) {
  <div class="prompt" role="status">
    <p class="eyebrow">"Back at the marker"</p>
    <h2>"Every step is checked"</h2>
    <p class="muted">
      "You can still correct a reading after you hand this in, until it's accepted."
    </p>
  </div>
  <button
    class="primary"
    on.click={
      await Server.fieldwork.hand_in(seen)
      toasts.show("Handed in. Thank you!", kind: :success)
    }
  >
    "Hand it in"
  </button>
}
