// Which reading a volunteer is asked for next, given the repeats that they've put off.
import calls { Seen }
import ../../share/profile { Slot }
import ../../src/corrections { StepChange }
import ../../src/surveys { FullSurvey, Version }

// A step is only known by its number, which another may take. So this also has the revision at
// which that numbering began, and two that are equal are for the same step.
pub data Place { slot: Slot, numbering: Int }

pub helper agenda_of(survey: FullSurvey) {
  var last = survey
  var numbering = survey.version.revision
  var put_off = List<Place>()

  // A repeat that's put off is asked for once there's nothing else to measure.
  live places = survey.wanted.map(slot => Place { slot, numbering: @numbering })
  pub live next = @places.first_where(place => not @put_off.has(place)) else @places.first()

  task follow_survey {
    restart on survey.version

    if not keeps_numbers(@last, survey) { @numbering = survey.version.revision }
    @last = survey

    // If a step is settled and later disagrees again, nobody has put that repeat off.
    unmeasured = profile.still_to_measure(survey.steps, survey.tolerance)
    @put_off.retain(place => place.numbering == @numbering and unmeasured.has(place.slot))
  }

  pub fn put_off_next() {
    if @next is some(place) { @put_off.push(place) }
  }

  // Saves a correction. Only for these is it known where each step has gone.
  pub fn change_step(seen: Seen<Version>, index: Int, change: StepChange) {
    moved = @put_off.filter_map(place => some(Place {
      slot: Slot { ..place.slot, index: try new_index(place.slot.index, index, change) },
      numbering: seen.value.revision + 1,
    }))

    await Server.corrections.change_step(seen, index, change)
    if change is not :replace(_) { @put_off.extend(moved) }
  }
}

// Whether every step is sure to have the number that it had. One change that leaves as many steps
// moves none, and nor does a reading at the sea end. After several, there's no telling.
fn keeps_numbers(before: FullSurvey, after: FullSurvey) -> Bool {
  if after.version.revision > before.version.revision + 1 { return false }
  if after.steps.size == before.steps.size { return true }
  after.steps.last() is some(added) and added.back is none and after.steps == before.steps + [added]
}

// Where the step at `index` is after a change at `changed`, or none if it was removed.
fn new_index(index: Int, changed: Int, change: StepChange) -> Int? {
  match change {
    :insert_before(_) if index >= changed => index + 1
    :remove if index == changed => none
    :remove if index > changed => index - 1
    else => index
  }
}
