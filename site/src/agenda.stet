// Which reading a volunteer is asked for next, given the repeats that they've put off.
import calls { Seen }
import ../../share/profile
import ../../src/corrections { StepChange }
import ../../src/surveys { FullSurvey, Version }
import ./moved_steps { Numbering, Place }

pub helper agenda_of(survey: FullSurvey) {
  var last = survey
  var numbering = Numbering { began_at: survey.version.revision }
  var put_off = List<Place>()

  // A repeat that's put off is asked for once there's nothing else to measure.
  live places = survey.wanted.map(slot => Place { slot, numbering: @numbering })
  pub live next = @places.first_where(place => not @put_off.has(place)) else @places.first()

  task follow_survey {
    restart on survey.version

    if not moved_steps.keeps_numbers(@last, survey) {
      @numbering = Numbering { began_at: survey.version.revision }
    }

    @last = survey

    // If a step is settled and later disagrees again, nobody has put that repeat off.
    unmeasured = profile.still_to_measure(survey.steps, survey.tolerance)
    @put_off.retain(place => place.numbering == @numbering and unmeasured.has(place.slot))
  }

  pub fn put_off_next() {
    if @next is some(place) { @put_off.push(place) }
  }

  // Saves a correction. Only for these is it known where each step has gone.
  pub fn change_step(seen: Seen<Version>, index: Int, change: StepChange) {
    moved = @put_off.filter_map(place => place.moved_by(change, index, seen.value))
    await Server.corrections.change_step(seen, index, change)
    if change is not :replace(_) { @put_off.extend(moved) }
  }
}
