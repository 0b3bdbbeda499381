// One survey's profile, with the steps that need attention picked out.
import ../../share/profile { Slot, Step }
import ../../share/units
import ../../src/surveys { FullSurvey }
import ./blind { Hidden }
import ./ground
import ./plot { LinePlot, Mark, Readout }
import ./words

// The volunteer's poles are drawn at the `next` reading.
pub view ProfileChart(survey: FullSurvey, next: Slot?) {
  live spacing = survey.setup.spacing
  live heights = profile.heights(survey.steps)
  live points = ground.points(@heights, @spacing)

  // The walk out gets room to grow into, so that the chart doesn't jump at each of its first steps.
  live scale =
    ground.scale_for([@heights], @spacing, if survey.progress is :walking_out { 10 } else { 1 })
  var pointed: Int? = none

  <figure class="card chart">
    <LinePlot
      label="The beach's profile"
      scale={@scale}
      spacing={@spacing}
      on.point={@pointed = value.map(x => ground.nearest_pole(x, @spacing))}
    >
      view shapes() {
        <polygon class="sand" points={@scale.area(@points, @scale.y.low)}/>
        <polyline class="surface" points={@scale.path(@points)}/>
        for index, step in survey.steps key index {
          check = step.check(survey.tolerance)
          if check is not :agrees {
            <polyline class="step {check.name}" points={@scale.path(@points[index..index + 2])}/>
          }
        }
      }
      view marks() {
        <Mark class="marker" scale={@scale} at={@points[0]}/>
        if next is some(slot) {
          for pole in @points[slot.index..min(slot.index + 2, @points.size)] key pole.x {
            <Mark class="pole" scale={@scale} at={pole}/>
          }
        }
        if @pointed is some(pole) and @points.get(pole) is some(point) {
          <Mark class="dot" scale={@scale} at={point}/>
          <Readout scale={@scale} x={point.x}>
            <b>"{words.distance(@spacing, pole)} out"</b>
            if blind.hides_step(survey, pole - 1) {
              <Hidden/>
            } else {
              <span>{words.millimeters(point.y)}</span>
            }
          </Readout>
        }
      }
    </LinePlot>
    <Legend steps={survey.steps} tolerance={survey.tolerance}/>
  </figure>
}

view Legend(steps: [Step], tolerance: units.Tolerance) {
  <figcaption class="legend">
    for check in profile.Check.all if steps.any(step => step.check(tolerance) == check) {
      <span><i class="swatch {check.name}"></i>{words.check_label(check)}</span>
    }
    <span class="end">"Heights are stretched to show the slope."</span>
  </figcaption>
}
