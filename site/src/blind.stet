// What a volunteer's own screen hides on the way back, where it would sway their check. The page
// still has every reading, so this only guards against a glance.
import icons { Icon }
import ../../src/surveys { FullSurvey }

fn is_on(survey: FullSurvey) -> Bool { survey.may_correct and survey.progress is :walking_back }

// Whether to hide a step's readings toward the sea, and the height of its seaward pole.
pub fn hides_step(survey: FullSurvey, index: Int) -> Bool {
  is_on(survey) and survey.steps.get(index) is some(step) and step.back is none
}

// This stands in for a figure.
pub view Hidden() { <span class="muted">"Hidden"</span> }

pub view Note(survey: FullSurvey) {
  if is_on(survey) {
    <p class="note muted">
      <Icon name={icons.eye_off}/>
      <span>
        "Each step's figures are hidden until you've walked it back, so they can't sway your check."
      </span>
    </p>
  }
}
