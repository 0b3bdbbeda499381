// From pole readings to a beach profile, and the check against the walk back.
import ./units { Tolerance }

pub const largest_reading = 5_000
pub const most_steps = 500

// How many millimeters the ground rises in the direction of walking. A fall is negative.
pub type Reading = Int where -largest_reading <= it <= largest_reading

// One pole's length of a line. `out` and `repeat` are read toward the sea, and `back` toward the
// marker.
pub data Step { out: Reading, back: Reading? = none, repeat: Reading? = none }

// A survey's steps, from the marker to the sea.
pub type Steps = List<Step> where it.size <= most_steps

// The reading that the profile is drawn from.
pub fn Step.rise(self) -> Reading { @repeat else @out }

// The height of each pole above the marker, beginning with the marker itself.
pub fn heights(steps: [Step]) -> List<Int> {
  claim result.size == steps.size + 1
  claim every i in 0..=steps.size {
    result[i] == steps[..i].sum(step => if step.repeat is some(repeat) { repeat } else { step.out })
  }

  var profile: List<Int> = [0], height = 0
  for step in steps {
    height += step.rise()
    profile.push(height)
  }

  profile
}

// The walk back is only a check, so no mistake in it can bend the profile.
pub proof fn walk_back_changes_no_height(steps: [Step], others: [Step]) {
  require steps.size == others.size
  require every i in 0..steps.size {
    steps[i].out == others[i].out and steps[i].repeat == others[i].repeat
  }

  claim heights(steps) == heights(others)
}

// A fall on the way out is a rise on the way back, so two readings that agree add up to 0.
pub fn Step.disagreement(self) -> Int? { (@out + try @back).abs() }

pub type Check = unchecked | agrees | needs_repeat | repeated

pub fn Step.check(self, tolerance: Tolerance) -> Check {
  claim (result is :needs_repeat)
    == (@repeat is none and @back is some(read) and not (-tolerance <= @out + read <= tolerance))
  claim (result is :unchecked) == (@back is none)

  disagreement = @disagreement() else return :unchecked
  if @repeat is not none { return :repeated }
  if disagreement > tolerance { :needs_repeat } else { :agrees }
}

// A repeat that bears out neither reading still counts, but the scientist should look at it.
pub fn Step.is_doubtful(self, tolerance: Tolerance) -> Bool {
  (some(repeat), some(back)) = (@repeat, @back) else return false
  (repeat - @out).abs() > tolerance and (repeat + back).abs() > tolerance
}

// Whether there's nothing left to measure.
pub fn is_complete(steps: [Step], tolerance: Tolerance) -> Bool {
  claim result
    == (steps.size > 0 and every step in steps {
      step.back is some(back) and (step.repeat is not none or (step.out + back).abs() <= tolerance)
    })

  not steps.is_empty() and steps.all(step => step.check(tolerance) is :agrees | :repeated)
}

// Adding up the walk back should bring the volunteer to the marker's own height. This is how far
// above it they end, once every step has been walked back.
pub fn closing_error(steps: [Step]) -> Int? {
  claim (result is none) == (steps.is_empty() or any step in steps { step.back is none })
  claim if result is some(error) {
    error == steps.sum(step => (step.repeat else step.out) + (step.back else 0))
  }

  if steps.is_empty() { return none }
  var height = 0
  for step in steps { height += step.rise() + try step.back }
  height
}

// Chance errors add up as the square root of the number of steps, so a closing error beyond that
// many tolerances suggests a steady one. Comparing the squares keeps this exact.
pub fn suggests_drift(error: Int, tolerance: Tolerance, step_count: Size) -> Bool {
  claim every root: Size {
    if root * root == step_count { result == (error.abs() > tolerance * root) }
  }

  // Erring the same way by the whole tolerance at each step asks for no repeat, but is noticed
  // here.
  claim if step_count > 1 and error.abs() >= tolerance * step_count { result }

  // An error that one step alone would be allowed raises no alarm.
  claim if step_count > 0 and error.abs() <= tolerance { not result }

  error * error > tolerance * tolerance * step_count
}

pub type Leg = out | back | repeat

// The place for one reading. `index` counts the steps from 0, at the marker.
pub data Slot { leg: Leg, index: Int }

// The readings that the walk back still needs, in the order that the volunteer comes to them. So a
// repeat is asked for while the poles are still in place.
pub fn still_to_measure(steps: [Step], tolerance: Tolerance) -> List<Slot> {
  claim every index, step in steps {
    result.has(Slot { leg: :repeat, index }) == (step.check(tolerance) is :needs_repeat)
      and result.has(Slot { leg: :back, index }) == (step.back is none)
  }

  claim every slot in result { 0 <= slot.index < steps.size and slot.leg != :out }
  claim every i in 1..result.size { result[i - 1].index > result[i].index }

  var slots = List<Slot>()
  for index, step in reverse steps {
    match step.check(tolerance) {
      :unchecked => slots.push(Slot { leg: :back, index })
      :needs_repeat => slots.push(Slot { leg: :repeat, index })
      :agrees | :repeated => {}
    }
  }

  slots
}
