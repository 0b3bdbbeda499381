// A step is only known by its number, which another takes when one is put in or removed. Three
// parts of a survey's screen hold on to a number, and each gives it up at a different point:
//
// - A correction does at any change to the readings, since saving it replaces a whole step, and
//   would undo that change. It watches the steps, with `unchanged`.
// - The note of the last reading does when the number of steps changes. It has to last through a
//   correction of that reading, and saves nothing itself. It watches that number, with `unchanged`.
// - A typed reading and a repeat that's put off have to last while the walk goes on, so neither of
//   those tests would do. They hold a `Place`, which is given up unless its number is sure to be
//   good.
import ../../share/profile { Slot }
import ../../src/corrections { StepChange }
import ../../src/surveys { FullSurvey, Version }

// Watches a value. Once that has changed, it doesn't help that it changes back, since a removal and
// an insertion can undo each other and still have moved the steps between them.
pub helper unchanged<T: Owned + Copy + Equal>(value: T) {
  var expected: T? = value
  pub live holds = @expected == value

  task give_up_for_good {
    restart on value

    if not @holds { @expected = none }
  }

  // Starts over, from a value that the screen may not have been sent yet.
  pub fn restart_from(new_value: T) { @expected = new_value }
}

// One way of numbering a survey's steps. It's known by the revision at which it began.
pub data Numbering { began_at: Int }

// Two that are equal are for the same reading of the same step.
pub data Place { slot: Slot, numbering: Numbering }

// Whether every step is sure to have the number that it had. One change that leaves as many steps
// moves none, and nor does a reading at the sea end. After several, there's no telling.
pub fn keeps_numbers(before: FullSurvey, after: FullSurvey) -> Bool {
  if after.version.revision > before.version.revision + 1 { return false }
  if after.steps.size == before.steps.size { return true }
  after.steps.last() is some(added) and added.back is none and after.steps == before.steps + [added]
}

// Where this is once a step is put in or removed at `changed`, or none if its own step was removed.
pub fn Place.moved_by(self, change: StepChange, changed: Int, version: Version) -> Place? {
  index = match change {
    :insert_before(_) if @slot.index >= changed => @slot.index + 1
    :remove if @slot.index == changed => return none
    :remove if @slot.index > changed => @slot.index - 1
    else => @slot.index
  }

  // A change to `version` is saved as the very next revision, so that's where its numbering begins.
  // If the screen is first sent a later one, it starts another numbering, and this is given up.
  Place { slot: Slot { ..@slot, index }, numbering: Numbering { began_at: version.revision + 1 } }
}
