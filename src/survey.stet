// One walk along a line and back, as it's saved, and the ways in which it moves on. Each of those
// returns the changed survey, or fails with a reason for the person. Who may ask is in access.stet.
import calls
import time
import server/private_rows { Private }
import server/store
import ../share/profile { Reading, Slot, Step, Steps }
import ../share/units { Tolerance }

pub type Day = time.Date where it.year >= 1900, "Enter a date in 1900 or later."
pub type Notes = Text where it.char_count() <= 2_000, "Keep the notes to 2,000 characters."

pub data Details { day: Day, notes: Notes = "" }

// The server doesn't know where the beach is, and the earliest zone is 14 hours ahead of UTC.
pub fn Details.check_day(self, now: Moment) {
  if @day > time.date(now + 14h) {
    fail calls.invalid("That day hasn't come yet.", field: "day")
  }
}

pub type Stage = walking_out | walking_back | handed_in | accepted

// A scientist's latest decision. It has a message if that was to send the survey back.
pub data Review { scientist_id: Text, at: Moment, message: Notes = "" }

pub data Survey {
  line_id: Text,
  tolerance: Tolerance,  // the line's, when the survey was started
  details: Details,
  steps: Steps = [],
  stage: Stage = :walking_out,
  review: Review? = none,
  revision: Int = 1,  // This goes up at each change, so that a screen that's behind can be refused.
} where stage is :walking_out | :walking_back or profile.is_complete(steps, tolerance)

// A saved survey's owner is its volunteer.
pub data Indexes { line: store.Index<Text>, volunteer: store.Index<Text>, stage: store.Index<Text> }

pub Indexes is store.Indexes<Text, Private<Survey>> {
  fn add_keys(edit self, _id: Text, stored: Private<Survey>) {
    line_id = copy stored.read_for_index(@line).line_id
    @line.add(line_id)
    stage = stored.read_for_index(@stage).stage
    @stage.add(stage.name)
    @volunteer.add(stored.owner)
  }
}

// The readings that the volunteer is being asked for, with the nearest first.
pub fn Survey.wanted(self) -> List<Slot> {
  if @stage is not :walking_out { return profile.still_to_measure(@steps, @tolerance) }
  if @steps.size < profile.most_steps { [Slot { leg: :out, index: @steps.size }] } else { [] }
}

// The stage in more detail, for people to read.
pub type Progress =
  | walking_out
  | walking_back
  | needs_repeats
  | ready
  | sent_back
  | handed_in
  | accepted

pub fn Survey.progress(self) -> Progress {
  match @stage {
    :walking_out => :walking_out
    :walking_back if @steps.any(step => step.back is none) => :walking_back
    :walking_back if not profile.is_complete(@steps, @tolerance) => :needs_repeats
    :walking_back => if @review is none { :ready } else { :sent_back }
    :handed_in => :handed_in
    :accepted => :accepted
  }
}

// This only fills a slot that's wanted, so it can't overwrite a reading.
pub fn Survey.with_reading(self, slot: Slot, reading: Reading) -> Survey {
  if not @wanted().has(slot) { fail calls.invalid("That reading isn't needed now.") }
  var steps: List<Step> = @steps
  match slot.leg {
    :out => steps.push(Step { out: reading })
    :back => steps[slot.index].back = reading
    :repeat => steps[slot.index].repeat = reading
  }

  @with_steps(steps)
}

// A survey that was handed in stays so, unless there's now something left to measure.
pub fn Survey.with_steps(self, new_steps: [Step]) -> Survey {
  steps = Steps.of(new_steps)
    else fail calls.invalid("A survey can't have more than {profile.most_steps} steps.")

  stage: Stage = if steps.is_empty() or @stage is :walking_out {
    :walking_out
  } else if @stage is :handed_in and profile.is_complete(steps, @tolerance) {
    :handed_in
  } else {
    :walking_back
  }

  Survey { ..self, steps, stage }
}

pub fn Survey.turned_back(self) -> Survey {
  if @stage is not :walking_out { fail calls.invalid("You've already turned back.") }
  if @steps.is_empty() {
    fail calls.invalid("Measure at least one step before you turn back.")
  }

  Survey { ..self, stage: :walking_back }
}

// For someone who turned back too soon.
pub fn Survey.walking_on(self) -> Survey { Survey { ..self, stage: :walking_out } }

pub fn Survey.handed_in(self) -> Survey {
  if not profile.is_complete(@steps, @tolerance) {
    fail calls.invalid("Finish the walk back, and take every repeat, before you hand this in.")
  }

  Survey { ..self, stage: :handed_in }
}
