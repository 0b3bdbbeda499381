// One walk along a line and back, as it's saved, and the ways in which it moves on. Each of those
// returns the changed survey, or fails with a reason for the person. Who may ask is in access.stet.
import calls
import time
import server/private_rows { Private }
import server/store
import ../share/profile { Reading, Slot, Step, Steps }
import ../share/units { Tolerance }

pub type Day = time.Date where it.year >= 1900, "Enter a date in 1900 or later."
pub type Notes = Text where it.char_count() <= 2_000, "Keep the notes to 2,000 characters."

pub data Details { day: Day, notes: Notes = "" }

pub spec fn Details.has_come(self, now: Moment) -> Bool { @day <= time.date(now + 14h) }

// The server doesn't know where the beach is, and the earliest zone is 14 hours ahead of UTC.
pub fn Details.check_day(self, now: Moment) {
  if @day > time.date(now + 14h) {
    fail calls.invalid("That day hasn't come yet.", field: "day")
  }
}

pub type Stage = walking_out | walking_back | handed_in | accepted

// A scientist's latest decision. It has a message if that was to send the survey back.
pub data Review { scientist_id: Text, at: Moment, message: Notes = "" }

pub type AsideReason = Text
  where not it.is_blank() and it.char_count() <= 500, "Say why, in up to 500 characters."

// A scientist's decision that an accepted survey shouldn't count.
pub data Aside { scientist_id: Text, at: Moment, reason: AsideReason }

pub data Survey {
  line_id: Text,
  tolerance: Tolerance,  // the line's, when the survey was started
  details: Details,
  steps: Steps = [],
  stage: Stage = :walking_out,
  review: Review? = none,
  revision: Int = 1,  // This goes up at each change, so that a screen that's behind can be refused.
  aside: Aside? = none,
}
  where (stage is :walking_out | :walking_back or profile.is_complete(steps, tolerance))
    and (aside is none or stage is :accepted)

// Whether trends, cards and other surveys' changes go by this one.
pub fn Survey.counts(self) -> Bool { @stage is :accepted and @aside is none }

// How many surveys one volunteer may have that aren't accepted. Anyone can join, and a scientist's
// screens have to load them all.
pub const most_unaccepted = 200

// A saved survey's owner is its volunteer.
pub data Indexes {
  line: store.Index<Text>,
  volunteer: store.Index<Text>,
  stage: store.Index<Text>,
  unaccepted: store.Index<Text>,  // by volunteer
}

pub Indexes is store.Indexes<Text, Private<Survey>> {
  fn add_keys(edit self, _id: Text, stored: Private<Survey>) {
    line_id = copy stored.read_for_index(@line).line_id
    @line.add(line_id)
    stage = stored.read_for_index(@stage).stage
    @stage.add(stage.name)
    @volunteer.add(stored.owner)
    if stage != :accepted { @unaccepted.add(stored.owner) }
  }
}

// The claims below go by these three, which are written from the rules and share no code with them.

spec fn Survey.is_repeat_due(self, step: Step) -> Bool {
  step.repeat is none and step.back is some(back) and (step.out + back).abs() > @tolerance
}

pub spec fn Survey.is_fully_measured(self) -> Bool {
  @steps.size > 0 and every step in @steps { step.back is not none and not @is_repeat_due(step) }
}

pub spec fn Survey.asks_for(self, slot: Slot) -> Bool {
  if @stage is :walking_out { return slot.leg is :out and slot.index == @steps.size < 500 }
  step = @steps.get(slot.index) else return false
  (slot.leg is :back and step.back is none) or (slot.leg is :repeat and @is_repeat_due(step))
}

// The readings that the volunteer is being asked for, with the nearest first.
pub fn Survey.wanted(self) -> List<Slot> {
  claim every slot: Slot { result.has(slot) == @asks_for(slot) }
  claim every i in 1..result.size { result[i - 1].index > result[i].index }

  // A volunteer on the way back is never stuck, with nothing to measure and unable to hand it in.
  claim if @stage is :walking_back and @steps.size > 0 { result.is_empty() == @is_fully_measured() }

  if @stage is not :walking_out { return profile.still_to_measure(@steps, @tolerance) }
  if @steps.size < profile.most_steps { [Slot { leg: :out, index: @steps.size }] } else { [] }
}

// The stage in more detail, for people to read.
pub type Progress =
  | walking_out
  | walking_back
  | needs_repeats
  | ready
  | sent_back
  | handed_in
  | accepted
  | set_aside

pub fn Survey.progress(self) -> Progress {
  spec is_walked_back = every step in @steps { step.back is not none }
  claim match result {
    :walking_out => @stage is :walking_out
    :walking_back => @stage is :walking_back and not is_walked_back
    :needs_repeats => @stage is :walking_back and is_walked_back and not @is_fully_measured()
    :ready => @stage is :walking_back and @is_fully_measured() and @review is none
    :sent_back => @stage is :walking_back and @is_fully_measured() and @review is not none
    :handed_in => @stage is :handed_in and @is_fully_measured()
    :accepted => @stage is :accepted and @is_fully_measured() and @aside is none
    :set_aside => @stage is :accepted and @is_fully_measured() and @aside is not none
  }

  match @stage {
    :walking_out => :walking_out
    :walking_back if @steps.any(step => step.back is none) => :walking_back
    :walking_back if not profile.is_complete(@steps, @tolerance) => :needs_repeats
    :walking_back => if @review is none { :ready } else { :sent_back }
    :handed_in => :handed_in
    :accepted => if @aside is none { :accepted } else { :set_aside }
  }
}

pub spec fn Survey.reading_at(self, slot: Slot) -> Reading? {
  step = try @steps.get(slot.index)
  match slot.leg {
    :out => some(step.out)
    :back => step.back
    :repeat => step.repeat
  }
}

// This only fills a slot that's wanted, so it can't overwrite a reading.
pub fn Survey.with_reading(self, slot: Slot, reading: Reading) -> Survey {
  claim succeeds == @asks_for(slot)
  claim if succeeds {
    result.reading_at(slot) == reading and every other: Slot {
      other == slot or result.reading_at(other) == @reading_at(other)
    }
  }

  claim if succeeds { result == Survey { ..self, steps: result.steps } }

  // No reading is ever lost.
  claim if succeeds { @reading_at(slot) is none }

  if not @wanted().has(slot) { fail calls.invalid("That reading isn't needed now.") }
  var steps: List<Step> = @steps
  match slot.leg {
    :out => steps.push(Step { out: reading })
    :back => steps[slot.index].back = reading
    :repeat => steps[slot.index].repeat = reading
  }

  @with_steps(steps)
}

// A survey that was handed in stays so, unless there's now something left to measure.
pub fn Survey.with_steps(self, new_steps: [Step]) -> Survey {
  claim succeeds == (new_steps.size <= 500)
  claim if succeeds {
    result.steps == new_steps
      and result == Survey { ..self, steps: result.steps, stage: result.stage }
  }

  claim if succeeds {
    (result.stage is :handed_in) == (@stage is :handed_in and result.is_fully_measured())
      and (result.stage is :walking_out) == (@stage is :walking_out or new_steps.is_empty())
      and result.stage is not :accepted
  }

  steps = Steps.of(new_steps)
    else fail calls.invalid("A survey can't have more than {profile.most_steps} steps.")

  stage: Stage = if steps.is_empty() or @stage is :walking_out {
    :walking_out
  } else if @stage is :handed_in and profile.is_complete(steps, @tolerance) {
    :handed_in
  } else {
    :walking_back
  }

  Survey { ..self, steps, stage }
}

pub fn Survey.turned_back(self) -> Survey {
  claim succeeds == (@stage is :walking_out and @steps.size > 0)
  claim if succeeds { result == Survey { ..self, stage: :walking_back } }

  if @stage is not :walking_out { fail calls.invalid("You've already turned back.") }
  if @steps.is_empty() {
    fail calls.invalid("Measure at least one step before you turn back.")
  }

  Survey { ..self, stage: :walking_back }
}

// For someone who turned back too soon.
pub fn Survey.walking_on(self) -> Survey { Survey { ..self, stage: :walking_out } }

pub fn Survey.handed_in(self) -> Survey {
  claim succeeds == @is_fully_measured()
  claim if succeeds { result == Survey { ..self, stage: :handed_in } }

  if not profile.is_complete(@steps, @tolerance) {
    fail calls.invalid("Finish the walk back, and take every repeat, before you hand this in.")
  }

  Survey { ..self, stage: :handed_in }
}
