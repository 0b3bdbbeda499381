import ../share/profile { Leg }
import ./shore { day }

fn started(tolerance: Tolerance = 20) -> Survey {
  Survey { line_id: "north", tolerance, details: Details { day: day("2027-03-01") } }
}

// Gives each reading to the first slot that's wanted.
fn after(take survey: Survey, readings: [Reading]) -> Survey {
  for reading in readings { survey = survey.with_reading(survey.wanted()[0], reading) }
  survey
}

test "readings fill the way out, and then the way back, with a repeat where it's needed" {
  survey = after(after(started(), [-10, -200, -30]).turned_back(), [31, 100, -102, 9])
  expect survey.steps == [
    Step { out: -10, back: 9 },
    Step { out: -200, back: 100, repeat: -102 },
    Step { out: -30, back: 31 },
  ]
  expect survey.wanted().is_empty() and survey.handed_in().stage is :handed_in
}

test "a reading that isn't wanted is refused" {
  going_out = after(started(), [-10, -20])
  expect going_out.with_reading(Slot { leg: :out, index: each(-1, 1, 3) }, 5) fails _
  expect going_out.with_reading(Slot { leg: :back, index: 1 }, 5) fails _

  coming_back = after(going_out.turned_back(), [20])
  expect coming_back.with_reading(Slot { leg: :out, index: 2 }, 5) fails _
  expect coming_back.with_reading(Slot { leg: each(Leg.back, Leg.repeat), index: 1 }, 5) fails _
}

test "nothing is wanted past the longest survey, which can still turn back" {
  longest = started().with_steps(List.filled(profile.most_steps, Step { out: -1 }))
  expect longest.wanted().is_empty() and longest.turned_back().wanted().size == profile.most_steps
  expect longest.with_steps(longest.steps + [Step { out: -1 }]) fails _
}

test "a survey can't turn back at the marker, or be handed in with something left to measure" {
  expect started().turned_back() fails _
  expect started().handed_in() fails _
  turned = after(started(), [-10, -20]).turned_back()
  expect after(turned, [20]).handed_in() fails _
  expect after(turned, [20, 90]).handed_in() fails _
}

test "someone who walks on keeps the readings that they took on the way back" {
  coming_back = after(after(started(), [-10, -20]).turned_back(), [20])
  survey = after(coming_back.walking_on(), [-30]).turned_back()
  expect survey.wanted() == [Slot { leg: :back, index: 2 }, Slot { leg: :back, index: 0 }]
}

test "a correction takes a survey back from the scientist only if it leaves work to do" {
  survey = after(after(started(), [-10]).turned_back(), [10]).handed_in()
  expect survey.with_steps([Step { out: -12, back: 10 }]).stage is :handed_in
  expect survey.with_steps([Step { out: -120, back: 10 }]).stage is :walking_back
  expect survey.with_steps([]).stage is :walking_out
}

test "a repeat is asked for just past the survey's own tolerance, however tight or loose" {
  (tolerance, side) = (each(1, 5, 50, 500), each(-1, 1))
  turned = after(started(tolerance), [-1_000]).turned_back()
  agreed = after(turned, [1_000 + side * tolerance])
  expect agreed.wanted().is_empty() and agreed.progress() is :ready
  expect agreed.handed_in().with_steps(agreed.steps).stage is :handed_in

  disagreed = after(turned, [1_000 + side * (tolerance + 1)])
  expect disagreed.wanted() == [Slot { leg: :repeat, index: 0 }]
  expect disagreed.progress() is :needs_repeats
  expect disagreed.handed_in() fails _
  expect agreed.handed_in().with_steps(disagreed.steps).stage is :walking_back
}
