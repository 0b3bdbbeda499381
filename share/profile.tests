test "heights are running sums from the marker, with a repeat in place of its outward reading" {
  steps = [
    Step { out: 35, back: -999 },
    Step { out: -210, back: 120, repeat: -118 },
    Step { out: -1 },
    Step { out: 400, repeat: 0 },
  ]

  expect heights(steps) == [0, 35, -83, -84, -84]
  expect heights([]) == [0]
}

test "the longest and steepest survey is summed exactly" {
  steps = List.filled(most_steps, Step { out: -largest_reading })
  expect heights(steps).last() == -2_500_000
}

test "a repeat is asked for just past the tolerance, on either side" {
  expect Step { out: -100, back: each(80, 100, 120) }.check(20) is :agrees
  expect Step { out: -100, back: each(79, 121) }.check(20) is :needs_repeat
  expect Step { out: -100 }.check(20) is :unchecked
  expect Step { out: -100, back: 300, repeat: -5 }.check(20) is :repeated
}

test "a fall that's entered as a fall both ways is caught" {
  expect Step { out: -100, back: -100 }.disagreement() == 200
}

test "a repeat is doubtful only if it bears out neither reading" {
  expect not Step { out: -100, back: 200, repeat: each(-80, -120, -180, -220) }.is_doubtful(20)
  expect Step { out: -100, back: 200, repeat: each(-79, -150, -221, 200) }.is_doubtful(20)
  expect not Step { out: -100, back: 200 }.is_doubtful(20)
}

test "a survey is complete once every step agrees or has been repeated" {
  (agreed, repeated) = (Step { out: 5, back: -5 }, Step { out: 5, back: 90, repeat: -90 })
  expect is_complete([agreed, repeated], 20)
  expect not is_complete([], 20)
  expect not is_complete([agreed, Step { out: 5, back: 90 }], 20)
  expect not is_complete([Step { out: 5, repeat: 5 }, agreed], 20)
}

test "the closing error counts repeats, and waits for the whole walk back" {
  expect closing_error([Step { out: -50, back: 54 }, Step { out: 9, back: 90, repeat: -91 }]) == 3
  expect closing_error([Step { out: -50 }, Step { out: 9, back: -9 }]) is none
  expect closing_error([]) is none
}

test "a closing error suggests drift just past the tolerance times the root of the steps" {
  // The roots of 30 and 500 aren't whole, so those limits are 109.5 and 11,180.3 mm.
  (tolerance, step_count, limit) = each((20, 1, 20), (20, 4, 40), (20, 30, 109), (500, 500, 11_180))
  sign = each(1, -1)
  expect not suggests_drift(sign * limit, tolerance, step_count)
  expect suggests_drift(sign * (limit + 1), tolerance, step_count)
}

expect suggests_drift(2 * most_steps * largest_reading, 500, most_steps)

test "what's still to measure runs from the sea to the marker" {
  steps = [Step { out: 1 }, Step { out: 1, back: 50 }, Step { out: 1, back: -1 }]
  expect still_to_measure(steps, 20)
    == [Slot { leg: :repeat, index: 1 }, Slot { leg: :back, index: 0 }]
}
