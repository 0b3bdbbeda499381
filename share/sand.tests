import ./profile { largest_reading, most_steps, Reading }

fn walked(readings: [Reading]) -> List<Step> { readings.map(out => Step { out }) }

test "a beach that lost its top and built a bar" {
  // The heights were 0, −100, −300, −600, and are now 0, −400, −200, −500, −900.
  found = compare(walked([-100, -200, -300]), walked([-400, 200, -300, -400]), 2)
  expect found.changes == [0, -300, 100, 100]

  // The profiles cross at 3.5 m. The loss is a triangle 3.5 m long and 300 mm deep. The gain is one
  // that's 0.5 m long and 100 mm high, and then a block of 2 m.
  expect found.balance == Balance { gained: 225_000, lost: 525_000 }
  expect stretches(found.changes, 2) == [
    Stretch { from: 0, to: 3_500, amount: -525_000 },
    Stretch { from: 3_500, to: 6_000, amount: 225_000 },
  ]
}

test "a survey with no steps shares only the marker" {
  found = compare([], walked([-100]), 2)
  expect found.step_count() == 0 and found.balance == Balance {}
}

test "ground that didn't change parts two stretches" {
  expect stretches([0, 10, 0, 0, 10], 1).map(it => (it.from, it.to)) == [(0, 2_000), (3_000, 4_000)]
}

test "the most different surveys that can be saved are compared without overflow" {
  rising = walked(List.filled(most_steps, largest_reading))
  falling = walked(List.filled(most_steps, -largest_reading))
  expect compare(rising, falling, 20).balance == Balance { lost: 10_000_000 * 5_000_000 / 2 }
}

// Cuts each step into slices a millimeter wide, and adds up those above and below.
fn sliced(changes: [Int], width: Int) -> (F64, F64) {
  var gained = 0.0, lost = 0.0
  for pole in 1..changes.size {
    (near, far) = (F64(changes[pole - 1]), F64(changes[pole]))
    for slice in 0..width {
      height = near + (far - near) * (F64(slice) + 0.5) / F64(width)
      if height > 0.0 { gained += height } else { lost -= height }
    }
  }

  (gained, lost)
}

test "the gain and the loss are what thin slices add up to" (earlier: List<i8>, later: List<i8>) {
  found = compare(walked(earlier.map(n => Int(n))), walked(later.map(n => Int(n))), 0.5)
  (gained, lost) = sliced(found.changes, 500)
  rounding = 1.1 * F64(found.step_count())
  expect (F64(found.balance.gained) - gained).abs() <= rounding
  expect (F64(found.balance.lost) - lost).abs() <= rounding
}

test "swapping two surveys swaps the gain and the loss" (
  a: List<Reading>,
  b: List<Reading>,
  spacing: Spacing,
) {
  (forward, backward) =
    (compare(walked(a), walked(b), spacing), compare(walked(b), walked(a), spacing))
  expect (forward.balance.gained, forward.balance.lost)
    == (backward.balance.lost, backward.balance.gained)
}

test "the stretches add up to the totals, and stay on shared ground" (
  a: List<Reading>,
  b: List<Reading>,
  spacing: Spacing,
) {
  found = compare(walked(a), walked(b), spacing)
  parts = stretches(found.changes, spacing)
  expect parts.sum(part => max(part.amount, 0)) == found.balance.gained
  expect parts.sum(part => max(-part.amount, 0)) == found.balance.lost

  var reached = 0
  for part in parts {
    expect reached <= part.from <= part.to <= units.distance(spacing, min(a.size, b.size))
    reached = part.to
  }
}

test "two stretches meet where the profiles cross, whichever is on top" {
  sign = each(1, -1)
  expect stretches([0, sign * 300, sign * -100], 2).map(it => (it.to, it.amount))
    == [(3_500, sign * 525_000), (4_000, sign * -25_000)]
}

test "each pole that changed is in a stretch that went the same way" (
  later: List<Reading>,
  spacing: Spacing,
) {
  changes = profile.heights(walked(later))
  parts = stretches(changes, spacing)
  for pole, change in changes {
    at = units.distance(spacing, pole)
    expect not parts.any(part => part.from < at < part.to and part.amount * change < 0)

    // Between two of the steepest steps, a change of 6 mm makes less than the square millimeter
    // that counts.
    if change.abs() > 6 {
      expect parts.any(part => part.from <= at <= part.to and part.amount * change > 0)
    }
  }
}

fn between(from_pole: Int, to_pole: Int) -> Zone {
  Zone { id: "z", name: "Berm", from_pole, to_pole }
}

test "a zone's heights are still summed from the marker, and both surveys have to cover it" {
  // The second step fell 100 mm farther, and the fourth made up for that twice over.
  (june, august) = (walked(List.filled(6, -100)), walked([-100, -200, -100, 100, -100, -100]))
  expect in_zone(june, august, between(0, 2), 2) == Balance { lost: 100_000 }
  expect in_zone(june, august, between(2, 6), 2) == Balance { gained: 450_000, lost: 250_000 }
  expect in_zone(june[..5], august, between(2, 6), 2) is none
  expect in_zone(june, august[..5], between(2, 6), 2) is none
}

test "two zones that meet add up to the ground that they cover, wherever they meet" (
  a: List<Reading>,
  b: List<Reading>,
  spacing: Spacing,
) {
  (earlier, later, shared) = (walked(a), walked(b), min(min(a.size, b.size), most_steps))
  whole = compare(earlier[..shared], later[..shared], spacing).balance
  for pole in 1..shared {
    near = in_zone(earlier, later, between(0, pole), spacing) else panic("both cover it")
    far = in_zone(earlier, later, between(pole, shared), spacing) else panic("both cover it")
    expect Balance { gained: near.gained + far.gained, lost: near.lost + far.lost } == whole
  }
}
