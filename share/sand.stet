// Where sand has come or gone between two profiles of one line. An amount of sand is an area in
// square millimeters, which is also its volume for each millimeter of shoreline.
import ./profile { Step }
import ./units { Spacing }
import ./zone { Zone }

pub data Balance { gained: Int = 0, lost: Int = 0 }

pub fn Balance.net(self) -> Int { @gained - @lost }

// `changes` has how far the ground rose at each pole that both surveys reached.
pub data Comparison { changes: List<Int>, balance: Balance }

// The number of steps that both surveys covered.
pub fn Comparison.step_count(self) -> Int { @changes.size - 1 }

pub fn compare(earlier: [Step], later: [Step], spacing: Spacing) -> Comparison {
  claim result.changes.size == min(earlier.size, later.size) + 1
  claim every pole, change in result.changes {
    change == profile.heights(later)[pole] - profile.heights(earlier)[pole]
  }

  claim result.balance == balance(result.changes, spacing)

  (before, after) = (profile.heights(earlier), profile.heights(later))
  changes = List.filled_by(min(before.size, after.size), pole => after[pole] - before[pole])
  Comparison { changes, balance: balance(changes, spacing) }
}

// Someone who walks farther, as at a lower tide, doesn't make the beach seem to gain or lose sand.
pub proof fn only_shared_ground_counts(earlier: [Step], later: [Step], spacing: Spacing) {
  spec shared = min(earlier.size, later.size)
  claim compare(earlier, later, spacing) == compare(earlier[..shared], later[..shared], spacing)
}

// The sand between two profiles in a zone, or none unless both surveys cover all of it.
pub fn in_zone(earlier: [Step], later: [Step], zone: Zone, spacing: Spacing) -> Balance? {
  claim (result is none) == (earlier.size < zone.to_pole or later.size < zone.to_pole)
  claim if result is some(found) {
    found
      == balance(compare(earlier, later, spacing).changes[zone.from_pole..=zone.to_pole], spacing)
  }

  if not (zone.is_covered_by(earlier) and zone.is_covered_by(later)) { return none }
  (before, after) = (profile.heights(earlier), profile.heights(later))
  changes = List.filled_by(
    zone.step_count() + 1,
    i => after[zone.from_pole + i] - before[zone.from_pole + i],
  )
  balance(changes, spacing)
}

// Sand that comes or goes anywhere else can't hide what happens in a zone.
pub proof fn only_its_own_ground_counts(
  earlier: [Step],
  later: [Step],
  other: [Step],
  zone: Zone,
  spacing: Spacing,
) {
  require later.size >= zone.to_pole and other.size >= zone.to_pole
  require every pole in zone.from_pole..=zone.to_pole {
    profile.heights(later)[pole] == profile.heights(other)[pole]
  }

  claim in_zone(earlier, later, zone, spacing) == in_zone(earlier, other, zone, spacing)
}

// Adds up the area between the two profiles, taking the ground to run straight between poles.
pub fn balance(changes: [Int], spacing: Spacing) -> Balance {
  require changes.size > 0

  // The net change is exact: it's the sum of the trapezoids, and a spacing's units are centimeters.
  claim 2 * (result.gained - result.lost)
    == range_list(1, changes.size).sum(i => spacing.units * 10 * (changes[i - 1] + changes[i]))
  claim result.gained
    == range_list(1, changes.size).sum(i => area_above(changes[i - 1], changes[i], spacing))
  claim result.lost
    == range_list(1, changes.size).sum(i => area_above(-changes[i - 1], -changes[i], spacing))

  var gained = 0, lost = 0
  for pole in 1..changes.size {
    step = step_balance(changes[pole - 1], changes[pole], spacing)
    gained += step.gained
    lost += step.lost
  }

  Balance { gained, lost }
}

// The area that's above 0 and under a straight line across one step, rounded down. Where the line
// crosses 0, that's a triangle whose base is high / (high - low) of the step.
spec fn area_above(near: Int, far: Int, spacing: Spacing) -> Int {
  (high, low, width) = (max(near, far), min(near, far), spacing.units * 10)
  if high <= 0 { return 0 }
  if low >= 0 { width * (near + far) / 2 } else { width * high * high / (2 * (high - low)) }
}

// `near` and `far` are the changes at a step's two poles.
fn step_balance(near: Int, far: Int, spacing: Spacing) -> Balance {
  claim 2 * (result.gained - result.lost) == spacing.units * 10 * (near + far)
  claim result.gained == area_above(near, far, spacing)
  claim result.lost == area_above(-near, -far, spacing)

  half_width = spacing.units * 5
  net = half_width * (near + far)
  (high, low) = (max(near, far), min(near, far))
  if low >= 0 { return Balance { gained: net } }
  if high <= 0 { return Balance { lost: -net } }

  // The profiles cross, so there's a triangle of each. Only the smaller is rounded, and the larger
  // is worked out from it, which keeps the net exact.
  smaller_height = min(high, -low)
  smaller = half_width * smaller_height * smaller_height / (high - low)
  Balance { gained: smaller + max(net, 0), lost: smaller + max(-net, 0) }
}

// A run of ground that only gained sand, or only lost it. Its ends are distances from the marker,
// and its amount is negative for a loss.
pub data Stretch { from: Int, to: Int, amount: Int }

// The stretches in order from the marker. Ground that didn't change is in none of them.
pub fn stretches(changes: [Int], spacing: Spacing) -> List<Stretch> {
  var found = List<Stretch>()
  for pole in 1..changes.size {
    for piece in pieces(changes[pole - 1], changes[pole], pole, spacing) {
      if piece.amount == 0 { continue }
      if found.last() is some(last)
          and last.to == piece.from
          and (last.amount > 0) == (piece.amount > 0) {
        found[found.size - 1] = Stretch { ..last, to: piece.to, amount: last.amount + piece.amount }
      } else {
        found.push(piece)
      }
    }
  }

  found
}

// The step that ends at `pole`, cut in two if the profiles cross in it.
fn pieces(near: Int, far: Int, pole: Int, spacing: Spacing) -> List<Stretch> {
  (from, to) = (units.distance(spacing, pole - 1), units.distance(spacing, pole))
  step = step_balance(near, far, spacing)
  if near * far >= 0 { return [Stretch { from, to, amount: step.net() }] }

  crossing = from + (to - from) * near / (near - far)
  (first, second) = if near > 0 { (step.gained, -step.lost) } else { (-step.lost, step.gained) }
  [Stretch { from, to: crossing, amount: first }, Stretch { from: crossing, to, amount: second }]
}
