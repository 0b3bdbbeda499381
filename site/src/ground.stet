// Profiles as points to draw.
import ../../share/units { Spacing }
import ./scale { Axis, Point, Scale }

pub fn points(heights: [Int], spacing: Spacing) -> List<Point> {
  List.filled_by(heights.size, pole => Point { x: units.distance(spacing, pole), y: heights[pole] })
}

// A scale that fits these profiles, with room for `least_steps`.
pub fn scale_for(profiles: [List<Int>], spacing: Spacing, least_steps: Int = 1) -> Scale {
  step_count = max(profiles.map(heights => heights.size - 1).max() else 0, least_steps)
  Scale {
    x: Axis.up_to(units.distance(spacing, step_count)),
    y: Axis.covering(profiles.flat_map(heights => heights), 500),
  }
}

// The number of the pole that's nearest to a distance. The marker's is 0.
pub fn nearest_pole(x: Int, spacing: Spacing) -> Int {
  width = units.distance(spacing, 1)
  (x + width / 2) / width
}

// The lower of two lines, as far as both go, with a point added wherever they cross. Their points
// have to be at the same distances.
pub fn lower_of(one: [Point], other: [Point]) -> List<Point> {
  var lower = List<Point>()
  for i in 0..min(one.size, other.size) {
    if i > 0 {
      (near, far) = (other[i - 1].y - one[i - 1].y, other[i].y - one[i].y)
      if near * far < 0 { lower.push(part_way(one[i - 1], one[i], near, near - far)) }
    }

    lower.push(Point { x: one[i].x, y: min(one[i].y, other[i].y) })
  }

  lower
}

fn part_way(from: Point, to: Point, part: Int, whole: Int) -> Point {
  Point { x: from.x + (to.x - from.x) * part / whole, y: from.y + (to.y - from.y) * part / whole }
}
