// Where a value goes in a chart. Places are percentages, so a chart fits any width.

// An axis runs between two round numbers, and has a tick at each multiple of `tick`.
pub type Axis { pub readonly low: Int, pub readonly high: Int, tick: Int }

// Returns an axis that has 0 and all the values on it, and is at least `least_span` long.
pub fn Axis.covering(values: [Int], least_span: Int) -> Axis {
  high = max(values.max() else 0, 0)
  low = min(values.min() else 0, 0)
  shortfall = max(least_span - (high - low), 0)
  (from, to) = if high > -low { (low, high + shortfall) } else { (low - shortfall, high) }
  tick = round_tick((to - from).ceil_div(6))
  Axis { low: from.floor_div(tick) * tick, high: to.ceil_div(tick) * tick, tick }
}

// Returns an axis from 0 to just `length`, which needn't be round.
pub fn Axis.up_to(length: Int) -> Axis {
  Axis { low: 0, high: max(length, 1), tick: round_tick(length.ceil_div(8)) }
}

// The smallest of 1, 2, 5, 10, 20, 50 and so on that's at least `least`.
fn round_tick(least: Int) -> Int {
  var power = 1
  loop {
    for factor in [1, 2, 5] {
      if factor * power >= least { return factor * power }
    }

    power *= 10
  }
}

pub fn Axis.ticks(self) -> List<Int> {
  List.filled_by((@high - @low) / @tick + 1, i => @low + i * @tick)
}

pub fn Axis.percent(self, value: Int) -> F64 { 100.0 * F64(value - @low) / F64(@high - @low) }

pub data Point { x: Int, y: Int }

pub data Scale { x: Axis, y: Axis }

pub fn Scale.left(self, x: Int) -> F64 { @x.percent(x) }
pub fn Scale.top(self, y: Int) -> F64 { 100.0 - @y.percent(y) }

// Writes points as an SVG polyline or polygon takes them.
pub fn Scale.path(self, points: [Point]) -> Text {
  points.map(point => "{@left(point.x).to_fixed(2)},{@top(point.y).to_fixed(2)}").join(" ")
}

// The same, but closed along the level `base`, to be filled.
pub fn Scale.area(self, points: [Point], base: Int) -> Text {
  (some(first), some(last)) = (points.first(), points.last()) else return ""
  "{@path(points)} {@path([Point { x: last.x, y: base }, Point { x: first.x, y: base }])}"
}
