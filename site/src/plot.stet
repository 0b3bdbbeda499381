// The frame of a chart. Its shapes are in an SVG that stretches to fit, and its words and dots are
// HTML on top of that, so they keep their size on a phone.
import ../../share/units { Spacing }
import ./scale { Point, Scale }

// A label along an axis.
pub data Tick { key at: Int, label: Text }

pub fn in_meters(values: [Int]) -> List<Tick> {
  values.map(at => Tick { at, label: units.in_meters(at) })
}

// `on.point` gets the x that's under the pointer, or none once that has left. The arrow keys point
// at each of `stops` in turn, which are in order.
pub view Plot(
  label: Str,
  scale: Scale,
  stops: [Int],
  x_title: Str,
  y_title: Str,
  x_ticks: [Tick],
  y_ticks: [Tick],
  shapes: view(),
  marks: view(),
  on.point: Int?,
) {
  var keyed_to: Int? = none

  fn move_by_key(event: KeyEvent) {
    if event.ctrl or event.meta or event.alt { return }  // One of those is the browser's Back.
    stop = match event.key {
      "ArrowLeft" => stops.last_where(x => x < (@keyed_to else Int.max_value()))
      "ArrowRight" => stops.first_where(x => x > (@keyed_to else -1))
      else => return
    }

    event.prevent_default()
    @keyed_to = stop else return
    on.point(stop)
  }

  fn leave() {
    // Otherwise a tap on another plot, which shares the readout, would have that cleared at once.
    if @keyed_to is none { return }
    @keyed_to = none
    on.point(none)
  }

  fn point_at(event: PointerEvent) {
    length = F64(scale.x.high - scale.x.low)
    on.point((event.x / event.width * length).to_int_clamped(0, scale.x.high))
  }

  <div
    class="plot"
    role="img"
    aria-label={label}
    tabindex="0"
    on.keydown={move_by_key(event)}
    on.blur={leave()}
  >
    <p class="y-title">{y_title}</p>
    <div
      class="plot-area"
      on.pointermove={point_at(event)}
      on.pointerdown={point_at(event)}
      on.pointerleave={if not event.touch { on.point(none) }}
    >
      <svg viewBox="0 0 100 100" preserveAspectRatio="none">
        for tick in y_ticks {
          top = scale.top(tick.at)
          <line class="rule" class.zero={tick.at == 0} x1="0" x2="100" y1={top} y2={top}/>
        }
        shapes()
      </svg>
      for tick in y_ticks {
        <span class="y-tick" style.top="{scale.top(tick.at)}%">{tick.label}</span>
      }
      for tick in x_ticks {
        <span class="x-tick" style.left="{scale.left(tick.at)}%">{tick.label}</span>
      }
      marks()
    </div>
    <p class="x-title">{x_title}</p>
  </div>
}

// A plot of something in millimeters, against the distance from the marker.
pub view LinePlot(
  label: Str,
  scale: Scale,
  spacing: Spacing,
  y_title: Str = "Height from the marker (m)",
  shapes: view(),
  marks: view(),
  on.point: Int?,
) {
  live step = units.distance(spacing, 1)

  <Plot
    label={label}
    scale={scale}
    stops={List.filled_by(scale.x.high / @step + 1, pole => pole * @step)}
    x_title="Distance toward the sea (m)"
    y_title={y_title}
    x_ticks={in_meters(scale.x.ticks())}
    y_ticks={in_meters(scale.y.ticks())}
    shapes={shapes}
    marks={marks}
    on.point={on.point(value)}
  />
}

// An element that stands at a point of a plot.
pub view Mark(scale: Scale, at: Point, ...span) {
  <span style.left="{scale.left(at.x)}%" style.top="{scale.top(at.y)}%" ...></span>
}

// A line down a plot at x, and a box beside it that says what's there.
pub view Readout(scale: Scale, x: Int, children: view()) {
  <div class="cursor" class.past-middle={scale.left(x) > 50.0} style.left="{scale.left(x)}%">
    <div class="readout">children()</div>
  </div>
}
