// Two profiles on top of each other, and under them the change at each pole.
import locale
import ../../share/units
import ../../src/comparing { Pair }
import ./ground
import ./plot { LinePlot, Mark, Readout }
import ./scale { Axis, Point, Scale }
import ./words

pub view ComparisonCharts(pair: Pair) {
  live spacing = pair.setup.spacing
  live scale = ground.scale_for([pair.earlier.heights, pair.later.heights], @spacing)
  live changes = pair.comparison.changes
  live change_scale = Scale { x: @scale.x, y: Axis.covering(@changes, 100) }
  live earlier = ground.points(pair.earlier.heights, @spacing)
  live later = ground.points(pair.later.heights, @spacing)
  live differences = ground.points(@changes, @spacing)
  live shared_length = units.distance(@spacing, pair.comparison.step_count())
  var pointed: Int? = none

  fn point_at(x: Int?) { @pointed = x.map(it => ground.nearest_pole(it, @spacing)) }

  <figure class="card chart">
    <figcaption class="legend">
      <span><i class="swatch earlier"></i>{locale.date(pair.earlier.entry.day)}</span>
      <span><i class="swatch later"></i>{locale.date(pair.later.entry.day)}</span>
      <span><i class="swatch block gain"></i>"Sand gained"</span>
      <span><i class="swatch block loss"></i>"Sand lost"</span>
    </figcaption>
    <LinePlot label="The two profiles" scale={@scale} spacing={@spacing} on.point={point_at(value)}>
      view shapes() {
        <polygon
          class="sand"
          points={@scale.area(ground.lower_of(@earlier, @later), @scale.y.low)}
        />
        <Between scale={@scale} before={@earlier} after={@later}/>
        <polyline class="earlier" points={@scale.path(@earlier)}/>
        <polyline class="later" points={@scale.path(@later)}/>
      }
      view marks() {
        <Mark class="marker" scale={@scale} at={@later[0]}/>
        <Unshared scale={@scale} from={@shared_length}/>
        if @pointed is some(pole) and pole < max(@earlier.size, @later.size) {
          <PoleReadout pair={pair} scale={@scale} pole={pole}/>
        }
      }
    </LinePlot>
    <div class="low-plot">
      <LinePlot
        label="The change in height"
        y_title="Change in height (m)"
        scale={@change_scale}
        spacing={@spacing}
        on.point={point_at(value)}
      >
        view shapes() {
          <Between
            scale={@change_scale}
            before={@differences.map(it => Point { ..it, y: 0 })}
            after={@differences}
          />
          <polyline class="difference" points={@change_scale.path(@differences)}/>
        }
        view marks() {
          <Unshared scale={@change_scale} from={@shared_length}/>
          if @pointed is some(pole) and @differences.get(pole) is some(point) {
            <Mark class="dot difference" scale={@change_scale} at={point}/>
          }
        }
      </LinePlot>
    </div>
  </figure>
}

// Colors the space between two lines, as far as both go.
view Between(scale: Scale, before: [Point], after: [Point]) {
  live shared = min(before.size, after.size)
  live floor = ground.lower_of(before, after).reversed()

  <polygon class="gain" points={scale.path(after[..@shared] + @floor)}/>
  <polygon class="loss" points={scale.path(before[..@shared] + @floor)}/>
}

view Unshared(scale: Scale, from: Int) {
  if from < scale.x.high {
    <div class="unshared" style.left="{scale.left(from)}%"><span>"Not compared"</span></div>
  }
}

view PoleReadout(pair: Pair, scale: Scale, pole: Int) {
  <Readout scale={scale} x={units.distance(pair.setup.spacing, pole)}>
    <b>"{words.distance(pair.setup.spacing, pole)} out"</b>
    for i, side in [pair.earlier, pair.later] key i {
      if side.heights.get(pole) is some(height) {
        <span>"{locale.date(side.entry.day)}: {words.millimeters(height)}"</span>
      }
    }
    if pair.comparison.changes.get(pole) is some(change) {
      <b>"Change: {words.millimeters(change)}"</b>
    }
  </Readout>
}
