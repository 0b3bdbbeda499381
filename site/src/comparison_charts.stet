// Two profiles on top of each other, and under them the change at each pole.
import locale
import ../../share/units
import ../../src/comparing { Pair }
import ./ground
import ./plot { LinePlot, Mark, Readout }
import ./scale { Axis, Point, Scale }
import ./words

pub view ComparisonCharts(pair: Pair) {
  live spacing = pair.setup.spacing
  live scale = ground.scale_for([pair.earlier.heights, pair.later.heights], @spacing)
  live changes = pair.comparison.changes
  live change_scale = Scale { x: @scale.x, y: Axis.covering(@changes, 100) }
  live earlier = ground.points(pair.earlier.heights, @spacing)
  live later = ground.points(pair.later.heights, @spacing)
  live differences = ground.points(@changes, @spacing)
  live shared_length = units.distance(@spacing, pair.comparison.step_count())
  live bands = bands_for(pair, @scale)
  var pointed: Int? = none

  fn point_at(x: Int?) { @pointed = x.map(it => ground.nearest_pole(it, @spacing)) }

  <figure class="card chart">
    <figcaption class="legend">
      <span><i class="swatch earlier"></i>{locale.date(pair.earlier.entry.day)}</span>
      <span><i class="swatch later"></i>{locale.date(pair.later.entry.day)}</span>
      <span><i class="swatch block gain"></i>"Sand gained"</span>
      <span><i class="swatch block loss"></i>"Sand lost"</span>
    </figcaption>
    if not @bands.is_empty() { <ZoneBands bands={@bands}/> }
    <LinePlot label="The two profiles" scale={@scale} spacing={@spacing} on.point={point_at(value)}>
      view shapes() {
        <polygon
          class="sand"
          points={@scale.area(ground.lower_of(@earlier, @later), @scale.y.low)}
        />
        <Between scale={@scale} before={@earlier} after={@later}/>
        <ZoneEdges bands={@bands}/>
        <polyline class="earlier" points={@scale.path(@earlier)}/>
        <polyline class="later" points={@scale.path(@later)}/>
      }
      view marks() {
        <Mark class="marker" scale={@scale} at={@later[0]}/>
        <Unshared scale={@scale} from={@shared_length}/>
        if @pointed is some(pole) and pole < max(@earlier.size, @later.size) {
          <PoleReadout pair={pair} scale={@scale} pole={pole}/>
        }
      }
    </LinePlot>
    <div class="low-plot">
      <LinePlot
        label="The change in height"
        y_title="Change in height (m)"
        scale={@change_scale}
        spacing={@spacing}
        on.point={point_at(value)}
      >
        view shapes() {
          <Between
            scale={@change_scale}
            before={@differences.map(it => Point { ..it, y: 0 })}
            after={@differences}
          />
          <ZoneEdges bands={@bands}/>
          <polyline class="difference" points={@change_scale.path(@differences)}/>
        }
        view marks() {
          <Unshared scale={@change_scale} from={@shared_length}/>
          if @pointed is some(pole) and @differences.get(pole) is some(point) {
            <Mark class="dot difference" scale={@change_scale} at={point}/>
          }
        }
      </LinePlot>
    </div>
  </figure>
}

// Where a zone is on the charts, in percent. `is_cut` says that it goes on past their edge.
data Band { key id: Text, name: Text, left: F64, right: F64, is_cut: Bool }

// A zone that starts where the longer survey ends, or farther out, has none.
fn bands_for(pair: Pair, scale: Scale) -> List<Band> {
  pair.zones.filter_map(it => {
    from = units.distance(pair.setup.spacing, it.zone.from_pole)
    to = units.distance(pair.setup.spacing, it.zone.to_pole)
    if from >= scale.x.high { return none }
    Band {
      id: it.zone.id,
      name: it.zone.name,
      left: scale.left(from),
      right: scale.left(min(to, scale.x.high)),
      is_cut: to > scale.x.high,
    }
  })
}

// Zones may overlap, so each has a row of its own.
view ZoneBands(bands: [Band]) {
  <ul class="bands" aria-label="Zones on the chart">
    for band in bands {
      <li>
        <span class="band-name"><span style.width="{band.left}%"></span><b>{band.name}</b></span>
        <i
          class="band"
          class.cut={band.is_cut}
          style.margin-left="{band.left}%"
          style.width="{band.right - band.left}%"
        ></i>
      </li>
    }
  </ul>
}

view ZoneEdges(bands: [Band]) {
  for band in bands {
    <line class="zone-edge" x1={band.left} x2={band.left} y1="0" y2="100"/>
    if not band.is_cut {
      <line class="zone-edge" x1={band.right} x2={band.right} y1="0" y2="100"/>
    }
  }
}

// Colors the space between two lines, as far as both go.
view Between(scale: Scale, before: [Point], after: [Point]) {
  live shared = min(before.size, after.size)
  live floor = ground.lower_of(before, after).reversed()

  <polygon class="gain" points={scale.path(after[..@shared] + @floor)}/>
  <polygon class="loss" points={scale.path(before[..@shared] + @floor)}/>
}

view Unshared(scale: Scale, from: Int) {
  if from < scale.x.high {
    <div class="unshared" style.left="{scale.left(from)}%"><span>"Not compared"</span></div>
  }
}

view PoleReadout(pair: Pair, scale: Scale, pole: Int) {
  <Readout scale={scale} x={units.distance(pair.setup.spacing, pole)}>
    <b>"{words.distance(pair.setup.spacing, pole)} out"</b>
    for i, side in [pair.earlier, pair.later] key i {
      if side.heights.get(pole) is some(height) {
        <span>"{locale.date(side.entry.day)}: {words.millimeters(height)}"</span>
      }
    }
    if pair.comparison.changes.get(pole) is some(change) {
      <b>"Change: {words.millimeters(change)}"</b>
    }
  </Readout>
}
