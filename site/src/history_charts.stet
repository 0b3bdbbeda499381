// A line's latest profiles, and its sand over time.
import locale
import time
import ../../share/units { Spacing }
import ../../src/comparing { Side }
import ../../src/history { Trend, TrendPoint }
import ../../src/zone_history { ZoneHistory }
import ./ground
import ./plot { LinePlot, Mark, Plot, Readout, Tick }
import ./scale { Axis, Point, Scale }
import ./words { SandChange }

// `recent` has the newest first, and isn't empty.
pub view RecentProfiles(recent: [Side], spacing: Spacing) {
  live scale = ground.scale_for(recent.map(side => side.heights), spacing)
  live newest = ground.points(recent[0].heights, spacing)
  var pointed: Int? = none

  <figure class="card chart recent">
    <h2>"Latest profiles"</h2>
    <LinePlot
      label="The latest profiles"
      scale={@scale}
      spacing={spacing}
      on.point={@pointed = value.map(x => ground.nearest_pole(x, spacing))}
    >
      view shapes() {
        <polygon class="sand" points={@scale.area(@newest, @scale.y.low)}/>
        for age, side in reverse recent key side.entry.id {
          <polyline class="age-{age}" points={@scale.path(ground.points(side.heights, spacing))}/>
        }
      }
      view marks() {
        <Mark class="marker" scale={@scale} at={@newest[0]}/>
        if @pointed is some(pole) {
          <Readout scale={@scale} x={units.distance(spacing, pole)}>
            <b>"{words.distance(spacing, pole)} out"</b>
            for side in recent key side.entry.id {
              height = side.heights.get(pole) else continue
              <span>"{locale.date(side.entry.day)}: {words.millimeters(height)}"</span>
            }
          </Readout>
        }
      }
    </LinePlot>
    <figcaption class="legend">
      for age, side in recent key side.entry.id {
        <span>
          <svg class="sample age-{age}" aria-hidden="true"><line x2="100%" y1="2" y2="2"/></svg>
          {locale.date(side.entry.day)}
        </span>
      }
    </figcaption>
  </figure>
}

// The trend over shared ground, or else that of the zone that's chosen.
pub view TrendChart(trend: Trend?, zones: [ZoneHistory], spacing: Spacing) {
  var chosen_id = ""
  live chosen = zones.first_where(it => it.zone.id == @chosen_id)

  <figure class="card chart trend">
    <h2>"Sand over time"</h2>
    if not zones.is_empty() {
      <select
        aria-label="Ground to follow"
        value={@chosen?.zone.id else ""}
        on.change={@chosen_id = value}
      >
        <option value="">"Shared ground"</option>
        for history in zones key history.zone.id {
          <option value={history.zone.id}>
            "{history.zone.name}, {words.extent(history.zone, spacing)}"
          </option>
        }
      </select>
    }
    if @chosen is some(history) {
      <ZoneTrend history={history} spacing={spacing} key={history.zone.id}/>
    } else if trend is some(shared) {
      <TrendPlot sand={shared.points}/>
      <figcaption class="legend">
        "Over the first {words.meters(shared.length)}, which every survey in this trend covered."
      </figcaption>
    } else {
      <p class="empty">"Too few surveys for a trend."</p>
    }
  </figure>
}

view ZoneTrend(history: ZoneHistory, spacing: Spacing) {
  live sand = history.figures.filter_map(it => TrendPoint { day: it.day, amount: try it.amount })
  live too_short = history.figures.size - @sand.size

  if @sand.size < 2 {
    <p class="empty">"Too few surveys for a trend, since fewer than two cover this zone."</p>
  } else {
    <TrendPlot sand={@sand}/>
  }
  <figcaption class="legend">
    "From {words.extent(history.zone, spacing)}. "
    if @too_short == 0 {
      "No survey was too short to cover it."
    } else {
      "{@too_short.with_noun("survey was", "surveys were")} too short to cover it."
    }
  </figcaption>
}

const square_meter = 1_000_000

// `sand` has the earliest first, and isn't empty.
view TrendPlot(sand: [TrendPoint]) {
  live first_day = sand[0].day
  live points = sand.map(it => Point { x: time.days_between(@first_day, it.day), y: it.amount })
  live scale = Scale {
    x: Axis.up_to(@points.last()?.x else 0),
    y: Axis.covering(@points.map(point => point.y), square_meter),
  }

  var pointed: Int? = none

  <Plot
    label="The sand at each survey, against the first"
    scale={@scale}
    stops={@points.map(point => point.x)}
    x_title="Date of the survey"
    y_title="Since {locale.date(@first_day)} (m³/m)"
    x_ticks={date_ticks(sand)}
    y_ticks={@scale.y.ticks().map(at => Tick { at, label: units.in_meters(at / 1_000) })}
    on.point={@pointed = value}
  >
    view shapes() {
      <polyline class="difference" points={@scale.path(@points)}/>
    }
    view marks() {
      for i, point in @points key i {
        <Mark
          class="dot"
          class.gain={point.y > 0}
          class.loss={point.y < 0}
          scale={@scale}
          at={point}
        />
      }
      if @pointed is some(x) and @points.min_by(point => (point.x - x).abs()) is some(nearest) {
        <Readout scale={@scale} x={nearest.x}>
          for i, point in @points if point.x == nearest.x key i {
            <b>{locale.date(sand[i].day)}</b>
            <SandChange amount={point.y}/>
          }
        </Readout>
      }
    }
  </Plot>
}

// The first and the last are all that fit on a phone.
fn date_ticks(sand: [TrendPoint]) -> List<Tick> {
  (first, last) = (sand[0].day, sand[sand.size - 1].day)
  var ticks: List<Tick> = [Tick { at: 0, label: locale.date(first) }]
  if last > first {
    ticks.push(Tick { at: time.days_between(first, last), label: locale.date(last) })
  }

  ticks
}
