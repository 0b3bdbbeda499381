// How a line has changed over time.
import fields
import time
import server/backend { User }
import ../share/sand
import ../share/units { Spacing }
import ./access { counting_on, Opened }
import ./cards { Card }
import ./comparing { Side }
import ./log { Entry }
import ./sand_change { Change, has_past_of, is_change_of, net_change, since_previous }
import ./state { State }
import ./zone_history { ZoneHistory }

// `change` is since the counting survey before.
pub data Visit { entry: Entry, change: Change? }

pub Visit is fields.Fields

pub data TrendPoint { day: time.Date, amount: Int }

// How much more sand each counting survey found than the first did. Every point is for the same
// `length` of ground, or else a longer walk would look like a change.
pub data Trend { length: Int, points: List<TrendPoint> }

fn trend(counting: [Opened], spacing: Spacing) -> Trend? {
  claim is_trend_of(result, counting, spacing)

  if counting.size < 2 { return none }
  step_count = try counting.map(it => it.survey.steps.size).min()
  baseline = counting[0].survey.steps[..step_count]
  points = counting.map(it => TrendPoint {
    day: it.survey.details.day,
    amount: sand.compare(baseline, it.survey.steps[..step_count], spacing).balance.net(),
  })

  Trend { length: units.distance(spacing, step_count), points }
}

// `visits` has every survey that the user may see, and `recent` the last few that count.
// Both have the newest first.
pub data History {
  visits: List<Visit>,
  recent: List<Side>,
  trend: Trend?,
  zones: List<ZoneHistory>,
}

const recent_count = 5

export query of_line(user: User, db: State, line_id: Text) -> History {
  claim succeeds == db.lines.has(line_id)
  claim if succeeds {
    log.are_of(
      result.visits.map(it => it.entry),
      db,
      access.surveys_of(db, user, line_id).reversed(),
    ) and every visit in result.visits { is_change_of(db, visit.entry.id, visit.change) }
  }

  claim if succeeds and db.lines.row(line_id) is some(on) {
    past = counting_on(db, user, line_id)
    is_trend_of(result.trend, past, on.setup.spacing)
      and result.recent.size == min(past.size, 5)
      and every age, side in result.recent { side.is_of(db, past[past.size - 1 - age]) }
  }

  claim if succeeds and db.lines.row(line_id) is some(on) {
    result.zones.size == on.zones.size and every i, shown in result.zones {
      shown.is_of(on.zones[i], counting_on(db, user, line_id), on.setup.spacing)
    }
  }

  saved = access.line(db, user, line_id)
  spacing = saved.setup.spacing
  visible = access.surveys_of(db, user, line_id)
  counting = visible.filter(it => it.survey.counts())
  History {
    visits: newest_visits(db, user, visible, counting, spacing),
    recent: recent_profiles(db, user, counting),
    trend: trend(counting, spacing),
    zones: saved.zones.map(zone => zone_history.of_zone(zone, counting, spacing)),
  }
}

fn newest_visits(
  db: State,
  user: User,
  visible: [Opened],
  counting: [Opened],
  spacing: Spacing,
) -> List<Visit> {
  proved require every it in visible {
    db.lines.has(it.survey.line_id) and has_past_of(db, it, counting, spacing)
  }

  claim succeeds and log.are_of(result.map(it => it.entry), db, visible.reversed())
  claim succeeds and every visit in result { is_change_of(db, visit.entry.id, visit.change) }

  visible.reversed().map(it => {
    Visit { entry: log.entry(db, user, it), change: since_previous(it, counting, spacing) }
  })
}

fn recent_profiles(db: State, user: User, counting: [Opened]) -> List<Side> {
  proved require every it in counting { db.lines.has(it.survey.line_id) }
  claim succeeds
    and result.size == min(counting.size, recent_count)
    and every age, side in result { side.is_of(db, counting[counting.size - 1 - age]) }

  counting[max(counting.size - recent_count, 0)..].reversed()
    .map(it => comparing.side(db, user, it))
}

// The cards are made in cards.stet. Only the call is here, since its address comes from its file.
export query overview(user: User, db: State) -> List<Card> {
  claim succeeds and every card in result { card.is_of(db, user) }
  claim succeeds and every card in result { card.line.is_as_saved(db) }
  claim succeeds and every id: Text {
    if db.lines.has(id) { result.any(card => card.line.id == id) }
  }

  access.lines(db, user).map(((id, saved)) => cards.at_a_glance(db, user, id, saved))
}

// ## What the claims go by
// These are written from the rules, and go by what's saved and not by what a query passes along.

spec fn is_trend_of(shown: Trend?, counting: [Opened], spacing: Spacing) -> Bool {
  found = shown else return counting.size < 2
  shared = counting.map(it => it.survey.steps.size).min() else return false
  counting.size >= 2
    and found.length == spacing.units * 10 * shared
    and found.points.size == counting.size
    and every i, point in found.points {
      (first, this) = (counting[0].survey, counting[i].survey)
      point.day == this.details.day
        and point.amount == net_change(first.steps[..shared], this.steps[..shared], spacing)
    }
}
