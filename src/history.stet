// How a line has changed over time.
import fields
import time
import server/backend { User }
import ../share/profile { Step }
import ../share/sand
import ../share/units { Spacing }
import ./access { Opened }
import ./comparing { Side }
import ./line { Line }
import ./lines { ListedLine }
import ./log { Entry }
import ./state { State }
import ./zone_history { ZoneHistory }

// The net change since the counting survey before, over the `length` that both covered.
pub data Change { previous_id: Text, previous_day: time.Date, amount: Int, length: Int }

pub Change is fields.Fields

// `others` are the surveys of the same line, with the earliest first.
pub fn since_previous(opened: Opened, others: [Opened], spacing: Spacing) -> Change? {
  claim every db: State {
    if has_past_of(db, opened, others, spacing) { is_change_of(db, opened.id, result) }
  }

  if opened.survey.steps.is_empty() { return none }
  previous = try others.last_where(it => it.survey.counts() and it.order() < opened.order())
  comparison = sand.compare(previous.survey.steps, opened.survey.steps, spacing)
  Change {
    previous_id: previous.id,
    previous_day: previous.survey.details.day,
    amount: comparison.balance.net(),
    length: units.distance(spacing, comparison.step_count()),
  }
}

pub data Visit { entry: Entry, change: Change? }

pub Visit is fields.Fields

pub data TrendPoint { day: time.Date, amount: Int }

// How much more sand each counting survey found than the first did. Every point is for the same
// `length` of ground, or else a longer walk would look like a change.
pub data Trend { length: Int, points: List<TrendPoint> }

fn trend(counting: [Opened], spacing: Spacing) -> Trend? {
  claim is_trend_of(result, counting, spacing)

  if counting.size < 2 { return none }
  step_count = try counting.map(it => it.survey.steps.size).min()
  baseline = counting[0].survey.steps[..step_count]
  points = counting.map(it => TrendPoint {
    day: it.survey.details.day,
    amount: sand.compare(baseline, it.survey.steps[..step_count], spacing).balance.net(),
  })

  Trend { length: units.distance(spacing, step_count), points }
}

// `visits` has every survey that the user may see, and `recent` the last few that count.
// Both have the newest first.
pub data History {
  visits: List<Visit>,
  recent: List<Side>,
  trend: Trend?,
  zones: List<ZoneHistory>,
}

const recent_count = 5

export query of_line(user: User, db: State, line_id: Text) -> History {
  claim succeeds == db.lines.has(line_id)
  claim if succeeds {
    log.are_of(
      result.visits.map(it => it.entry),
      db,
      access.surveys_of(db, user, line_id).reversed(),
    ) and every visit in result.visits { is_change_of(db, visit.entry.id, visit.change) }
  }

  claim if succeeds and db.lines.row(line_id) is some(on) {
    past = counting_on(db, user, line_id)
    is_trend_of(result.trend, past, on.setup.spacing)
      and result.recent.size == min(past.size, 5)
      and every age, side in result.recent { side.is_of(db, past[past.size - 1 - age]) }
  }

  claim if succeeds and db.lines.row(line_id) is some(on) {
    result.zones.size == on.zones.size and every i, shown in result.zones {
      shown.is_of(on.zones[i], counting_on(db, user, line_id), on.setup.spacing)
    }
  }

  saved = access.line(db, user, line_id)
  spacing = saved.setup.spacing
  visible = access.surveys_of(db, user, line_id)
  counting = visible.filter(it => it.survey.counts())
  History {
    visits: newest_visits(db, user, visible, counting, spacing),
    recent: recent_profiles(db, user, counting),
    trend: trend(counting, spacing),
    zones: saved.zones.map(zone => zone_history.of_zone(zone, counting, spacing)),
  }
}

fn newest_visits(
  db: State,
  user: User,
  visible: [Opened],
  counting: [Opened],
  spacing: Spacing,
) -> List<Visit> {
  proved require every it in visible {
    db.lines.has(it.survey.line_id) and has_past_of(db, it, counting, spacing)
  }

  claim succeeds and log.are_of(result.map(it => it.entry), db, visible.reversed())
  claim succeeds and every visit in result { is_change_of(db, visit.entry.id, visit.change) }

  visible.reversed().map(it => {
    Visit { entry: log.entry(db, user, it), change: since_previous(it, counting, spacing) }
  })
}

fn recent_profiles(db: State, user: User, counting: [Opened]) -> List<Side> {
  proved require every it in counting { db.lines.has(it.survey.line_id) }
  claim succeeds
    and result.size == min(counting.size, recent_count)
    and every age, side in result { side.is_of(db, counting[counting.size - 1 - age]) }

  counting[max(counting.size - recent_count, 0)..].reversed()
    .map(it => comparing.side(db, user, it))
}

// A line at a glance. This goes only by the surveys that count.
pub data Overview { line: ListedLine, survey_count: Int, latest: Side?, change: Change? }

export query overview(user: User, db: State) -> List<Overview> {
  claim succeeds and every card in result { card.is_of(db, user) }
  claim succeeds and every card in result { card.line.is_as_saved(db) }
  claim succeeds and every id: Text {
    if db.lines.has(id) { result.any(card => card.line.id == id) }
  }

  access.lines(db, user).map(((id, saved)) => at_a_glance(db, user, id, saved))
}

fn at_a_glance(db: State, user: User, id: Str, saved: Line) -> Overview {
  proved require db.lines.row(id) == saved
  claim succeeds and result.line == lines.listed(id, saved) and result.is_of(db, user)

  counting = access.surveys_of(db, user, id).filter(it => it.survey.counts())
  prove every it in counting { has_past_of(db, it, counting, saved.setup.spacing) }
  Overview {
    line: lines.listed(id, saved),
    survey_count: counting.size,
    latest: counting.last().map(it => comparing.side(db, user, it)),
    change: if counting.last() is some(latest) {
      since_previous(latest, counting, saved.setup.spacing)
    } else {
      none
    },
  }
}

// ## What the claims go by
// These are written from the rules, and go by what's saved and not by what a query passes along.

// Whether `one` is a counting survey of the same line as `other`, and came before it.
spec fn is_past_of(db: State, one: Opened, other: Opened) -> Bool {
  access.saved(db, one.id) == one
    and one.survey.stage is :accepted
    and one.survey.aside is none
    and one.survey.line_id == other.survey.line_id
    and access.comes_before(one, other)
}

// Whether `shown` is the change in a saved survey since the counting one just before it.
pub spec fn is_change_of(db: State, id: Str, shown: Change?) -> Bool {
  opaque

  opened = access.saved(db, id) else return false
  on = db.lines.row(opened.survey.line_id) else return false
  if opened.survey.steps.is_empty() { return shown is none }
  change = shown else return every it: Opened { not is_past_of(db, it, opened) }
  previous = access.saved(db, change.previous_id) else return false
  (earlier, later) = (previous.survey.steps, opened.survey.steps)
  is_past_of(db, previous, opened)
    and every it: Opened {
      not (is_past_of(db, it, opened) and access.comes_before(previous, it))
    }
    and change.previous_day == previous.survey.details.day
    and change.amount == net_change(earlier, later, on.setup.spacing)
    and change.length == on.setup.spacing.units * 10 * min(earlier.size, later.size)
}

// Whether `since_previous` has been given the line's own step length, and all that it has to
// search.
pub spec fn has_past_of(db: State, opened: Opened, others: [Opened], spacing: Spacing) -> Bool {
  line_id = opened.survey.line_id
  access.saved(db, opened.id) == opened
    and db.lines.row(line_id)?.setup.spacing == spacing
    and access.is_in_order(others)
    and every it in others {
      access.saved(db, it.id) == it and it.survey.line_id == line_id
    }
    and every it: Opened {
      if is_past_of(db, it, opened) { others.has(it) }
    }
}

spec fn net_change(earlier: [Step], later: [Step], spacing: Spacing) -> Int {
  balance = sand.compare(earlier, later, spacing).balance
  balance.gained - balance.lost
}

pub spec fn accepted_on(db: State, user: User, line_id: Str) -> [Opened] {
  access.surveys_of(db, user, line_id).filter(it => it.survey.stage is :accepted)
}

pub spec fn counting_on(db: State, user: User, line_id: Str) -> [Opened] {
  access.surveys_of(db, user, line_id)
    .filter(it => it.survey.stage is :accepted and it.survey.aside is none)
}

spec fn is_trend_of(shown: Trend?, counting: [Opened], spacing: Spacing) -> Bool {
  found = shown else return counting.size < 2
  shared = counting.map(it => it.survey.steps.size).min() else return false
  counting.size >= 2
    and found.length == spacing.units * 10 * shared
    and found.points.size == counting.size
    and every i, point in found.points {
      (first, this) = (counting[0].survey, counting[i].survey)
      point.day == this.details.day
        and point.amount == net_change(first.steps[..shared], this.steps[..shared], spacing)
    }
}

spec fn Overview.is_of(self, db: State, user: User) -> Bool {
  counting = counting_on(db, user, @line.id)
  last = counting.last() else return @survey_count == 0 and @latest is none and @change is none
  @survey_count == counting.size
    and @latest is some(side)
    and side.is_of(db, last)
    and is_change_of(db, last.id, @change)
}
