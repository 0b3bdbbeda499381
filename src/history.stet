// How a line has changed over time.
import fields
import time
import server/backend { User }
import ../share/sand
import ../share/units { Spacing }
import ./access { Opened }
import ./comparing { Side }
import ./lines { ListedLine }
import ./log { Entry }
import ./state { State }

// The net change since the accepted survey before, over the `length` that both covered.
pub data Change { previous_id: Text, previous_day: time.Date, amount: Int, length: Int }

pub Change is fields.Fields

// `others` are the surveys of the same line, with the earliest first.
pub fn since_previous(opened: Opened, others: [Opened], spacing: Spacing) -> Change? {
  if opened.survey.steps.is_empty() { return none }
  previous =
    try others.last_where(it => it.survey.stage is :accepted and it.order() < opened.order())
  comparison = sand.compare(previous.survey.steps, opened.survey.steps, spacing)
  Change {
    previous_id: previous.id,
    previous_day: previous.survey.details.day,
    amount: comparison.balance.net(),
    length: units.distance(spacing, comparison.step_count()),
  }
}

pub data Visit { entry: Entry, change: Change? }

pub Visit is fields.Fields

pub data TrendPoint { day: time.Date, amount: Int }

// How much more sand each accepted survey found than the first did. Every point is for the same
// `length` of ground, or else a longer walk would look like a change.
pub data Trend { length: Int, points: List<TrendPoint> }

fn trend(accepted: [Opened], spacing: Spacing) -> Trend? {
  if accepted.size < 2 { return none }
  step_count = try accepted.map(it => it.survey.steps.size).min()
  baseline = accepted[0].survey.steps[..step_count]
  points = accepted.map(it => TrendPoint {
    day: it.survey.details.day,
    amount: sand.compare(baseline, it.survey.steps, spacing).balance.net(),
  })

  Trend { length: units.distance(spacing, step_count), points }
}

// `visits` has every survey that the user may see, and `recent` the last few that were accepted.
// Both have the newest first.
pub data History { visits: List<Visit>, recent: List<Side>, trend: Trend? }

const recent_count = 5

export query of_line(user: User, db: State, line_id: Text) -> History {
  spacing = access.line(db, user, line_id).setup.spacing
  visible = access.surveys_of(db, user, line_id)
  accepted = visible.filter(it => it.survey.stage is :accepted)
  History {
    visits: visible.reversed().map(it => {
      Visit { entry: log.entry(db, user, it), change: since_previous(it, accepted, spacing) }
    }),
    recent: accepted[max(accepted.size - recent_count, 0)..].reversed()
      .map(it => comparing.side(db, user, it)),
    trend: trend(accepted, spacing),
  }
}

// A line at a glance. This goes by its accepted surveys alone.
pub data Overview { line: ListedLine, survey_count: Int, latest: Side?, change: Change? }

export query overview(user: User, db: State) -> List<Overview> {
  access.lines(db, user).map(((id, saved)) => {
    accepted = access.surveys_of(db, user, id).filter(it => it.survey.stage is :accepted)
    Overview {
      line: lines.listed(id, saved),
      survey_count: accepted.size,
      latest: accepted.last().map(it => comparing.side(db, user, it)),
      change: if accepted.last() is some(latest) {
        since_previous(latest, accepted, saved.setup.spacing)
      } else {
        none
      },
    }
  })
}
