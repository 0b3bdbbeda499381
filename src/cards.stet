// The first screen's card for each line.
import server/backend { User }
import ./access { counting_on }
import ./comparing { Side }
import ./line { Line }
import ./lines { ListedLine }
import ./sand_change { Change, has_past_of, is_change_of, since_previous }
import ./state { State }

// A line at a glance. This goes only by the surveys that count, and `change` is the latest's since
// the one before.
pub data Card { line: ListedLine, survey_count: Int, latest: Side?, change: Change? }

pub fn at_a_glance(db: State, user: User, id: Str, saved: Line) -> Card {
  proved require db.lines.row(id) == saved
  claim succeeds and result.line == lines.listed(id, saved) and result.is_of(db, user)

  counting = access.surveys_of(db, user, id).filter(it => it.survey.counts())
  prove every it in counting { has_past_of(db, it, counting, saved.setup.spacing) }
  Card {
    line: lines.listed(id, saved),
    survey_count: counting.size,
    latest: counting.last().map(it => comparing.side(db, user, it)),
    change: if counting.last() is some(latest) {
      since_previous(latest, counting, saved.setup.spacing)
    } else {
      none
    },
  }
}

// ## What the claims go by

pub spec fn Card.is_of(self, db: State, user: User) -> Bool {
  counting = counting_on(db, user, @line.id)
  last = counting.last() else return @survey_count == 0 and @latest is none and @change is none
  @survey_count == counting.size
    and @latest is some(side)
    and side.is_of(db, last)
    and is_change_of(db, last.id, @change)
}
