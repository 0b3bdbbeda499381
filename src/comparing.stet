// Comparing two surveys of one line.
import calls
import server/backend { User }
import ../share/profile
import ../share/sand { Comparison }
import ./access { Opened }
import ./line { Setup }
import ./log { Entry }
import ./state { State }

pub data Side { entry: Entry, heights: List<Int> }

// `choices` has the line's surveys that could be compared instead, with the newest first.
pub data Pair {
  line_id: Text,
  setup: Setup,
  earlier: Side,
  later: Side,
  comparison: Comparison,
  choices: List<Entry>,
}

// The two may be given in either order.
export query pair(user: User, db: State, first: Text, second: Text) -> Pair {
  (one, other) = (access.survey(db, user, first, :read), access.survey(db, user, second, :read))
  line_id = one.survey.line_id
  if other.survey.line_id != line_id {
    fail calls.invalid("Those surveys are of different lines, so they have no ground in common.")
  }

  (earlier, later) = if one.order() <= other.order() { (one, other) } else { (other, one) }
  setup = access.line(db, user, line_id).setup
  Pair {
    line_id,
    setup,
    earlier: side(db, user, earlier),
    later: side(db, user, later),
    comparison: sand.compare(earlier.survey.steps, later.survey.steps, setup.spacing),
    choices: access.surveys_of(db, user, line_id).reversed().map(it => log.entry(db, user, it)),
  }
}

pub fn side(db: State, user: User, opened: Opened) -> Side {
  Side { entry: log.entry(db, user, opened), heights: profile.heights(opened.survey.steps) }
}
