// Comparing two surveys of one line.
import calls
import server/backend { User }
import ../share/profile { Step }
import ../share/sand { Balance, Comparison }
import ../share/units { Spacing }
import ../share/zone { Zone }
import ./access { Opened }
import ./line { Line, Setup }
import ./log { Entry }
import ./state { State }

pub data Side { entry: Entry, heights: List<Int> }

// `balance` is none unless both surveys cover the zone.
pub data ZoneBalance { zone: Zone, balance: Balance? }

// `choices` has the line's surveys that could be compared instead, with the newest first.
pub data Pair {
  line_id: Text,
  setup: Setup,
  earlier: Side,
  later: Side,
  comparison: Comparison,
  zones: List<ZoneBalance>,
  choices: List<Entry>,
}

// The two may be given in either order.
export query pair(user: User, db: State, first: Text, second: Text) -> Pair {
  claim succeeds
    == (access.saved(db, first) is some(one)
      and access.saved(db, second) is some(other)
      and access.may(user, one, :read)
      and access.may(user, other, :read)
      and one.survey.line_id == other.survey.line_id
      and db.lines.has(one.survey.line_id))
  claim if succeeds {
    ids = (result.earlier.entry.id, result.later.entry.id)
    (ids == (first, second) or ids == (second, first)) and is_as_saved(db, result)
  }

  claim if succeeds {
    log.are_of(result.choices, db, access.surveys_of(db, user, result.line_id).reversed())
  }

  // The sand figures never disagree with the heights beside them.
  claim if succeeds {
    (before, after) = (result.earlier.heights, result.later.heights)
    result.comparison.changes.size == min(before.size, after.size)
      and every pole, change in result.comparison.changes { change == after[pole] - before[pole] }
  }

  (one, other) = (access.survey(db, user, first, :read), access.survey(db, user, second, :read))
  line_id = one.survey.line_id
  if other.survey.line_id != line_id {
    fail calls.invalid("Those surveys are of different lines, so they have no ground in common.")
  }

  (earlier, later) = if one.order() <= other.order() { (one, other) } else { (other, one) }
  Line { setup, zones, .. } = access.line(db, user, line_id)
  Pair {
    line_id,
    setup,
    earlier: side(db, user, earlier),
    later: side(db, user, later),
    comparison: sand.compare(earlier.survey.steps, later.survey.steps, setup.spacing),
    zones: by_zone(earlier.survey.steps, later.survey.steps, zones, setup.spacing),
    choices: access.surveys_of(db, user, line_id).reversed().map(it => log.entry(db, user, it)),
  }
}

fn by_zone(earlier: [Step], later: [Step], zones: [Zone], spacing: Spacing) -> List<ZoneBalance> {
  zones.map(zone => ZoneBalance { zone, balance: sand.in_zone(earlier, later, zone, spacing) })
}

// Whether a pair runs forward in time, and has its surveys' own readings and their line's step
// length.
spec fn is_as_saved(db: State, shown: Pair) -> Bool {
  earlier = access.saved(db, shown.earlier.entry.id) else return false
  later = access.saved(db, shown.later.entry.id) else return false
  on = db.lines.row(earlier.survey.line_id) else return false
  not access.comes_before(later, earlier)
    and shown.line_id == earlier.survey.line_id
    and shown.setup == on.setup
    and shown.earlier.is_of(db, earlier)
    and shown.later.is_of(db, later)
    and shown.comparison == sand.compare(earlier.survey.steps, later.survey.steps, on.setup.spacing)
    and shown.zones.size == on.zones.size
    and every i, part in shown.zones {
      part.zone == on.zones[i]
        and part.balance
          == sand.in_zone(earlier.survey.steps, later.survey.steps, part.zone, on.setup.spacing)
    }
}

pub spec fn Side.is_of(self, db: State, opened: Opened) -> Bool {
  @entry.is_of(db, opened) and @heights == profile.heights(opened.survey.steps)
}

pub fn side(db: State, user: User, opened: Opened) -> Side {
  claim succeeds == db.lines.has(opened.survey.line_id)
  claim if succeeds { result.is_of(db, opened) }

  Side { entry: log.entry(db, user, opened), heights: profile.heights(opened.survey.steps) }
}
