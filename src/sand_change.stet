// How much sand came or went between two surveys of a line.
import fields
import json { Json }
import time
import ../share/profile { Step }
import ../share/sand
import ../share/units { Spacing }
import ./access { Opened }
import ./state { State }

// The net change since an earlier survey, over `length` of ground. Whatever holds a Change says
// which survey that is, and which ground.
pub data Change { earlier_id: Text, earlier_day: time.Date, amount: Int, length: Int }

pub Change is fields.Fields

// Open tabs and scripts read a reply by these names.
pub Change is Json {
  earlier_id as "previous_id"
  earlier_day as "previous_day"
}

// The change since the counting survey just before, over the ground that both covered.
// `others` are the surveys of the same line, with the earliest first.
pub fn since_previous(opened: Opened, others: [Opened], spacing: Spacing) -> Change? {
  claim every db: State {
    if has_past_of(db, opened, others, spacing) { is_change_of(db, opened.id, result) }
  }

  if opened.survey.steps.is_empty() { return none }
  previous = try others.last_where(it => it.survey.counts() and it.order() < opened.order())
  comparison = sand.compare(previous.survey.steps, opened.survey.steps, spacing)
  Change {
    earlier_id: previous.id,
    earlier_day: previous.survey.details.day,
    amount: comparison.balance.net(),
    length: units.distance(spacing, comparison.step_count()),
  }
}

// ## What the claims go by
// These are written from the rules, and go by what's saved and not by what a query passes along.

// Whether `one` is a counting survey of the same line as `other`, and came before it.
spec fn is_past_of(db: State, one: Opened, other: Opened) -> Bool {
  access.saved(db, one.id) == one
    and one.survey.stage is :accepted
    and one.survey.aside is none
    and one.survey.line_id == other.survey.line_id
    and access.comes_before(one, other)
}

// Whether `shown` is the change in a saved survey since the counting one just before it.
pub spec fn is_change_of(db: State, id: Str, shown: Change?) -> Bool {
  opaque

  opened = access.saved(db, id) else return false
  on = db.lines.row(opened.survey.line_id) else return false
  if opened.survey.steps.is_empty() { return shown is none }
  change = shown else return every it: Opened { not is_past_of(db, it, opened) }
  previous = access.saved(db, change.earlier_id) else return false
  (earlier, later) = (previous.survey.steps, opened.survey.steps)
  is_past_of(db, previous, opened)
    and every it: Opened {
      not (is_past_of(db, it, opened) and access.comes_before(previous, it))
    }
    and change.earlier_day == previous.survey.details.day
    and change.amount == net_change(earlier, later, on.setup.spacing)
    and change.length == on.setup.spacing.units * 10 * min(earlier.size, later.size)
}

// Whether `since_previous` has been given the line's own step length, and all that it has to
// search.
pub spec fn has_past_of(db: State, opened: Opened, others: [Opened], spacing: Spacing) -> Bool {
  line_id = opened.survey.line_id
  access.saved(db, opened.id) == opened
    and db.lines.row(line_id)?.setup.spacing == spacing
    and access.is_in_order(others)
    and every it in others {
      access.saved(db, it.id) == it and it.survey.line_id == line_id
    }
    and every it: Opened {
      if is_past_of(db, it, opened) { others.has(it) }
    }
}

pub spec fn net_change(earlier: [Step], later: [Step], spacing: Spacing) -> Int {
  balance = sand.compare(earlier, later, spacing).balance
  balance.gained - balance.lost
}
