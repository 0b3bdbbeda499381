// What every mutation of a saved survey does first and last.
import calls { Seen }
import server/backend { User }
import server/private_rows { Private }
import ./access { Action, Opened }
import ./state { State }
import ./survey { Survey }
import ./surveys { Version }

// Returns the survey if the user may act on it, and it hasn't changed since their screen showed it.
pub fn as_seen(db: State, user: User, seen: Seen<Version>, action: Action) -> Opened {
  claim succeeds == (current(db, user, seen, action) is not none)
  claim if succeeds { access.saved(db, seen.value.id) == result }
  claim if succeeds {
    result.id == seen.value.id and result.survey.revision == seen.value.revision
  }

  opened = access.survey(db, user, seen.value.id, action)
  seen.check_unchanged(
    Version { id: opened.id, revision: opened.survey.revision },
    message: "This survey has changed since you saw it. Check it, and then try again.",
  )
  opened
}

pub fn save(edit db: State, opened: Opened, changed: Survey) {
  if changed == opened.survey { return }
  revised = Survey { ..changed, revision: opened.survey.revision + 1 }
  db.surveys.put(opened.id, Private(opened.volunteer_id, revised))
}

// ## What the mutations' claims go by

// The survey that a screen showed, or none if it has changed or the user may not do this to it.
pub spec fn current(db: State, user: User, seen: Seen<Version>, action: Action) -> Survey? {
  opened = try access.saved(db, seen.value.id)
  is_unchanged = opened.survey.revision == seen.value.revision
  if is_unchanged and access.may(user, opened, action) { opened.survey } else { none }
}

// Whether every name, every line and every other survey is as it was.
pub spec fn spares_the_rest(before: State, after: State, id: Str) -> Bool {
  after.surveys.differs_only_at(before.surveys, id)
    and identical(after.lines, before.lines)
    and identical(after.names, before.names)
}

// Whether the survey under `id` is now `expected`, and that's all that has changed. It's a new
// revision, unless it's just as it was.
pub spec fn has_become(before: State, after: State, id: Str, expected: Survey) -> Bool {
  was = access.saved(before, id) else return false
  revision = was.survey.revision + if expected == was.survey { 0 } else { 1 }
  access.saved(after, id) is some(now)
    and now.survey.revision == revision
    and now == Opened { ..was, survey: Survey { ..expected, revision: now.survey.revision } }
    and spares_the_rest(before, after, id)
}
