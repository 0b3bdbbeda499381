// What every mutation of a saved survey does first and last.
import calls { Seen }
import server/backend { User }
import server/private_rows { Private }
import ./access { Action, Opened }
import ./state { State }
import ./survey { Survey }
import ./surveys { Version }

// Returns the survey if the user may act on it, and it hasn't changed since their screen showed it.
pub fn as_seen(db: State, user: User, seen: Seen<Version>, action: Action) -> Opened {
  claim if succeeds {
    result.id == seen.value.id and result.survey.revision == seen.value.revision
  }

  opened = access.survey(db, user, seen.value.id, action)
  seen.check_unchanged(
    Version { id: opened.id, revision: opened.survey.revision },
    message: "This survey has changed since you saw it. Check it, and then try again.",
  )
  opened
}

pub fn save(edit db: State, opened: Opened, changed: Survey) {
  if changed == opened.survey { return }
  revised = Survey { ..changed, revision: opened.survey.revision + 1 }
  db.surveys.put(opened.id, Private(opened.volunteer_id, revised))
}
