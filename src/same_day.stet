// The other surveys that a line has for a date. This is only advice, and no mutation goes by it.
import server/backend { User }
import ./access { Opened }
import ./log { Entry }
import ./state { State }
import ./survey { Day }

const most_named = 5

// `named` has the first few that were started, and `more` counts the rest.
pub data Others { named: List<Entry> = [], more: Int = 0 }

// For the date in a form. `own_id` is the survey that the form is about, if it has been started.
export query for_date(user: User, db: State, line_id: Text, day: Day, own_id: Text?) -> Others {
  spec found = find(db, user, line_id, day, own_id)
  claim succeeds == (db.lines.has(line_id) or found.is_empty())
  claim if succeeds { result.sums_up(db, found) }

  // Nobody is sent to their own survey, to one that's been dealt with, or to one that won't open.
  claim if succeeds {
    every shown in result.named {
      own_id != shown.id
        and shown.progress is not :set_aside
        and access.saved(db, shown.id) is some(linked)
        and access.may(user, linked, :read)
    }
  }

  summary(db, user, find(db, user, line_id, day, own_id))
}

// For a survey's own screen, which waits for this. So it succeeds whenever `surveys.one` does.
export query for_survey(user: User, db: State, id: Text) -> Others {
  claim if access.saved(db, id) is some(own) and access.may(user, own, :read) {
    succeeds or not db.lines.has(own.survey.line_id)
  } else {
    fails
  }

  claim if succeeds and access.saved(db, id) is some(own) {
    if own.survey.aside is none {
      result.sums_up(db, find(db, user, own.survey.line_id, own.survey.details.day, id))
    } else {
      result.sums_up(db, [])
    }
  }

  saved = access.survey(db, user, id, :read).survey
  if saved.aside is not none { return Others {} }
  summary(db, user, find(db, user, saved.line_id, saved.details.day, id))
}

// A survey that the user may not see is left out, since even a count would give it away.
fn find(db: State, user: User, line_id: Str, day: Day, own_id: Str?) -> List<Opened> {
  claim every it: Opened {
    result.has(it)
      == (access.is_visible(db, user, it)
        and it.survey.line_id == line_id
        and it.survey.details.day == day
        and it.survey.aside is none
        and own_id != it.id)
  }

  // They're in the order that they were started, and none comes twice.
  claim every i in 0..result.size {
    every j in i + 1..result.size { result[i].id < result[j].id }
  }

  access.surveys_of(db, user, line_id)
    .filter(it => it.survey.details.day == day and it.survey.aside is none and own_id != it.id)
}

fn summary(db: State, user: User, found: [Opened]) -> Others {
  named = found[..min(found.size, most_named)].map(opened => log.entry(db, user, opened))
  Others { named, more: found.size - named.size }
}

// ## What the claims go by

spec fn Others.sums_up(self, db: State, found: [Opened]) -> Bool {
  if found.size <= 5 { return log.are_of(@named, db, found) and @more == 0 }
  log.are_of(@named, db, found[..5]) and @more == found.size - 5
}
