// Lists of surveys.
import fields
import time
import server/backend { User }
import ../share/units
import ./access { Opened }
import ./account
import ./state { State }
import ./survey { Progress }

pub data Entry {
  key id: Text,
  day: time.Date,
  beach: Text,
  line: Text,
  volunteer: Text,
  length: Int,  // in millimeters
  progress: Progress,
}

pub Entry is fields.Fields

pub fn entry(db: State, user: User, opened: Opened) -> Entry {
  claim succeeds == db.lines.has(opened.survey.line_id)
  claim if succeeds { result.is_of(db, opened) }

  setup = access.line(db, user, opened.survey.line_id).setup
  Entry {
    id: opened.id,
    day: opened.survey.details.day,
    beach: setup.beach,
    line: setup.name,
    volunteer: account.name_of(db, opened.volunteer_id),
    length: units.distance(setup.spacing, opened.survey.steps.size),
    progress: opened.survey.progress(),
  }
}

// Every survey that the user may see, with the newest first.
export query all(user: User, db: State) -> List<Entry> {
  spec visible = access.surveys(db, user)
  claim if every it in visible { db.lines.has(it.survey.line_id) } { succeeds }
  claim if succeeds { are_of(result, db, visible.reversed()) }

  access.surveys(db, user).reversed().map(opened => entry(db, user, opened))
}

// The surveys that are waiting on the user, with the oldest first.
pub data ToDo { to_finish: List<Entry>, to_review: List<Entry> }

export query to_do(user: User, db: State) -> ToDo {
  claim if every it: Opened {
    access.saved(db, it.id) != it or db.lines.has(it.survey.line_id)
  } {
    succeeds
  }

  claim if succeeds {
    own = access.own_surveys(db, user).filter(it => it.survey.stage is not :handed_in | :accepted)
    are_of(result.to_finish, db, own)
      and are_of(result.to_review, db, access.surveys_to_review(db, user))
  }

  unfinished =
    access.own_surveys(db, user).filter(it => it.survey.stage is :walking_out | :walking_back)
  ToDo {
    to_finish: unfinished.map(opened => entry(db, user, opened)),
    to_review: access.surveys_to_review(db, user).map(opened => entry(db, user, opened)),
  }
}

// ## What the claims go by

pub spec fn Entry.is_of(self, db: State, opened: Opened) -> Bool {
  on = db.lines.row(opened.survey.line_id) else return false
  @id == opened.id
    and @day == opened.survey.details.day
    and @length == on.setup.spacing.units * 10 * opened.survey.steps.size
    and @progress == opened.survey.progress()
}

pub spec fn are_of(entries: [Entry], db: State, surveys: [Opened]) -> Bool {
  entries.size == surveys.size and every i, shown in entries { shown.is_of(db, surveys[i]) }
}
