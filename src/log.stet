// Lists of surveys.
import fields
import time
import server/backend { User }
import ../share/units
import ./access { Opened }
import ./account
import ./state { State }
import ./survey { Progress }

pub data Entry {
  key id: Text,
  day: time.Date,
  beach: Text,
  line: Text,
  volunteer: Text,
  length: Int,  // in millimeters
  progress: Progress,
}

pub Entry is fields.Fields

pub fn entry(db: State, user: User, opened: Opened) -> Entry {
  spec saved_line = db.lines.row(opened.survey.line_id)
  claim succeeds == (saved_line is not none)
  claim if succeeds and saved_line is some(on) {
    result.id == opened.id
      and result.day == opened.survey.details.day
      and result.length == on.setup.spacing.units * 10 * opened.survey.steps.size
      and result.progress == opened.survey.progress()
  }

  setup = access.line(db, user, opened.survey.line_id).setup
  Entry {
    id: opened.id,
    day: opened.survey.details.day,
    beach: setup.beach,
    line: setup.name,
    volunteer: account.name_of(db, opened.volunteer_id),
    length: units.distance(setup.spacing, opened.survey.steps.size),
    progress: opened.survey.progress(),
  }
}

// Every survey that the user may see, with the newest first.
export query all(user: User, db: State) -> List<Entry> {
  claim if succeeds {
    result.map(it => it.id) == access.surveys(db, user).reversed().map(it => it.id)
  }

  access.surveys(db, user).reversed().map(opened => entry(db, user, opened))
}

// The surveys that are waiting on the user, with the oldest first.
pub data ToDo { to_finish: List<Entry>, to_review: List<Entry> }

export query to_do(user: User, db: State) -> ToDo {
  claim if succeeds {
    result.to_finish.map(it => it.id)
        == access.own_surveys(db, user)
          .filter(it => it.survey.stage is not :handed_in | :accepted)
          .map(it => it.id)
      and result.to_review.map(it => it.id) == access.surveys_to_review(db, user).map(it => it.id)
  }

  unfinished =
    access.own_surveys(db, user).filter(it => it.survey.stage is :walking_out | :walking_back)
  ToDo {
    to_finish: unfinished.map(opened => entry(db, user, opened)),
    to_review: access.surveys_to_review(db, user).map(opened => entry(db, user, opened)),
  }
}
