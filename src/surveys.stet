// Reading surveys.
import server/backend { User }
import ../share/profile { Slot, Step }
import ../share/units { Tolerance }
import ./access { Opened }
import ./account
import ./history { Change }
import ./line { Setup }
import ./state { State }
import ./survey { Details, Progress }

// A survey as someone saw it. Their screen may be out of date, so the page passes this back in
// place of an id.
pub data Version { key id: Text, revision: Int }

pub data ShownReview { scientist: Text, at: Moment, message: Text }

pub data FullSurvey {
  version: Version,
  line_id: Text,
  setup: Setup,
  volunteer: Text,
  details: Details,
  tolerance: Tolerance,
  steps: List<Step>,
  progress: Progress,
  wanted: List<Slot>,
  change: Change?,
  review: ShownReview?,
  may_correct: Bool,
  may_review: Bool,
}

export query one(user: User, db: State, id: Text) -> FullSurvey {
  claim succeeds
    == (access.saved(db, id) is some(found)
      and access.may(user, found, :read)
      and db.lines.has(found.survey.line_id))
  claim if succeeds { result.version.id == id and result.is_as_saved(db, user) }

  opened = access.survey(db, user, id, :read)
  in_full(db, user, opened, access.surveys_of(db, user, opened.survey.line_id))
}

// A line's accepted surveys, with the earliest first.
export query accepted_on(user: User, db: State, line_id: Text) -> List<FullSurvey> {
  claim if succeeds {
    every shown in result { shown.is_as_saved(db, user) }
      and result.map(it => it.version.id) == history.accepted_on(db, user, line_id).map(it => it.id)
  }

  accepted = access.surveys_of(db, user, line_id).filter(it => it.survey.stage is :accepted)
  accepted.map(opened => in_full(db, user, opened, accepted))
}

// `others` are the surveys of the same line.
fn in_full(db: State, user: User, opened: Opened, others: [Opened]) -> FullSurvey {
  proved require access.is_in_order(others)
  proved require if db.lines.row(opened.survey.line_id) is some(on) {
    history.has_past_of(db, opened, others, on.setup.spacing)
  }

  claim succeeds == db.lines.has(opened.survey.line_id)
  claim if succeeds {
    result.version.id == opened.id and result.is_as_saved(db, user)
  }

  saved = opened.survey
  setup = access.line(db, user, saved.line_id).setup
  FullSurvey {
    version: Version { id: opened.id, revision: saved.revision },
    line_id: saved.line_id,
    setup,
    volunteer: account.name_of(db, opened.volunteer_id),
    details: saved.details,
    tolerance: saved.tolerance,
    steps: saved.steps,
    progress: saved.progress(),
    wanted: saved.wanted(),
    change: history.since_previous(opened, others, setup.spacing),
    review: saved.review.map(it => {
      ShownReview {
        scientist: account.name_of(db, it.scientist_id),
        at: it.at,
        message: it.message,
      }
    }),
    may_review: access.refusal(user, opened, :review) is none,
    may_correct: access.refusal(user, opened, :correct) is none,
  }
}

// Whether a survey is shown just as it's saved, with its own tolerance and its line's step length.
spec fn FullSurvey.is_as_saved(self, db: State, user: User) -> Bool {
  opened = access.saved(db, @version.id) else return false
  saved = opened.survey
  @version.revision == saved.revision
    and @line_id == saved.line_id
    and db.lines.row(@line_id)?.setup == @setup
    and (@details, @tolerance) == (saved.details, saved.tolerance)
    and @steps == saved.steps
    and @progress == saved.progress()
    and @wanted == saved.wanted()
    and history.is_change_of(db, opened.id, @change)
    and @may_correct == access.may(user, opened, :correct)
    and @may_review == access.may(user, opened, :review)
}
