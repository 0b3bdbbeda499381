// Reading surveys.
import json { Json }
import server/backend { User }
import ../share/profile { Slot, Step }
import ../share/units { Tolerance }
import ./access { Opened }
import ./account
import ./line { Setup }
import ./sand_change { Change }
import ./state { State }
import ./survey { Aside, Details, Progress, Review, Survey }

// A survey as someone saw it. Their screen may be out of date, so the page passes this back in
// place of an id.
pub data Version { key id: Text, revision: Int }

pub data ShownReview { scientist: Text, at: Moment, message: Text }
pub data ShownAside { scientist: Text, at: Moment, reason: Text }

// Open tabs and scripts read a reply by this name.
pub ShownAside is Json { reason as "message" }

pub data FullSurvey {
  version: Version,
  line_id: Text,
  setup: Setup,
  volunteer: Text,
  details: Details,
  tolerance: Tolerance,
  steps: List<Step>,
  progress: Progress,
  wanted: List<Slot>,
  change: Change?,  // since the counting survey before
  review: ShownReview?,
  aside: ShownAside?,
  may_correct: Bool,
  may_review: Bool,
  may_set_aside: Bool,
  may_bring_back: Bool,
}

export query one(user: User, db: State, id: Text) -> FullSurvey {
  claim succeeds
    == (access.saved(db, id) is some(found)
      and access.may(user, found, :read)
      and db.lines.has(found.survey.line_id))
  claim if succeeds { result.version.id == id and result.is_as_saved(db, user) }

  opened = access.survey(db, user, id, :read)
  line_id = opened.survey.line_id
  setup = access.line(db, user, line_id).setup
  in_full(db, user, opened, setup, access.surveys_of(db, user, line_id))
}

// A line's accepted surveys, even those that are set aside, with the earliest first.
export query accepted_on(user: User, db: State, line_id: Text) -> List<FullSurvey> {
  claim succeeds == (db.lines.has(line_id) or accepted_ones(db, user, line_id).is_empty())
  claim if succeeds {
    every shown in result { shown.is_as_saved(db, user) }
      and result.map(it => it.version.id) == accepted_ones(db, user, line_id).map(it => it.id)
  }

  accepted = access.surveys_of(db, user, line_id).filter(it => it.survey.stage is :accepted)
  if accepted.is_empty() { return [] }
  setup = access.line(db, user, line_id).setup
  prove every it in accepted { sand_change.has_past_of(db, it, accepted, setup.spacing) }
  accepted.map(opened => in_full(db, user, opened, setup, accepted))
}

// `setup` is the survey's line's, and `others` are the surveys of that line.
fn in_full(db: State, user: User, opened: Opened, setup: Setup, others: [Opened]) -> FullSurvey {
  claim result.version.id == opened.id
  claim if sand_change.has_past_of(db, opened, others, setup.spacing)
      and db.lines.row(opened.survey.line_id)?.setup == setup {
    result.is_as_saved(db, user)
  }

  saved = opened.survey
  FullSurvey {
    version: Version { id: opened.id, revision: saved.revision },
    line_id: saved.line_id,
    setup,
    volunteer: account.name_of(db, opened.volunteer_id),
    details: saved.details,
    tolerance: saved.tolerance,
    steps: saved.steps,
    progress: saved.progress(),
    wanted: saved.wanted(),
    change: sand_change.since_previous(opened, others, setup.spacing),
    review: shown_review(db, saved),
    aside: shown_aside(db, saved),
    may_review: access.refusal(user, opened, :review) is none,
    may_correct: access.refusal(user, opened, :correct) is none,
    may_set_aside: access.refusal(user, opened, :set_aside) is none,
    may_bring_back: access.refusal(user, opened, :bring_back) is none,
  }
}

fn shown_review(db: State, saved: Survey) -> ShownReview? {
  Review { scientist_id, at, message } = try saved.review
  ShownReview { scientist: account.name_of(db, scientist_id), at, message }
}

fn shown_aside(db: State, saved: Survey) -> ShownAside? {
  Aside { scientist_id, at, reason } = try saved.aside
  ShownAside { scientist: account.name_of(db, scientist_id), at, reason }
}

// ## What the claims go by

spec fn accepted_ones(db: State, user: User, line_id: Str) -> [Opened] {
  access.surveys_of(db, user, line_id).filter(it => it.survey.stage is :accepted)
}

// Whether a survey is shown just as it's saved, with its own tolerance and its line's step length.
spec fn FullSurvey.is_as_saved(self, db: State, user: User) -> Bool {
  opened = access.saved(db, @version.id) else return false
  saved = opened.survey
  @version.revision == saved.revision
    and @line_id == saved.line_id
    and db.lines.row(@line_id)?.setup == @setup
    and (@details, @tolerance) == (saved.details, saved.tolerance)
    and @steps == saved.steps
    and @progress == saved.progress()
    and @wanted == saved.wanted()
    and sand_change.is_change_of(db, opened.id, @change)
    and @may_correct == access.may(user, opened, :correct)
    and @may_review == access.may(user, opened, :review)
    and @may_set_aside == access.may(user, opened, :set_aside)
    and @may_bring_back == access.may(user, opened, :bring_back)
}
