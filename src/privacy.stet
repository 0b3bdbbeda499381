// Proves that no reply depends on a survey that its user may not see. Each function makes the same
// call on two States that differ only in such surveys, and compares all that comes back, even a
// refusal. Nothing calls this code. A claim in main.stet lists the exports that are covered.
import calls { CallError, Edit, Seen }
import error
import server/backend { Tx, User }
import ../share/profile { Reading, Slot }
import ./access { Opened }
import ./comparing
import ./corrections { StepChange }
import ./fieldwork
import ./history
import ./log
import ./review { Reason }
import ./roles { Role }
import ./same_day
import ./state { State }
import ./survey { AsideReason, Day, Details }
import ./surveys { Version }

// This doesn't use `access.may`, or a mistake there would change the rule along with the code.
spec fn is_hidden_or_missing(db: State, user: User, id: Str) -> Bool {
  opened = access.saved(db, id) else return true
  opened.volunteer_id != user.id
    and user.role < Role.scientist.rank()
    and opened.survey.stage is not :accepted
}

// Any number of hidden surveys may have been started, changed or discarded.
spec fn look_alike(db: State, twin: State, user: User) -> Bool {
  identical(db.lines, twin.lines) and identical(db.names, twin.names) and every id: Text {
    access.saved(db, id) == access.saved(twin, id)
      or (is_hidden_or_missing(db, user, id) and is_hidden_or_missing(twin, user, id))
  }
}

type Outcome<T> = replied(T) | refused(CallError) | failed(error.Error)

fn outcome<T>(call: fn() -> T fails CallError | error.Error) -> Outcome<T> {
  :replied(call() catch failure {
    match failure {
      CallError(refusal) => return :refused(refusal)
      error.Error(cause) => return :failed(cause)
    }
  })
}

pub proof fn same_lists(one: [Opened], other: [Opened]) {
  require access.is_in_order(one) and access.is_in_order(other)
  require every it: Opened { one.has(it) == other.has(it) }
  claim identical(one, other)

  same_members_sorted(one, other, access.comes_before)
}

proof fn same_on_each_line(db: State, twin: State, user: User) {
  require look_alike(db, twin, user)
  claim every line_id: Text {
    if access.surveys_of(db, user, line_id) returns one
        and access.surveys_of(twin, user, line_id) returns other {
      identical(one, other)
    }
  } by {
    same_lists(access.surveys_of(db, user, line_id), access.surveys_of(twin, user, line_id))
  }
}

// ## Queries

pub fn log_tells_nothing(db: State, twin: State, user: User) -> ProofOnly<Bool> fails nothing {
  proved require look_alike(db, twin, user)
  claim result

  (all, all_twin) = (access.surveys(db, user), access.surveys(twin, user))
  proof same_lists(all, all_twin)
  (one, other) = (outcome(() => log.all(user, db)), outcome(() => log.all(user, twin)))
  proof_only(identical(one, other))
}

pub fn to_do_tells_nothing(db: State, twin: State, user: User) -> ProofOnly<Bool> fails nothing {
  proved require look_alike(db, twin, user)
  claim result

  (own, own_twin) = (access.own_surveys(db, user), access.own_surveys(twin, user))
  proof same_lists(own, own_twin)
  (waiting, waiting_twin) =
    (access.surveys_to_review(db, user), access.surveys_to_review(twin, user))
  proof same_lists(waiting, waiting_twin)
  (one, other) = (outcome(() => log.to_do(user, db)), outcome(() => log.to_do(user, twin)))
  proof_only(identical(one, other))
}

pub fn survey_tells_nothing(db: State, twin: State, user: User, id: Text) -> ProofOnly<Bool>
    fails nothing {
  proved require look_alike(db, twin, user)
  claim result

  proof same_on_each_line(db, twin, user)
  (one, other) =
    (outcome(() => surveys.one(user, db, id)), outcome(() => surveys.one(user, twin, id)))
  proof_only(identical(one, other))
}

pub fn download_tells_nothing(db: State, twin: State, user: User, line_id: Text) -> ProofOnly<Bool>
    fails nothing {
  proved require look_alike(db, twin, user)
  claim result

  proof same_on_each_line(db, twin, user)
  (one, other) = (
    outcome(() => surveys.accepted_on(user, db, line_id)),
    outcome(() => surveys.accepted_on(user, twin, line_id)),
  )
  proof_only(identical(one, other))
}

pub fn form_notice_tells_nothing(
  db: State,
  twin: State,
  user: User,
  line_id: Text,
  day: Day,
  own_id: Text?,
) -> ProofOnly<Bool> fails nothing {
  proved require look_alike(db, twin, user)
  claim result

  proof same_on_each_line(db, twin, user)
  (one, other) = (
    outcome(() => same_day.for_date(user, db, line_id, day, own_id)),
    outcome(() => same_day.for_date(user, twin, line_id, day, own_id)),
  )
  proof_only(identical(one, other))
}

pub fn survey_notice_tells_nothing(db: State, twin: State, user: User, id: Text) -> ProofOnly<Bool>
    fails nothing {
  proved require look_alike(db, twin, user)
  claim result

  proof same_on_each_line(db, twin, user)
  (one, other) = (
    outcome(() => same_day.for_survey(user, db, id)),
    outcome(() => same_day.for_survey(user, twin, id)),
  )
  proof_only(identical(one, other))
}

pub fn comparison_tells_nothing(
  db: State,
  twin: State,
  user: User,
  first: Text,
  second: Text,
) -> ProofOnly<Bool> fails nothing {
  proved require look_alike(db, twin, user)
  claim result

  proof same_on_each_line(db, twin, user)
  (one, other) = (
    outcome(() => comparing.pair(user, db, first, second)),
    outcome(() => comparing.pair(user, twin, first, second)),
  )
  proof_only(identical(one, other))
}

pub fn history_tells_nothing(db: State, twin: State, user: User, line_id: Text) -> ProofOnly<Bool>
    fails nothing {
  proved require look_alike(db, twin, user)
  claim result

  proof same_on_each_line(db, twin, user)
  (one, other) = (
    outcome(() => history.of_line(user, db, line_id)),
    outcome(() => history.of_line(user, twin, line_id)),
  )
  proof_only(identical(one, other))
}

pub fn overview_tells_nothing(db: State, twin: State, user: User) -> ProofOnly<Bool> fails nothing {
  proved require look_alike(db, twin, user)
  claim result

  proof same_on_each_line(db, twin, user)
  (one, other) =
    (outcome(() => history.overview(user, db)), outcome(() => history.overview(user, twin)))
  proof_only(identical(one, other))
}

// ## Mutations

pub type Write =
  | record(Seen<Version>, Slot, Reading)
  | turn_back(Seen<Version>)
  | walk_on(Seen<Version>)
  | hand_in(Seen<Version>)
  | change_step(Seen<Version>, Int, StepChange)
  | change_details(Text, Edit<Details>)
  | discard(Seen<Version>)
  | accept(Seen<Version>)
  | send_back(Seen<Version>, Reason)
  | set_aside(Seen<Version>, AsideReason)
  | bring_back(Seen<Version>)

fn outcome_of(user: User, edit db: State, edit tx: Tx, write: Write) -> Outcome<Details?> {
  :replied(send(user, edit db, edit tx, write) catch failure {
    match failure {
      CallError(refusal) => return :refused(refusal)
      error.Error(cause) => return :failed(cause)
    }
  })
}

fn send(user: User, edit db: State, edit tx: Tx, write: Write) -> Details? {
  match write {
    :record(seen, slot, reading) => fieldwork.record(user, edit db, seen, slot, reading)
    :turn_back(seen) => fieldwork.turn_back(user, edit db, seen)
    :walk_on(seen) => fieldwork.walk_on(user, edit db, seen)
    :hand_in(seen) => fieldwork.hand_in(user, edit db, seen)
    :change_step(seen, index, change) => corrections.change_step(user, edit db, seen, index, change)
    :change_details(id, change) =>
      return corrections.change_details(user, edit db, edit tx, id, change)
    :discard(seen) => corrections.discard(user, edit db, seen)
    :accept(seen) => review.accept(user, edit db, edit tx, seen)
    :send_back(seen, reason) => review.send_back(user, edit db, edit tx, seen, reason)
    :set_aside(seen, reason) => review.set_aside(user, edit db, edit tx, seen, reason)
    :bring_back(seen) => review.bring_back(user, edit db, seen)
  }

  none
}

// The two still look alike afterward, so a write can't copy a secret to where it would be shown.
pub fn write_tells_nothing(
  edit db: State,
  edit twin: State,
  edit tx: Tx,
  edit twin_tx: Tx,
  user: User,
  write: Write,
) -> ProofOnly<Bool> fails nothing {
  proved require look_alike(db, twin, user) and tx.now == twin_tx.now
  claim result

  prove every id: Text {
    if not is_hidden_or_missing(db, user, id) {
      identical(access.saved(db, id), access.saved(twin, id))
    }
  }

  one = outcome_of(user, edit db, edit tx, write)
  other = outcome_of(user, edit twin, edit twin_tx, write)
  prove identical(one, other) by { cases write }
  prove look_alike(db, twin, user) by { cases write }
  proof_only(identical(one, other) and look_alike(db, twin, user))
}
