// Who may see and do what. Queries and mutations get their rows from these functions, and don't
// test the user themselves.
import calls
import time
import server/backend { Staff, Tx, User }
import server/members { Member }
import server/private_rows { Private }
import ./line { Line }
import ./roles { Role }
import ./state { State }
import ./survey { most_unaccepted, Stage, Survey }

pub fn is_scientist(user: User) -> Bool { user.role >= Role.scientist.rank() }

// ## Accounts

// Whether a scientist or an admin, who has this id and rank, may disable or enable an account.
pub fn may_change_account(staff_id: Str, rank: Int, member: Member) -> Bool {
  member.role < rank
    or (member.role == rank and rank >= Role.admin.rank() and member.id != staff_id)
}

// The ids of a disabled account's surveys that aren't accepted.
pub fn surveys_to_discard(db: State, _staff: Staff, tx: Tx, volunteer_id: Str) -> List<Text> {
  member = tx.members.get(volunteer_id) else fail calls.not_found("There's no such account.")
  if not may_change_account(tx.user_id, tx.role, member) {
    fail calls.forbidden("Only someone who may enable this account can discard its surveys.")
  }

  if not member.disabled {
    fail calls.invalid("This account is enabled, so its surveys can't be discarded.")
  }

  db.surveys.all_with_key(it => it.unaccepted, volunteer_id).keys()
}

// ## Lines
// Everyone who is signed in may see every line. Only a scientist's call has a `Staff`.

// They come in order of their beach and their name.
pub fn lines(db: State, _user: User) -> List<(Text, Line)> {
  claim every (id, listed) in result { db.lines.row(id) == listed }
  claim every id: Text {
    if db.lines.has(id) { result.any(it => it.0 == id) }
  }

  db.lines.all_by(it => it.name).to_list()
}

pub fn line(db: State, _user: User, id: Str) -> Line {
  claim if succeeds { db.lines.row(id) == result } else { db.lines.row(id) is none }

  db.lines.get(id) else fail no_such_line()
}

pub fn line_to_change(db: State, _staff: Staff, id: Str) -> Line {
  db.lines.get(id) else fail no_such_line()
}

fn no_such_line() -> calls.CallError {
  calls.not_found("There's no such line. It may have been deleted.")
}

// ## Surveys

// A survey that the user may see.
pub data Opened { id: Text, volunteer_id: Text, survey: Survey }

// Of two on the same day, the one that was started first has the lower id.
pub fn Opened.order(self) -> (time.Date, Text) { (@survey.details.day, @id) }

// This is the only way for a query or a mutation to look inside a saved survey.
pub fn open(user: User, id: Str, stored: Private<Survey>) -> Opened? {
  claim unsealed(id, stored) is some(whole)
    and result == if may(user, whole, :read) { some(whole) } else { none }
  claim if result is some(opened) {
    stored.owner == user.id
      or user.role >= Role.scientist.rank()
      or opened.survey.stage is :accepted
  }

  inside = try stored.read(private_rows.read_as(stored.owner))
  if not (stored.owner == user.id or is_scientist(user) or inside.stage is :accepted) {
    return none
  }

  Opened { id, volunteer_id: stored.owner, survey: inside }
}

pub type Action = read | correct | review | set_aside | bring_back

// Returns why the user may not do this to a survey that they can see, or none if they may. The
// screens ask too, so they offer only what the server would allow.
pub fn refusal(user: User, opened: Opened, action: Action) -> Str? {
  claim if action is :correct {
    (result is none) == (opened.volunteer_id == user.id and opened.survey.stage != :accepted)
  }

  claim if action is :review {
    (result is none) == (user.role >= Role.scientist.rank() and opened.survey.stage is :handed_in)
  }

  claim if action is :set_aside | :bring_back { (result is none) == may(user, opened, action) }

  match action {
    :read => none
    :correct => correcting_refusal(opened.volunteer_id == user.id, opened.survey.stage)
    :review => reviewing_refusal(is_scientist(user), opened.survey.stage)
    :set_aside => setting_aside_refusal(
      is_scientist(user),
      opened.survey.stage,
      opened.survey.aside is not none,
    )
    :bring_back => bringing_back_refusal(is_scientist(user), opened.survey.aside is not none)
  }
}

table correcting_refusal(is_own: Bool, stage: Stage) -> Str? {
  false | _         => "Only the volunteer who walked this survey can change it."
  true  | :accepted => "This survey has been accepted, so it can't be changed any more."
  true  | _         => none
}

table reviewing_refusal(is_scientist: Bool, stage: Stage) -> Str? {
  false | _          => "Only a scientist can review a survey."
  true  | :handed_in => none
  true  | :accepted  => "This survey has already been accepted."
  true  | _          => "This survey is with its volunteer, who has yet to hand it in."
}

table setting_aside_refusal(is_scientist: Bool, stage: Stage, is_aside: Bool) -> Str? {
  false | _         | _     => "Only a scientist can set a survey aside."
  true  | :accepted | false => none
  true  | :accepted | true  => "This survey has already been set aside."
  true  | _         | _     => "Only an accepted survey can be set aside."
}

table bringing_back_refusal(is_scientist: Bool, is_aside: Bool) -> Str? {
  false | _     => "Only a scientist can bring a survey back."
  true  | true  => none
  true  | false => "This survey isn't set aside."
}

// A survey that the user can't see gets the same answer as one that doesn't exist.
pub fn survey(db: State, user: User, id: Str, action: Action) -> Opened {
  claim succeeds == (saved(db, id) is some(found) and may(user, found, action))
  claim if succeeds { saved(db, id) == result }

  stored = db.surveys.get(id) else fail no_such_survey()
  opened = open(user, id, stored) else fail no_such_survey()
  if refusal(user, opened, action) is some(reason) { fail calls.forbidden(reason) }
  opened
}

fn no_such_survey() -> calls.CallError {
  calls.not_found("That survey has been discarded, or isn't yours to see.")
}

pub fn check_room_for_survey(db: State, user: User) {
  count = db.surveys.count_by(it => it.unaccepted, user.id)
  if count >= most_unaccepted {
    fail calls.invalid(
      "You have {count} surveys that aren't accepted. Discard some, or wait for a scientist to accept them."
    )
  }
}

// Each list has all of its surveys that the user may see and no others, with the earliest first.

pub fn surveys(db: State, user: User) -> List<Opened> {
  claim every it: Opened { result.has(it) == is_visible(db, user, it) }
  claim is_in_order(result)

  open_all(db, user, db.surveys.all().keys())
}

pub fn surveys_of(db: State, user: User, line_id: Str) -> List<Opened> {
  claim every it: Opened {
    result.has(it) == (is_visible(db, user, it) and it.survey.line_id == line_id)
  }

  claim is_in_order(result)

  open_all(db, user, db.surveys.all_with_key(it => it.line, line_id).keys())
}

pub fn own_surveys(db: State, user: User) -> List<Opened> {
  claim every it: Opened {
    result.has(it) == (saved(db, it.id) == it and it.volunteer_id == user.id)
  }

  claim is_in_order(result)

  open_all(db, user, db.surveys.all_with_key(it => it.volunteer, user.id).keys())
}

pub fn surveys_to_review(db: State, user: User) -> List<Opened> {
  claim every it: Opened {
    result.has(it) == (saved(db, it.id) == it and may(user, it, :review))
  }

  claim is_in_order(result)

  ids = db.surveys.all_with_key(it => it.stage, Stage.handed_in.name).keys()
  prove every id: Text {
    if saved(db, id)?.survey.stage == :handed_in { ids.has(id) }
  }

  open_all(db, user, ids).filter(opened => refusal(user, opened, :review) is none)
}

fn open_all(db: State, user: User, ids: [Text]) -> List<Opened> {
  proved require every i in 0..ids.size {
    every j in i + 1..ids.size { ids[i] != ids[j] }
  }

  claim every it: Opened {
    result.has(it) == (is_visible(db, user, it) and ids.has(it.id))
  }

  claim is_in_order(result)

  ids.filter_map(id => open(user, id, try db.surveys.get(id))).sorted_by(opened => opened.order())
}

// ## What the claims go by
// These are written from the rules, and share no code with what they check. Only a claim can call
// them, so they show a query nothing.

spec fn unsealed(id: Str, stored: Private<Survey>) -> Opened? {
  inside = try stored.read(private_rows.read_as(stored.owner))
  Opened { id, volunteer_id: stored.owner, survey: inside }
}

// The survey that's saved under an id, whoever may see it.
pub spec fn saved(db: State, id: Str) -> Opened? { unsealed(id, try db.surveys.row(id)) }

pub spec fn may(user: User, opened: Opened, action: Action) -> Bool {
  (is_own, is_staff) = (opened.volunteer_id == user.id, user.role >= Role.scientist.rank())
  match action {
    :read => is_own or is_staff or opened.survey.stage is :accepted
    :correct => is_own and opened.survey.stage is not :accepted
    :review => is_staff and opened.survey.stage is :handed_in
    :set_aside => is_staff and opened.survey.stage is :accepted and opened.survey.aside is none
    :bring_back => is_staff and opened.survey.aside is not none
  }
}

// Whether this is a survey just as it's saved, and one that the user may see.
pub spec fn is_visible(db: State, user: User, opened: Opened) -> Bool {
  saved(db, opened.id) == opened and may(user, opened, :read)
}

// A line's surveys that count, with the earliest first. This relies on the claims of `surveys_of`.
pub spec fn counting_on(db: State, user: User, line_id: Str) -> [Opened] {
  surveys_of(db, user, line_id)
    .filter(it => it.survey.stage is :accepted and it.survey.aside is none)
}

pub spec fn comes_before(one: Opened, other: Opened) -> Bool {
  (day, other_day) = (one.survey.details.day, other.survey.details.day)
  day < other_day or (day == other_day and one.id < other.id)
}

// Whether the earliest is first, and none comes twice.
pub spec fn is_in_order(surveys: [Opened]) -> Bool {
  every i in 0..surveys.size {
    every j in i + 1..surveys.size { comes_before(surveys[i], surveys[j]) }
  }
}
