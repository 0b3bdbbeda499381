// What the server saves, and the rules that it follows. Rows are held in memory, and each change is
// synced to a log on disk before the reply is sent.
import server/members
import server/private_rows { Private }
import server/saved_state
import server/store
import ./line { Line }
import ./roles { Role }
import ./survey { Survey }

// A form shows the message that follows each `where`.
pub type UserName = Text
  where not it.is_blank() and it.char_count() <= 100, "Enter a name of up to 100 characters."

pub type State {
  // By user id. Show these to others, and not email addresses.
  pub names: store.Table<Text, UserName> = store.Table(),

  // By user id, for those who have been enabled. A decision about a disabled account goes by this,
  // since the account may have been enabled and then disabled again.
  pub times_enabled: store.Table<Text, Int> = store.Table(),

  pub lines: store.Table<Text, Line, store.InMemory, line.Indexes> = store.Table(),  // by id

  // By id. They're private, since one that isn't accepted is only for its volunteer and scientists.
  pub surveys: store.Table<Text, Private<Survey>, store.InMemory, survey.Indexes> = store.Table(),
}

pub State is store.Tables

pub const database = saved_state.Database<State>.new()

// Users sign in with an email address that they've shown is theirs. Their session is in a cookie.
pub const store_options: saved_state.Options = saved_state.Options {
  members: members.Options {
    token_transport: :cookie,
    names: :confirmed_emails,
    top_role: Role.admin.rank(),  // so that an admin who leaves can be removed by another
  },
}

pub State is saved_state.Stored {
  keeps_members = true
  keeps_jobs = true
  staff_role = Role.scientist.rank()  // An export that takes `Staff` is for scientists and admins.

  // This runs after every change, whichever mutation, job or sign-up made it. If a rule is broken,
  // nothing is saved. A rule that's in a `proved require` is also proved for every mutation.
  fn rules(before: State, after: State, edit tx: saved_state.Tx) {
    // A new table won't compile until it's listed here, as a reminder to give it a rule.
    State { names, times_enabled, lines, surveys } = after
    is_scientist = tx.role >= Role.scientist.rank()

    only_own_name = names.all_changes(before.names, (member_id, _, _) => member_id == tx.user_id)
    tx.guard_rule("only a scientist can set someone else's name", only_own_name or is_scientist)

    tx.guard_rule(
      "only a scientist can count an account as enabled",
      times_enabled.all_changes(before.times_enabled, (_, _, _) => is_scientist),
    )

    kept_lines = tx.keeps_rule(
      "only a scientist can set up, change or delete a line",
      lines.all_changes(before.lines, (_, _, _) => is_scientist),
    )
    proved require kept_lines

    kept_own_work = tx.keeps_rule(
      "only its volunteer can start or correct a survey",
      only_own_work(before, after, tx.user_id, is_scientist),
    )
    proved require kept_own_work

    kept_discarding = tx.keeps_rule(
      "only its volunteer can discard a survey, or whoever may enable their disabled account",
      surveys.all_changes(before.surveys, (_, old_row, new_row) => {
        (some(row), none) = (old_row, new_row) else return true
        row.owner == tx.user_id or may_enable(tx, row.owner)
      }),
    )
    proved require kept_discarding

    kept_final = tx.keeps_rule(
      "an accepted survey never changes, but for a scientist's setting it aside or bringing it back",
      accepted_surveys_stay(before, after, is_scientist),
    )
    proved require kept_final

    kept_accepting = tx.keeps_rule(
      "only a scientist can accept a survey, and only as it was handed in",
      only_scientists_accept(before, after, is_scientist),
    )
    proved require kept_accepting

    kept_terms = tx.keeps_rule(
      "a survey keeps its line and its tolerance, and each change is a new revision",
      surveys_keep_their_terms(before, after),
    )
    proved require kept_terms

    // People measure by a line's printed sheet before any survey of it is saved.
    kept_spacing =
      tx.keeps_rule("a line's step length never changes", lines_keep_their_spacing(before, after))
    proved require kept_spacing

    kept_surveyed_lines =
      tx.keeps_rule("a line that has surveys stays", surveyed_lines_stay(before, after))
    proved require kept_surveyed_lines

    kept_open_line = tx.keeps_rule(
      "a survey starts on a line that's in use",
      surveys_start_on_open_lines(before, after),
    )
    proved require kept_open_line

    kept_limit = tx.keeps_rule(
      "a new survey leaves its volunteer within the limit on those that aren't accepted",
      volunteers_stay_within_limit(before, after),
    )
    proved require kept_limit
  }
}

fn only_own_work(before: State, after: State, user_id: Str, is_scientist: Bool) -> Bool {
  after.surveys.all_changes(before.surveys, (_, old_row, new_row) => {
    new_row is none  // Discarding has a rule of its own.
      or (is_own(old_row, user_id) and is_own(new_row, user_id))
      or (is_scientist and is_only_reviewed(old_row, new_row))
      or (is_scientist and differs_only_in_aside(old_row, new_row))
  })
}

// Whether an account is disabled, and the change is made by someone who may enable it.
fn may_enable(tx: saved_state.Tx, user_id: Str) -> Bool {
  member = tx.members.get(user_id) else return false
  member.disabled
    and tx.role >= Role.scientist.rank()
    and (member.role < tx.role or tx.role >= Role.admin.rank())
}

fn accepted_surveys_stay(before: State, after: State, is_scientist: Bool) -> Bool {
  after.surveys.all_changes(before.surveys, (_, old_row, new_row) => {
    previous = old_row else return true
    inside(previous).stage != :accepted
      or (is_scientist and differs_only_in_aside(old_row, new_row))
  })
}

fn only_scientists_accept(before: State, after: State, is_scientist: Bool) -> Bool {
  after.surveys.all_changes(before.surveys, (_, old_row, new_row) => {
    row = new_row else return true
    inside(row).stage != :accepted
      or (is_scientist and is_only_reviewed(old_row, new_row))
      or differs_only_in_aside(old_row, new_row)
  })
}

fn surveys_keep_their_terms(before: State, after: State) -> Bool {
  after.surveys.all_changes(before.surveys, (_, old_row, new_row) => {
    (some(previous), some(row)) = (old_row, new_row) else return true
    (was, now) = (inside(previous), inside(row))
    now.line_id == was.line_id and now.tolerance == was.tolerance and now.revision > was.revision
  })
}

fn lines_keep_their_spacing(before: State, after: State) -> Bool {
  after.lines.all_changes(before.lines, (_, old_line, new_line) => {
    (some(was), some(now)) = (old_line, new_line) else return true
    now.setup.spacing == was.setup.spacing
  })
}

fn surveyed_lines_stay(before: State, after: State) -> Bool {
  after.lines.all_changes(before.lines, (id, _, new_line) => {
    new_line is not none or after.surveys.count_by(it => it.line, id) == 0
  })
}

fn surveys_start_on_open_lines(before: State, after: State) -> Bool {
  after.surveys.all_new_values(
    before.surveys,
    row => inside(row).line_id,
    id => after.lines.get(id)?.is_retired == false,
  )
}

fn volunteers_stay_within_limit(before: State, after: State) -> Bool {
  after.surveys.all_new_values(
    before.surveys,
    row => row.owner,
    owner => after.surveys.count_by(it => it.unaccepted, owner) <= survey.most_unaccepted,
  )
}

// The rules have to see every survey. A claim in main.stet keeps queries from using this.
fn inside(row: Private<Survey>) -> read Survey {
  from row

  row.read(private_rows.read_as(row.owner)) else panic("its owner can read it")
}

fn is_own(row: Private<Survey>?, user_id: Str) -> Bool { row is none or row?.owner == user_id }

// Whether a survey had been handed in, and is still its volunteer's own work.
fn is_only_reviewed(old_row: Private<Survey>?, new_row: Private<Survey>?) -> Bool {
  (some(previous), some(row)) = (old_row, new_row) else return false
  (was, now) = (inside(previous), inside(row))
  was.stage is :handed_in
    and row.owner == previous.owner
    and now.steps == was.steps
    and now.details == was.details
}

// Whether an accepted survey has been set aside or brought back, and is otherwise as it was.
fn differs_only_in_aside(old_row: Private<Survey>?, new_row: Private<Survey>?) -> Bool {
  (some(previous), some(row)) = (old_row, new_row) else return false
  (was, now) = (inside(previous), inside(row))
  was.stage is :accepted
    and row.owner == previous.owner
    and (was.aside is none) != (now.aside is none)
    and now == Survey { ..was, aside: now.aside, revision: now.revision }
}
