// Proves that while a survey is set aside, trends, cards and other surveys' changes are as if it
// had never been made. Each function makes the same call on a State that has such a survey and on
// one that doesn't, and compares the replies. Nothing calls this code.
import server/backend { User }
import ./access { Opened }
import ./history
import ./privacy
import ./state { State }
import ./surveys

// Whether `bad` is set aside in `db`, and `without` has all the same but for that survey.
spec fn differ_by(db: State, without: State, bad: Str) -> Bool {
  identical(db.lines, without.lines)
    and identical(db.names, without.names)
    and access.saved(db, bad)?.survey.aside is not none
    and every id: Text {
      access.saved(without, id) == if id == bad { none } else { access.saved(db, id) }
    }
}

proof fn same_ones_count(db: State, without: State, bad: Str, user: User) {
  require differ_by(db, without, bad)
  claim every line_id: Text {
    if access.surveys_of(db, user, line_id) returns one
        and access.surveys_of(without, user, line_id) returns other {
      identical(one.filter(it => it.survey.counts()), other.filter(it => it.survey.counts()))
    }
  } by {
    privacy.same_lists(
      access.surveys_of(db, user, line_id).filter(it => it.survey.counts()),
      access.surveys_of(without, user, line_id).filter(it => it.survey.counts()),
    )
  }
}

pub fn trends_ignore_it(
  db: State,
  without: State,
  bad: Str,
  user: User,
  line_id: Text,
) -> ProofOnly<Bool> {
  proved require differ_by(db, without, bad)
  claim if succeeds { result }

  proof same_ones_count(db, without, bad, user)
  (one, other) = (history.of_line(user, db, line_id), history.of_line(user, without, line_id))
  proof_only(
    identical(one.trend, other.trend)
      and identical(one.zones, other.zones)
      and identical(one.recent, other.recent)
  )
}

pub fn cards_ignore_it(db: State, without: State, bad: Str, user: User) -> ProofOnly<Bool> {
  proved require differ_by(db, without, bad)
  claim if succeeds { result }

  proof same_ones_count(db, without, bad, user)
  (one, other) = (history.overview(user, db), history.overview(user, without))
  proof_only(identical(one, other))
}

pub fn changes_ignore_it(
  db: State,
  without: State,
  bad: Str,
  user: User,
  id: Text,
) -> ProofOnly<Bool> {
  proved require differ_by(db, without, bad)
  claim if succeeds { result }

  (one, other) = (surveys.one(user, db, id), surveys.one(user, without, id))
  proof_only(one.change == other.change)
}
