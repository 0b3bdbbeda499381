// What a scientist decides about a survey that has been handed in, or accepted.
import calls { Seen }
import server/backend { Tx, User }
import ./changes
import ./state { State }
import ./survey { Aside, AsideReason, Review, Survey }
import ./surveys { Version }

pub type Reason = Text
  where not it.is_blank() and it.char_count() <= 2_000,
    "Say what needs another look, in up to 2,000 characters."

export mutation accept(user: User, edit db: State, edit tx: Tx, seen: Seen<Version>) {
  spec current = changes.current(old db, user, seen, :review)
  claim succeeds == (current is not none)
  claim if succeeds and current is some(was) {
    changes.has_become(old db, db, seen.value.id, Survey {
      ..was,
      stage: :accepted,
      review: Review { scientist_id: user.id, at: old tx.now, message: "" },
    })
  }

  opened = changes.as_seen(db, user, seen, :review)
  review = Review { scientist_id: user.id, at: tx.now }
  changes.save(edit db, opened, Survey { ..opened.survey, stage: :accepted, review })
}

export mutation send_back(
  user: User,
  edit db: State,
  edit tx: Tx,
  seen: Seen<Version>,
  reason: Reason,
) {
  spec current = changes.current(old db, user, seen, :review)
  claim succeeds == (current is not none)
  claim if succeeds and current is some(was) {
    changes.has_become(old db, db, seen.value.id, Survey {
      ..was,
      stage: :walking_back,
      review: Review { scientist_id: user.id, at: old tx.now, message: reason },
    })
  }

  opened = changes.as_seen(db, user, seen, :review)
  review = Review { scientist_id: user.id, at: tx.now, message: reason }
  changes.save(edit db, opened, Survey { ..opened.survey, stage: :walking_back, review })
}

// The survey stays accepted, but doesn't count until it's brought back.
export mutation set_aside(
  user: User,
  edit db: State,
  edit tx: Tx,
  seen: Seen<Version>,
  reason: AsideReason,
) {
  spec current = changes.current(old db, user, seen, :set_aside)
  claim succeeds == (current is not none)
  claim if succeeds and current is some(was) {
    changes.has_become(old db, db, seen.value.id, Survey {
      ..was,
      aside: Aside { scientist_id: user.id, at: old tx.now, reason },
    })
  }

  opened = changes.as_seen(db, user, seen, :set_aside)
  aside = Aside { scientist_id: user.id, at: tx.now, reason }
  changes.save(edit db, opened, Survey { ..opened.survey, aside })
}

export mutation bring_back(user: User, edit db: State, seen: Seen<Version>) {
  spec current = changes.current(old db, user, seen, :bring_back)
  claim succeeds == (current is not none)
  claim if succeeds and current is some(was) {
    changes.has_become(old db, db, seen.value.id, Survey { ..was, aside: none })
  }

  opened = changes.as_seen(db, user, seen, :bring_back)
  changes.save(edit db, opened, Survey { ..opened.survey, aside: none })
}
