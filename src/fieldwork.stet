// What a volunteer does on the beach, from starting a survey to handing it in.
import calls { Seen }
import server/backend { Tx, User }
import server/private_rows { Private }
import ../share/profile { Reading, Slot }
import ./access { Opened }
import ./changes
import ./state { State }
import ./survey { Details, Survey }
import ./surveys { Version }

// Returns the new survey's id.
export mutation start(
  user: User,
  edit db: State,
  edit tx: Tx,
  line_id: Text,
  details: Details,
) -> Text {
  spec saved_line = (old db).lines.row(line_id)
  claim succeeds
    == (saved_line?.is_retired == false
      and details.has_come(old tx.now)
      and (old db).surveys.count_by(it => it.unaccepted, user.id) < 200)
  claim if succeeds and saved_line is some(on) {
    started = Survey { line_id, tolerance: on.setup.tolerance, details }
    access.saved(db, result) == Opened { id: result, volunteer_id: user.id, survey: started }
      and access.saved(old db, result) is none
      and changes.spares_the_rest(old db, db, result)
  }

  line = access.line(db, user, line_id)
  if line.is_retired {
    fail calls.invalid("This line has been retired, so it takes no new surveys.")
  }

  details.check_day(tx.now)
  access.check_room_for_survey(db, user)

  id = tx.new_id()
  db.surveys.insert(id, Private(user.id, Survey {
    line_id,
    tolerance: line.setup.tolerance,
    details,
  }))

  id
}

export mutation record(
  user: User,
  edit db: State,
  seen: Seen<Version>,
  slot: Slot,
  reading: Reading,
) {
  spec current = changes.current(old db, user, seen, :correct)
  claim succeeds == (current is some(was) and was.asks_for(slot))
  claim if succeeds and current is some(was) {
    changes.has_become(old db, db, seen.value.id, was.with_reading(slot, reading))
  }

  opened = changes.as_seen(db, user, seen, :correct)
  changes.save(edit db, opened, opened.survey.with_reading(slot, reading))
}

export mutation turn_back(user: User, edit db: State, seen: Seen<Version>) {
  spec current = changes.current(old db, user, seen, :correct)
  claim succeeds == (current is some(was) and was.stage is :walking_out and was.steps.size > 0)
  claim if succeeds and current is some(was) {
    changes.has_become(old db, db, seen.value.id, Survey { ..was, stage: :walking_back })
  }

  opened = changes.as_seen(db, user, seen, :correct)
  changes.save(edit db, opened, opened.survey.turned_back())
}

export mutation walk_on(user: User, edit db: State, seen: Seen<Version>) {
  spec current = changes.current(old db, user, seen, :correct)
  claim succeeds == (current is not none)
  claim if succeeds and current is some(was) {
    changes.has_become(old db, db, seen.value.id, Survey { ..was, stage: :walking_out })
  }

  opened = changes.as_seen(db, user, seen, :correct)
  changes.save(edit db, opened, opened.survey.walking_on())
}

export mutation hand_in(user: User, edit db: State, seen: Seen<Version>) {
  spec current = changes.current(old db, user, seen, :correct)
  claim succeeds == (current is some(was) and was.is_fully_measured())
  claim if succeeds and current is some(was) {
    changes.has_become(old db, db, seen.value.id, Survey { ..was, stage: :handed_in })
  }

  opened = changes.as_seen(db, user, seen, :correct)
  changes.save(edit db, opened, opened.survey.handed_in())
}
