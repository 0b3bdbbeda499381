// What a volunteer does on the beach, from starting a survey to handing it in.
import calls { Seen }
import server/backend { Tx, User }
import server/private_rows { Private }
import ../share/profile { Reading, Slot }
import ./access
import ./changes
import ./state { State }
import ./survey { Details, Survey }
import ./surveys { Version }

// Returns the new survey's id.
export mutation start(
  user: User,
  edit db: State,
  edit tx: Tx,
  line_id: Text,
  details: Details,
) -> Text {
  line = access.line(db, user, line_id)
  if line.is_retired {
    fail calls.invalid("This line has been retired, so it takes no new surveys.")
  }

  details.check_day(tx.now)

  id = tx.new_id()
  db.surveys.insert(id, Private(user.id, Survey {
    line_id,
    tolerance: line.setup.tolerance,
    details,
  }))

  id
}

export mutation record(
  user: User,
  edit db: State,
  seen: Seen<Version>,
  slot: Slot,
  reading: Reading,
) {
  opened = changes.as_seen(db, user, seen, :correct)
  changes.save(edit db, opened, opened.survey.with_reading(slot, reading))
}

export mutation turn_back(user: User, edit db: State, seen: Seen<Version>) {
  opened = changes.as_seen(db, user, seen, :correct)
  changes.save(edit db, opened, opened.survey.turned_back())
}

export mutation walk_on(user: User, edit db: State, seen: Seen<Version>) {
  opened = changes.as_seen(db, user, seen, :correct)
  changes.save(edit db, opened, opened.survey.walking_on())
}

export mutation hand_in(user: User, edit db: State, seen: Seen<Version>) {
  opened = changes.as_seen(db, user, seen, :correct)
  changes.save(edit db, opened, opened.survey.handed_in())
}
