// Setting up the lines.
import calls
import server/backend { Staff, Tx, User }
import ./access
import ./line { Line, Setup }
import ./state { State }

pub data ListedLine { key id: Text, setup: Setup, is_retired: Bool }

pub fn listed(id: Str, saved: Line) -> ListedLine {
  ListedLine { id, setup: saved.setup, is_retired: saved.is_retired }
}

export query one(user: User, db: State, id: Text) -> ListedLine {
  listed(id, access.line(db, user, id))
}

// Returns the new line's id.
export mutation add(_: Staff, edit db: State, edit tx: Tx, setup: Setup) -> Text {
  id = tx.new_id()
  check_name_is_free(db, id, setup)
  db.lines.insert(id, Line { setup })
  id
}

fn check_name_is_free(db: State, id: Str, setup: Setup) {
  if db.lines.find(it => it.name, setup.name_key()) is some((other_id, _)) and other_id != id {
    fail calls.invalid("That beach already has a line with this name.", field: "name")
  }
}
