// Setting up the lines, and looking after them.
import calls { Edit, Seen }
import server/backend { Staff, Tx, User }
import ./access
import ./line { Line, Setup, Zones }
import ./state { State }

pub data ListedLine { key id: Text, setup: Setup, is_retired: Bool, zones: Zones }

pub fn listed(id: Str, saved: Line) -> ListedLine {
  ListedLine { id, setup: saved.setup, is_retired: saved.is_retired, zones: saved.zones }
}

export query one(user: User, db: State, id: Text) -> ListedLine {
  claim succeeds == db.lines.has(id)
  claim if succeeds { result.id == id and result.is_as_saved(db) }

  listed(id, access.line(db, user, id))
}

// Returns the new line's id.
export mutation add(_: Staff, edit db: State, edit tx: Tx, setup: Setup) -> Text {
  claim if succeeds {
    db.lines.row(result) == Line { setup, is_retired: false, zones: [] }
      and (old db).lines.row(result) is none
      and spares_the_rest(old db, db, result)
  }

  id = tx.new_id()
  check_name_is_free(db, id, setup)
  db.lines.insert(id, Line { setup })
  id
}

// A survey that has been started keeps the tolerance that it began with.
export mutation change(staff: Staff, edit db: State, id: Text, edited: Edit<Setup>) -> Setup {
  claim if succeeds {
    (old db).lines.row(id) is some(was)
      and result == edited.over(was.setup)
      and db.lines.row(id) == Line { ..was, setup: result }
      and spares_the_rest(old db, db, id)
  }

  saved = access.line_to_change(db, staff, id)
  setup = edited.over(saved.setup)
  if setup.spacing != saved.setup.spacing {
    fail calls.invalid("A line's step length is fixed. For another length, set up a new line.")
  }

  check_name_is_free(db, id, setup)
  db.lines.put(id, Line { ..saved, setup })
  setup
}

export mutation set_retired(staff: Staff, edit db: State, id: Text, is_retired: Bool) {
  claim succeeds == (old db).lines.has(id)
  claim if succeeds and (old db).lines.row(id) is some(was) {
    db.lines.row(id) == Line { ..was, is_retired } and spares_the_rest(old db, db, id)
  }

  db.lines.put(id, Line { ..access.line_to_change(db, staff, id), is_retired })
}

export mutation delete(staff: Staff, edit db: State, seen: Seen<ListedLine>) {
  claim if succeeds {
    shown = seen.value
    shown.is_as_saved(old db)
      and db.lines.row(shown.id) is none
      and spares_the_rest(old db, db, shown.id)
  }

  id = seen.value.id
  seen.check_unchanged(listed(id, access.line_to_change(db, staff, id)))
  if db.surveys.count_by(it => it.line, id) > 0 {
    fail calls.invalid("This line has surveys, so it can't be deleted. You can retire it instead.")
  }

  db.lines.remove(id)
}

fn check_name_is_free(db: State, id: Str, setup: Setup) {
  if db.lines.find(it => it.name, setup.name_key()) is some((other_id, _)) and other_id != id {
    fail calls.invalid("That beach already has a line with this name.", field: "name")
  }
}

pub spec fn ListedLine.is_as_saved(self, db: State) -> Bool {
  db.lines.row(@id) == Line { setup: @setup, is_retired: @is_retired, zones: @zones }
}

// Whether every survey and every other line is as it was.
pub spec fn spares_the_rest(before: State, after: State, id: Str) -> Bool {
  after.lines.differs_only_at(before.lines, id) and identical(after.surveys, before.surveys)
}
