// These tests break each rule on purpose. The mutations never do, so nothing else would notice if a
// rule were weakened or removed.
import ./line { Setup }

const north = Line { setup: Setup { beach: "Tern Bay", name: "North" } }

// Returns whether the rules let someone make this edit. Sue is the scientist.
fn is_allowed(user_id: Str, make_edit: fn(edit State)) -> Bool {
  var before = State {}
  before.lines.insert("north", north)
  role: Role = if user_id == "sue" { :scientist } else { :volunteer }
  var after = copy before, tx = saved_state.fake_tx(user_id, Moment.epoch(), role.rank())
  make_edit(edit after)
  saved_state.run_rules(before, after, edit tx)
  tx.broken_rule is none
}

test "only a scientist can set someone else's name" {
  expect is_allowed(each("ann", "sue"), db => db.names.put("ann", "Ann"))
  expect not is_allowed("bo", db => db.names.put("ann", "Ann"))
}

test "only a scientist can set up, change or delete a line" {
  user = each("sue", "ann")
  south = Line { setup: Setup { beach: "Tern Bay", name: "South" } }
  expect is_allowed(user, db => db.lines.put(each("north", "south"), south)) == (user == "sue")
  expect is_allowed(user, db => db.lines.remove("north")) == (user == "sue")
}
