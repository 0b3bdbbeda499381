// These tests break each rule on purpose. The mutations never do, so nothing else would notice if a
// rule were weakened or removed.
import ../share/profile { Step }
import ../share/zone { Zone }
import ./line { Setup }
import ./shore { day }
import ./survey { Aside, Details, Review, Stage }

fn line_named(name: Str) -> Line { Line { setup: Setup { beach: "Tern Bay", name } } }

fn survey_at(stage: Stage) -> Survey {
  details = Details { day: day("2027-03-01") }
  Survey { line_id: "north", tolerance: 20, details, steps: [Step { out: -5, back: 5 }], stage }
}

fn set_aside_for(reason: survey.AsideReason) -> Survey {
  Survey {
    ..survey_at(:accepted),
    aside: Aside { scientist_id: "sue", at: Moment.epoch(), reason },
  }
}

// Edits the survey that's saved under a stage's name, as its next revision.
fn revise(edit db: State, stage: Stage, make_edit: fn(edit Survey)) {
  var survey = Survey { ..survey_at(stage), revision: 2 }
  make_edit(edit survey)
  db.surveys.put(stage.name, Private("ann", survey))
}

// Returns whether the rules let someone make this edit. Sue is the scientist. Ann has a survey of
// the north line at each stage, and one that's set aside. The east line has none.
fn is_allowed(user_id: Str, make_edit: fn(edit State)) -> Bool {
  var before = State {}
  for name in ["north", "east"] { before.lines.insert(name, line_named(name)) }
  before.lines.insert("retired", Line { ..line_named("retired"), is_retired: true })
  for stage in Stage.all {
    before.surveys.insert(stage.name, Private("ann", survey_at(stage)))
  }

  before.surveys.insert("aside", Private("ann", set_aside_for("Bent poles")))
  role: Role = if user_id == "sue" { :scientist } else { :volunteer }
  var after = copy before, tx = saved_state.fake_tx(user_id, Moment.epoch(), role.rank())
  make_edit(edit after)
  saved_state.run_rules(before, after, edit tx)
  tx.broken_rule is none
}

test "only a scientist can set someone else's name" {
  expect is_allowed(each("ann", "sue"), db => db.names.put("ann", "Ann"))
  expect not is_allowed("bo", db => db.names.put("ann", "Ann"))
}

test "only a scientist can count an account as enabled" {
  user = each("ann", "sue")
  expect is_allowed(user, db => db.times_enabled.put("ann", 1)) == (user == "sue")
}

test "only a scientist can set up, change or delete a line" {
  user = each("sue", "ann")
  south = line_named("south")
  expect is_allowed(user, db => db.lines.put(each("north", "south"), south)) == (user == "sue")
  expect is_allowed(user, db => db.lines.remove("east")) == (user == "sue")
}

test "only a scientist can change a line's zones" {
  user = each("sue", "ann")
  zoned = Line {
    ..line_named("north"),
    zones: [Zone { id: "z", name: "Dune", from_pole: 0, to_pole: 2 }],
  }

  expect is_allowed(user, db => db.lines.put("north", zoned)) == (user == "sue")
}

test "only its volunteer can start, correct or discard a survey" {
  (user, stage) = (each("ann", "bo", "sue"), each(Stage.walking_back, Stage.handed_in))
  is_ann = user == "ann"
  expect is_allowed(user, db => db.surveys.put("new", Private("ann", survey_at(stage)))) == is_ann
  expect is_allowed(user, db => revise(edit db, stage, it => it.steps[0].out = -6)) == is_ann
  expect is_allowed(user, db => revise(edit db, stage, it => it.details.notes = "Fog")) == is_ann
  expect is_allowed(user, db => db.surveys.remove(stage.name)) == is_ann
}

// Adds an account to a test's change, and returns its id.
fn add_account(edit tx: saved_state.Tx, name: Str, role: Role, is_disabled: Bool) -> Text {
  id = members.add_account(edit tx, name, members.no_password(), database).id
  members.set_role(edit tx, id, role.rank(), members.allowed_by_app(), database)
  if is_disabled {
    members.disable(edit tx, id, members.allowed_by_app(), database)
  }

  id
}

test "someone else can only discard a survey, and only if they may enable its disabled account" {
  (role, owners_role) = (Role.all[each(0..Role.all.size)], Role.all[each(0..Role.all.size)])
  (stage, is_disabled) = (Stage.all[each(0..Stage.all.size)], each(true, false))
  var tx = saved_state.fake_tx("sue", Moment.epoch(), role.rank())
  owner = add_account(edit tx, "ann", owners_role, is_disabled)
  _ = add_account(edit tx, "bo", :volunteer, is_disabled: true)
  var before = State {}
  before.surveys.insert("hers", Private(owner, survey_at(stage)))

  var after = copy before
  is_discarding = each(true, false)
  emptied = Survey { ..survey_at(:walking_out), steps: [], revision: 2 }
  if is_discarding {
    after.surveys.remove("hers")
  } else {
    after.surveys.put("hers", Private(owner, emptied))
  }

  saved_state.run_rules(before, after, edit tx)
  may_enable_owner = role is :admin or (role is :scientist and owners_role is :volunteer)
  expect (tx.broken_rule is none)
    == (is_discarding and is_disabled and may_enable_owner and stage is not :accepted)
}

test "nobody can take over a survey, or give theirs away" {
  revised = Survey { ..survey_at(:handed_in), revision: 2 }
  user = each("ann", "bo", "sue")
  expect not is_allowed(
    user,
    db => db.surveys.put("handed_in", Private(each("bo", "sue"), revised)),
  )
}

test "an accepted survey never changes" {
  user = each("ann", "sue")
  expect not is_allowed(user, db => revise(edit db, :accepted, it => it.stage = :walking_back))
  expect not is_allowed(user, db => revise(edit db, :accepted, it => it.steps[0].out = -6))
  expect not is_allowed(user, db => db.surveys.remove("accepted"))
}

test "only a scientist can set a survey aside or bring it back, and not set it aside twice" {
  user = each("ann", "bo", "sue")
  aside = Private("ann", Survey { ..set_aside_for("Fog"), revision: 2 })
  back = Private("ann", Survey { ..survey_at(:accepted), revision: 2 })
  expect is_allowed(user, db => db.surveys.put("accepted", aside)) == (user == "sue")
  expect is_allowed(user, db => db.surveys.put("aside", back)) == (user == "sue")
  expect not is_allowed(user, db => db.surveys.put("aside", aside))
  expect not is_allowed(user, db => db.surveys.remove("aside"))
}

test "setting a survey aside or bringing it back changes nothing else in it" {
  (id, moved) = each(("accepted", set_aside_for("Fog")), ("aside", survey_at(:accepted)))
  var changed = Survey { ..moved, revision: 2 }, owner = "ann"
  match each(0..5) {
    0 => changed.steps[0].out = -6
    1 => changed.details.day = day("2027-02-01")
    2 => changed.details.notes = "Fog"
    3 => changed.review = Review { scientist_id: "sue", at: Moment.epoch() }
    else => owner = "sue"
  }

  expect not is_allowed("sue", db => db.surveys.put(id, Private(owner, changed)))
}

test "only a scientist can accept a survey, and only as it was handed in" {
  user = each("ann", "bo", "sue")
  is_sue = user == "sue"
  expect is_allowed(user, db => revise(edit db, :handed_in, it => it.stage = :accepted)) == is_sue
  expect not is_allowed(user, db => revise(edit db, :walking_back, it => it.stage = :accepted))
  expect not is_allowed(user, db => db.surveys.put("new", Private(user, survey_at(:accepted))))
}

test "a survey keeps its line and its tolerance, and each change is a new revision" {
  expect not is_allowed("ann", db => revise(edit db, :walking_out, it => it.line_id = "east"))
  expect not is_allowed("ann", db => revise(edit db, :walking_out, it => it.tolerance = 500))
  expect not is_allowed("ann", db => {
    db.surveys.put("walking_out", Private("ann", survey_at(:walking_back)))
  })
}

test "a line's step length never changes" {
  name = each("north", "east", "retired", "new")
  var changed = line_named(name)
  changed.setup.spacing = each(1.99, 5)
  expect is_allowed("sue", db => db.lines.put(name, changed)) == (name == "new")
}

test "a line that has surveys stays" {
  name = each("north", "east")
  expect is_allowed("sue", db => db.lines.remove(name)) == (name == "east")
}

test "a survey starts on a line that's in use" {
  line_id = each("east", "retired", "missing")
  started = Private("ann", Survey { ..survey_at(:walking_out), line_id })
  expect is_allowed("ann", db => db.surveys.put("new", started)) == (line_id == "east")
}

test "a new survey leaves its volunteer within the limit on those that aren't accepted" {
  count = each(197, 198)  // Ann already has three, and two that are accepted.
  started = Private("ann", survey_at(each(Stage.walking_out, Stage.handed_in)))
  expect is_allowed("ann", db => {
    for number in 0..count { db.surveys.put("new {number}", started) }
  }) == (count == 197)
}
