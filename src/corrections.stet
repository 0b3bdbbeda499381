// What a volunteer can put right in their own survey, until it's accepted.
import calls { Edit, Seen }
import server/backend { Tx, User }
import ../share/profile { Step }
import ./access
import ./changes
import ./state { State }
import ./survey { Details, Survey }
import ./surveys { Version }

pub type StepChange = replace(Step) | insert_before(Step) | remove

spec fn corrected(steps: [Step], index: Int, change: StepChange) -> [Step] {
  match change {
    :replace(step) => steps[..index] + [step] + steps[index + 1..]
    :insert_before(step) => steps[..index] + [step] + steps[index..]
    :remove => steps[..index] + steps[index + 1..]
  }
}

export mutation change_step(
  user: User,
  edit db: State,
  seen: Seen<Version>,
  index: Int,
  change: StepChange,
) {
  spec current = changes.current(old db, user, seen, :correct)
  claim succeeds
    == (current is some(was)
      and 0 <= index < was.steps.size
      and corrected(was.steps, index, change).size <= 500)
  claim if succeeds and current is some(was) {
    access.saved(db, seen.value.id) is some(now)
      and now.survey.steps == corrected(was.steps, index, change)
      and changes.has_become(old db, db, seen.value.id, was.with_steps(now.survey.steps))
  }

  opened = changes.as_seen(db, user, seen, :correct)
  var steps: List<Step> = copy opened.survey.steps
  if not (0 <= index < steps.size) { fail calls.invalid("This survey has no such step.") }
  match change {
    :replace(step) => steps[index] = step
    :insert_before(step) => steps.insert(index, step)
    :remove => _ = steps.remove(index)
  }

  changes.save(edit db, opened, opened.survey.with_steps(steps))
}

export mutation change_details(
  user: User,
  edit db: State,
  edit tx: Tx,
  id: Text,
  change: Edit<Details>,
) -> Details {
  spec saved = access.saved(old db, id)
  claim succeeds
    == (saved is some(was)
      and access.may(user, was, :correct)
      and change.over(was.survey.details) returns typed
      and typed.has_come(old tx.now))
  claim if succeeds and saved is some(was) {
    result == change.over(was.survey.details)
      and changes.has_become(old db, db, id, Survey { ..was.survey, details: result })
  }

  opened = access.survey(db, user, id, :correct)
  details = change.over(opened.survey.details)
  details.check_day(tx.now)
  changes.save(edit db, opened, Survey { ..opened.survey, details })
  details
}

export mutation discard(user: User, edit db: State, seen: Seen<Version>) {
  claim succeeds == (changes.current(old db, user, seen, :correct) is not none)
  claim if succeeds {
    access.saved(db, seen.value.id) is none and changes.spares_the_rest(old db, db, seen.value.id)
  }

  db.surveys.remove(changes.as_seen(db, user, seen, :correct).id)
}
