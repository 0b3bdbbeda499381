// What a volunteer can put right in their own survey, until it's accepted.
import calls { Edit, Seen }
import server/backend { Tx, User }
import ../share/profile { Step }
import ./access
import ./changes
import ./state { State }
import ./survey { Details, Survey }
import ./surveys { Version }

pub type StepChange = replace(Step) | insert_before(Step) | remove

export mutation change_step(
  user: User,
  edit db: State,
  seen: Seen<Version>,
  index: Int,
  change: StepChange,
) {
  opened = changes.as_seen(db, user, seen, :correct)
  var steps: List<Step> = copy opened.survey.steps
  if not (0 <= index < steps.size) { fail calls.invalid("This survey has no such step.") }
  match change {
    :replace(step) => steps[index] = step
    :insert_before(step) => steps.insert(index, step)
    :remove => _ = steps.remove(index)
  }

  changes.save(edit db, opened, opened.survey.with_steps(steps))
}

export mutation change_details(
  user: User,
  edit db: State,
  edit tx: Tx,
  id: Text,
  change: Edit<Details>,
) -> Details {
  opened = access.survey(db, user, id, :correct)
  details = change.over(opened.survey.details)
  details.check_day(tx.now)
  changes.save(edit db, opened, Survey { ..opened.survey, details })
  details
}

export mutation discard(user: User, edit db: State, seen: Seen<Version>) {
  db.surveys.remove(changes.as_seen(db, user, seen, :correct).id)
}
