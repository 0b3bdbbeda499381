// What a scientist knows of the surveys that they're reviewing. A decision sends that version, so
// the server stops it if there has been any change since. It's kept here, and not by
// calls.deciding_on, since a review outlasts its screen while they look at a comparison.
import calls { CallError, Seen }
import router
import ../../src/corrections
import ../../src/surveys { FullSurvey, Version }

// By id, each as it was when its review began, or when they were last told that it had changed.
var known = Map<Text, Version>()

live path = router.shown_url().cut('?').0.cut('#').0
var was_comparing = false

// Any move ends the reviews, but for one to a comparison, or from there to a survey.
task end_reviews {
  restart on @path

  is_comparing = @path == "/compare"
  if not (is_comparing or (@was_comparing and @path.starts_with("/surveys/"))) { @known.clear() }
  @was_comparing = is_comparing
}

// A survey's screen has one of these, since a change can take the review panel away for a while.
pub helper review_of(survey: FullSurvey) {
  live version = @known.get(survey.version.id)

  live is_correcting = not Server.corrections.change_step.pending.is_empty()
    or not Server.corrections.change_details.pending.is_empty()

  task begin {
    run while survey.may_review and @version is none and not @is_correcting

    @known[survey.version.id] = survey.version
  }

  // A scientist may review their own survey, and needn't be told of what they change in it here.
  task begin_again_after_own_change {
    run while @is_correcting and @version == survey.version

    _ = @known.swap_remove(survey.version.id)
  }

  // Every decision of a review goes through this, which gives it the version to send. Once a
  // refusal has told the scientist of a change, the review begins again.
  pub fn decide(send: fn(Seen<Version>) fails CallError) {
    // allow(unchecked-edit): during a review it's the known version, which no refresh changes.
    await send(Seen.of(@version else survey.version)) catch error {
      if error.code == "changed_elsewhere" { _ = @known.swap_remove(survey.version.id) }
      fail error
    }
  }
}
