// Where a scientist accepts a survey or sends it back, and where others read what they decided.
import calls { Seen }
import icons { Icon }
import locale
import widgets/dialog
import widgets/toasts
import ../../share/profile
import ../../src/review { Reason }
import ../../src/surveys { FullSurvey, Version }
import ./reviewing { review_of }
import ./words

pub view ReviewPanel(survey: FullSurvey, reviewed: review_of) {
  var is_sending_back = false

  fn accept(seen: Seen<Version>) {
    detail = "Everyone will be able to see it, and nobody will be able to change it."
    if await dialog.confirm("Accept this survey?", detail, accept: "Accept it") {
      await Server.review.accept(seen)
      toasts.show("The survey has been accepted.", kind: :success)
    }
  }

  <div class="card stack panel">
    <div class="prompt">
      <p class="eyebrow">"For your review"</p>
      <h2>"Does this look right?"</h2>
    </div>
    <Findings survey={survey}/>
    <button class="primary" on.click={await reviewed.decide(seen => await accept(seen))}>
      <Icon name={icons.check}/>"Accept"
    </button>
    <button on.click={@is_sending_back = true}><Icon name={icons.undo_2}/>"Send back"</button>
  </div>
  if @is_sending_back {
    <SendBackDialog
      volunteer={survey.volunteer}
      reviewed={reviewed}
      on.close={@is_sending_back = false}
    />
  }
}

view Findings(survey: FullSurvey) {
  live repeats = survey.steps.count(step => step.repeat is not none)
  live doubtful = survey.steps.count(step => step.is_doubtful(survey.tolerance))

  <ul class="findings">
    <li class="status success">"Every step was walked both ways."</li>
    if @repeats == 0 {
      <li class="status success">"They all agree to within {survey.tolerance} mm."</li>
    } else {
      <li class="status primary">"{@repeats.with_noun("step was", "steps were")} repeated."</li>
    }
    if @doubtful > 0 {
      <li class="status danger">
        "{@doubtful.with_noun("repeat matches", "repeats match")} neither reading."
      </li>
    }
    if profile.closing_error(survey.steps) is some(error) {
      closing = "The closing error is {words.millimeters(error)}"
      if profile.suggests_drift(error, survey.tolerance, survey.steps.size) {
        <li class="status warning">"{closing}, so the heights may have drifted."</li>
      } else {
        <li class="status success">"{closing}."</li>
      }
    }
  </ul>
}

view SendBackDialog(volunteer: Str, reviewed: review_of, on.close) {
  fn send_back(reason: Reason) {
    await reviewed.decide(seen => await Server.review.send_back(seen, reason))
  }

  <dialog.Dialog aria-label="Send the survey back" on.close={on.close()}>
    <form on.submit={await send_back(form)}>
      <h2>"Send it back to {volunteer}"</h2>
      <div>
        <label>
          "What needs another look?" <textarea name="reason" rows="3" required></textarea>
        </label>
      </div>
      <footer>
        <button type="button" on.click={on.close()}>"Cancel"</button>
        <button class="primary">"Send it back"</button>
      </footer>
    </form>
  </dialog.Dialog>
}

pub view ReviewNotice(survey: FullSurvey) {
  if survey.review is some(review) {
    when = locale.moment_date(review.at)
    if survey.progress is :accepted | :set_aside {
      <p class="note decision">
        <Icon name={icons.badge_check}/><span>"Accepted by {review.scientist} on {when}."</span>
      </p>
    } else {
      <p class="alert note decision" class.warning={survey.progress is not :handed_in}>
        <span>"{review.scientist} sent this back on {when}: “{review.message}”"</span>
      </p>
    }
  }
  if survey.progress is :handed_in and not survey.may_review {
    <p class="note">
      <Icon name={icons.hourglass}/>
      <span>"This is with the scientists. You can still correct it until they accept it."</span>
    </p>
  }
}
