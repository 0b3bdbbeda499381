// Where a scientist sets an accepted survey aside or brings it back, and where others read why.
import calls { Seen }
import icons { Icon }
import locale
import widgets/dialog
import widgets/toasts
import ../../src/review
import ../../src/surveys { FullSurvey, Version }

pub view AsideButtons(survey: FullSurvey) {
  // These aren't part of a review, so only a change that's made while this is showing stops them.
  live decision = calls.deciding_on(survey.version)

  // The dialog stays if someone else sets the survey aside first, so that its sender is told.
  var is_setting_aside = false

  fn bring_back() {
    detail = "It will count again, and the reason for setting it aside will be erased."
    if await dialog.confirm("Bring this survey back?", detail, accept: "Bring it back") {
      await Server.review.bring_back(@decision.seen)
      toasts.show("The survey has been brought back.", kind: :success)
    }
  }

  if survey.may_set_aside {
    <button class="ghost" on.click={@is_setting_aside = true}>
      <Icon name={icons.archive}/>"Set aside"
    </button>
  }
  if survey.may_bring_back {
    <button on.click={await bring_back()}><Icon name={icons.archive_restore}/>"Bring back"</button>
  }
  if @is_setting_aside {
    <SetAsideDialog seen={@decision.seen} on.close={@is_setting_aside = false}/>
  }
}

view SetAsideDialog(seen: Seen<Version>, on.close) {
  <dialog.Dialog aria-label="Set the survey aside" on.close={on.close()}>
    <form
      on.submit={
        await Server.review.set_aside(seen, form)
        await on.close()
      }
    >
      <h2>"Set this survey aside"</h2>
      <p>
        "It stays accepted, but is left out of the line's trends and changes until a scientist brings it back. Everyone can read your reason."
      </p>
      <div><label>"Reason" <textarea name="reason" rows="3" required></textarea></label></div>
      <footer>
        <button type="button" on.click={on.close()}>"Cancel"</button>
        <button class="primary">"Set it aside"</button>
      </footer>
    </form>
  </dialog.Dialog>
}

pub view AsideNotice(survey: FullSurvey) {
  aside = survey.aside else return

  <p class="alert warning note aside">
    <span>
      "{aside.scientist} set this aside on {locale.moment_date(aside.at)}: “{aside.reason}”"
    </span>
  </p>
}
