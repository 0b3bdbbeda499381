// One survey. Its volunteer records it here, and everyone else who may see it reads it.
import calls
import icons { Icon }
import locale
import router
import widgets/dialog
import ../../src/account
import ../../src/corrections
import ../../src/people
import ../../src/same_day
import ../../src/sand_change { Change }
import ../../src/surveys { FullSurvey }
import ./agenda { agenda_of }
import ./aside_panel { AsideButtons, AsideNotice }
import ./blind
import ./downloads
import ./layout { Shell }
import ./profile_chart { ProfileChart }
import ./readings
import ./recorder { Recorder }
import ./review_panel { ReviewNotice, ReviewPanel }
import ./reviewing { review_of }
import ./same_day_notice { SameDayNotice }
import ./step_dialog { StepDialog }
import ./survey_forms { DetailsDialog }
import ./words { ProgressBadge, SandChange }

view SurveyScreen(id: Text) at "/surveys/{id}" in Shell {
  live survey = await Server.surveys.one(id)
  live others = await Server.same_day.for_survey(id)
  live is_scientist = await Server.account.is_scientist()
  live day = locale.date(@survey.details.day)
  live is_recording = @survey.may_correct and @survey.progress is not :handed_in

  // These two are made here, so that they outlast the panels that use them.
  live reviewed = review_of(@survey)
  live agenda = agenda_of(@survey)

  // The dialog is drawn here, so that it outlasts the button that opened it.
  var correcting: Int? = none

  <title>"{@survey.setup.name}, {@day}"</title>
  <header>
    <hgroup>
      <a class="eyebrow" href="/lines/{@survey.line_id}">
        "{@survey.setup.beach} · {@survey.setup.name}"
      </a>
      <h1>"Survey of {@day}"</h1>
      <p class="row">
        <span class="volunteer">
          "Walked by " <bdi>{@survey.volunteer}</bdi>
          if @is_scientist { <VolunteerAddress survey_id={id}/> }
        </span>
        <ProgressBadge progress={@survey.progress}/>
      </p>
    </hgroup>
    if @survey.may_correct { <OwnerButtons survey={@survey}/> }
    <AsideButtons survey={@survey}/>
  </header>
  <ReviewNotice survey={@survey}/>
  <AsideNotice survey={@survey}/>
  if not @is_recording { <SameDayNotice others={@others}/> }
  <div class="workspace" class.has-panel={@is_recording or @survey.may_review}>
    if @survey.may_review { <ReviewPanel survey={@survey} reviewed={@reviewed}/> }
    if @is_recording {
      <Recorder
        survey={@survey}
        next={@agenda.next}
        on.put_off={@agenda.put_off_next()}
        on.correct={@correcting = value}
      />
    }
    <div class="stack">
      // Here it can't push the next reading's field down a phone's screen.
      if @is_recording { <SameDayNotice others={@others}/> }
      <ProfileChart survey={@survey} next={if @is_recording { @agenda.next?.slot } else { none }}/>
      <readings.Figures survey={@survey}/>
      <blind.Note survey={@survey}/>
      if not @is_recording and @survey.change is some(change) {
        <SincePrevious id={id} change={change}/>
      }
    </div>
  </div>
  if not @survey.details.notes.is_blank() {
    <p class="note"><Icon name={icons.notebook_pen}/><span>{@survey.details.notes}</span></p>
  }
  <ReadingsSection survey={@survey} on.correct={@correcting = value}/>
  if @correcting is some(index) and @survey.may_correct {
    <StepDialog survey={@survey} agenda={@agenda} index={index} on.close={@correcting = none}/>
  }
}

// Two people can have the same name.
view VolunteerAddress(survey_id: Str) {
  live address = Server.people.volunteer_address(survey_id)

  if @address is some(some(text)) { " " <b>{text}</b> }
}

view ReadingsSection(survey: FullSurvey, on.correct: Int) {
  live file_name = "{survey.setup.beach} {survey.setup.name} {survey.details.day}"

  <section>
    <header>
      <hgroup>
        <h2>"Readings"</h2>
        <p>
          "In millimeters, as read in the direction of walking. Out and back should cancel to within {survey.tolerance} mm."
        </p>
      </hgroup>
      <button on.click={downloads.download(@file_name, [survey])}>
        <Icon name={icons.download}/>"Download CSV"
      </button>
    </header>
    <readings.ReadingsTable survey={survey} on.correct={on.correct(value)}/>
  </section>
}

view SincePrevious(id: Str, change: Change) {
  <div class="card row since">
    <p>
      <SandChange amount={change.amount}/>
      " since {locale.date(change.earlier_day)}, over the {words.meters(change.length)} that both covered"
    </p>
    <a class="button end" href="/compare?first={change.earlier_id}&second={id}">
      <Icon name={icons.layers_2}/>"Compare"
    </a>
  </div>
}

view OwnerButtons(survey: FullSurvey) {
  live decision = calls.deciding_on(survey.version)
  var is_editing = false

  fn discard() {
    detail = "Its readings will be deleted, and can't be brought back."
    if await dialog.confirm(
      "Discard this survey?",
      detail,
      accept: "Discard it",
      is_destructive: true,
    ) {
      await Server.corrections.discard(@decision.seen)
      router.replace("/lines/{survey.line_id}")
    }
  }

  <div class="row">
    <button class="ghost" on.click={@is_editing = true}>
      <Icon name={icons.pencil}/>"Date and notes"
    </button>
    <button class="ghost" on.click={await discard()}><Icon name={icons.trash}/>"Discard"</button>
  </div>
  if @is_editing {
    <DetailsDialog survey={survey} on.close={@is_editing = false}/>
  }
}
