// One survey. Its volunteer records it here, and everyone else who may see it reads it.
import icons { Icon }
import locale
import ../../share/profile { Slot }
import ../../src/surveys
import ./layout { Shell }
import ./profile_chart { ProfileChart }
import ./readings
import ./recorder { Recorder }
import ./words { ProgressBadge }

view SurveyScreen(id: Text) at "/surveys/{id}" in Shell {
  live survey = await Server.surveys.one(id)
  live day = locale.date(@survey.details.day)
  live is_recording = @survey.may_correct and @survey.progress is not :handed_in

  // A repeat that's put off is asked for once there's nothing else to measure.
  var put_off = List<Slot>()
  live next = @survey.wanted.first_where(slot => not @put_off.has(slot)) else @survey.wanted.first()

  <title>"{@survey.setup.name}, {@day}"</title>
  <header>
    <hgroup>
      <a class="eyebrow" href="/lines/{@survey.line_id}">
        "{@survey.setup.beach} · {@survey.setup.name}"
      </a>
      <h1>"Survey of {@day}"</h1>
      <p class="row">
        "Walked by {@survey.volunteer}" <ProgressBadge progress={@survey.progress}/>
      </p>
    </hgroup>
  </header>
  <div class="workspace" class.has-panel={@is_recording}>
    if @is_recording {
      <Recorder survey={@survey} next={@next} on.put_off={@put_off.push(value)}/>
    }
    <div class="stack">
      <ProfileChart survey={@survey} next={if @is_recording { @next } else { none }}/>
      <readings.Figures survey={@survey}/>
    </div>
  </div>
  if not @survey.details.notes.is_blank() {
    <p class="note"><Icon name={icons.notebook_pen}/><span>{@survey.details.notes}</span></p>
  }
  <section>
    <header>
      <hgroup>
        <h2>"Readings"</h2>
        <p>
          "In millimeters, as read in the direction of walking. Out and back should cancel to within {@survey.tolerance} mm."
        </p>
      </hgroup>
    </header>
    <readings.ReadingsTable survey={@survey}/>
  </section>
}
