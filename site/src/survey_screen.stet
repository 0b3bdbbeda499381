// One survey. Its volunteer records it here, and everyone else who may see it reads it.
import locale
import ../../src/surveys
import ./layout { Shell }
import ./recorder { Recorder }
import ./words { ProgressBadge }

view SurveyScreen(id: Text) at "/surveys/{id}" in Shell {
  live survey = await Server.surveys.one(id)
  live day = locale.date(@survey.details.day)

  <title>"{@survey.setup.name}, {@day}"</title>
  <header>
    <hgroup>
      <a class="eyebrow" href="/lines/{@survey.line_id}">
        "{@survey.setup.beach} · {@survey.setup.name}"
      </a>
      <h1>"Survey of {@day}"</h1>
      <p class="row">
        "Walked by {@survey.volunteer}" <ProgressBadge progress={@survey.progress}/>
      </p>
    </hgroup>
  </header>
  if @survey.may_correct and @survey.progress is not :handed_in { <Recorder survey={@survey}/> }
}
