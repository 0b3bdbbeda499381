// The forms for a survey's date and notes.
import editing { Draft }
import locale
import router
import widgets/dialog
import ../../src/corrections
import ../../src/fieldwork
import ../../src/lines { ListedLine }
import ../../src/survey { Day }
import ../../src/surveys { FullSurvey }
import ./layout { Field }
import ./same_day_notice { FormNotice }
import ./words

pub view StartDialog(line: ListedLine, on.close) {
  var day = locale.local_date(Clock.now())

  // The form stays until the new survey's screen has loaded, and mustn't call that survey another.
  var started_id: Text? = none

  <dialog.Dialog aria-label="Start a survey" on.close={on.close()}>
    // allow(unchecked-edit): it only suggests today's date.
    <form
      on.submit={
        id = await Server.fieldwork.start(line.id, form)
        @started_id = id
        router.push("/surveys/{id}")
      }
    >
      <h2>"Survey {line.setup.name}"</h2>
      <p>
        "Set your poles {words.distance(line.setup.spacing, 1)} apart, with the first on the marker. First time? "
        <a href="/guide">"Read the field guide."</a>
      </p>
      <Field label="Date" name="day" type="date" value={edit @day} required/>
      if @day is some(typed) and Day.of(typed) is some(day) {
        <FormNotice line_id={line.id} day={day} own_id={@started_id}/>
      }
      <label>"Notes" <textarea name="notes" rows="2" placeholder={notes_hint}></textarea></label>
      <footer>
        <button type="button" on.click={on.close()}>"Cancel"</button>
        <button class="primary">"Begin at the marker"</button>
      </footer>
    </form>
  </dialog.Dialog>
}

pub view DetailsDialog(survey: FullSurvey, on.close) {
  var draft = Draft.of(survey.details)

  <dialog.Dialog aria-label="Change the date and notes" on.close={on.close()}>
    <form
      edits={edit @draft}
      key={survey.version.id}
      on.submit={
        await Server.corrections.change_details(survey.version.id, form)
        on.close()
      }
    >
      <h2>"About this survey"</h2>
      <Field label="Date" type="date" value={edit @draft.day} required/>
      if @draft.day.value() is some(day) {
        <FormNotice line_id={survey.line_id} day={day} own_id={survey.version.id}/>
      }
      <label>
        "Notes" <textarea rows="3" placeholder={notes_hint} value={edit @draft.notes}></textarea>
      </label>
      <footer>
        <button type="button" on.click={on.close()}>"Cancel"</button>
        <button class="primary">"Save"</button>
      </footer>
    </form>
  </dialog.Dialog>
}

const notes_hint =
  "Tide, weather, recent storms. Everyone can read this once the survey is accepted."
