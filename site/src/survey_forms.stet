// The forms for a survey's date and notes.
import locale
import router
import widgets/dialog
import ../../src/fieldwork
import ../../src/lines { ListedLine }
import ./layout { Field }
import ./words

pub view StartDialog(line: ListedLine, on.close) {
  var today = locale.local_date(Clock.now())

  <dialog.Dialog aria-label="Start a survey" on.close={on.close()}>
    <form
      on.submit={
        id = await Server.fieldwork.start(line.id, form)
        router.push("/surveys/{id}")
      }
    >
      <h2>"Survey {line.setup.name}"</h2>
      <p>
        "Set your poles {words.distance(line.setup.spacing, 1)} apart, with the first on the marker."
      </p>
      <Field label="Date" name="day" type="date" value={@today} required/>
      <label>"Notes" <textarea name="notes" rows="2" placeholder={notes_hint}></textarea></label>
      <footer>
        <button type="button" on.click={on.close()}>"Cancel"</button>
        <button class="primary">"Begin at the marker"</button>
      </footer>
    </form>
  </dialog.Dialog>
}

const notes_hint =
  "Tide, weather, recent storms. Everyone can read this once the survey is accepted."
