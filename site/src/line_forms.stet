// Where a scientist sets up a line.
import editing { Draft }
import router
import ../../src/line { Setup }
import ../../src/lines
import ./layout { Field, Shell }

view NewLineScreen() at "/new-line" in Shell {
  var draft = Draft<Setup>.blank()

  <title>"Set up a line"</title>
  <h1>"Set up a line"</h1>
  <form
    class="card form-card"
    edits={edit @draft}
    key={1}
    on.submit={
      id = await Server.lines.add(form)
      form.reset()
      router.push("/lines/{id}")
    }
  >
    <SetupFields setup={edit @draft}/>
    <footer>
      <button type="button" on.click={router.push("/")}>"Cancel"</button>
      <button class="primary">"Set up the line"</button>
    </footer>
  </form>
}

view SetupFields(edit setup: Draft<Setup>) {
  <div class="field-pair">
    <Field label="Beach" value={edit @setup.beach} required/>
    <Field label="Name of the line" value={edit @setup.name} required/>
  </div>
  <label>
    "Finding the marker"
    <textarea
      rows="3"
      placeholder="Where the marker is, and what to walk toward from it"
      value={edit @setup.directions}
    ></textarea>
  </label>
  <div class="field-pair">
    <Field
      label="Step length (m)"
      hint="The distance between the poles. It's fixed once the line has a survey."
      inputmode="decimal"
      value={edit @setup.spacing}
      required
    />
    <Field
      label="Tolerance (mm)"
      hint="A step is repeated if its two readings disagree by more than this."
      inputmode="numeric"
      value={edit @setup.tolerance}
      required
    />
  </div>
}
