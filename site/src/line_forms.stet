// Where a scientist sets up a line, changes it, retires it or deletes it.
import calls
import editing { Draft }
import router
import widgets/dialog
import ../../src/account
import ../../src/line { Setup }
import ../../src/lines { ListedLine }
import ./layout { Field, Shell }
import ./words

view NewLineScreen() at "/new-line" in Shell {
  live is_scientist = await Server.account.is_scientist()
  var draft = Draft<Setup>.blank()

  <title>"Set up a line"</title>
  <h1>"Set up a line"</h1>
  if not @is_scientist {
    <ScientistsOnly/>
    return
  }
  <form
    class="card form-card"
    edits={edit @draft}
    key={1}
    on.submit={
      id = await Server.lines.add(form)
      form.reset()
      router.push("/lines/{id}")
    }
  >
    <SetupFields setup={edit @draft}>
      <Field
        label="Step length (m)"
        hint="The distance between the poles. It can't be changed once the line is set up."
        inputmode="decimal"
        value={edit @draft.spacing}
        required
      />
    </SetupFields>
    <footer>
      <button type="button" on.click={router.push("/")}>"Cancel"</button>
      <button class="primary">"Set up the line"</button>
    </footer>
  </form>
}

view EditLineScreen(id: Text) at "/lines/{id}/edit" in Shell {
  live is_scientist = await Server.account.is_scientist()
  live line = await Server.lines.one(id)
  var draft = Draft.of(@line.setup)

  <title>"Edit {@line.setup.name}"</title>
  <h1>"Edit {@line.setup.name}"</h1>
  if not @is_scientist {
    <ScientistsOnly/>
    return
  }
  <form
    class="card form-card"
    edits={edit @draft}
    key={id}
    on.submit={
      await Server.lines.change(id, form)
      router.push("/lines/{id}")
    }
  >
    <SetupFields setup={edit @draft}>
      <dl class="field fixed">
        <dt>"Step length"</dt>
        <dd>{words.distance(@line.setup.spacing, 1)}</dd>
        <dd>
          <small class="muted">"This is fixed. For another length, set up a new line."</small>
        </dd>
      </dl>
    </SetupFields>
    <footer>
      <button type="button" on.click={router.push("/lines/{id}")}>"Cancel"</button>
      <button class="primary">"Save"</button>
    </footer>
  </form>
  <Retirement line={@line}/>
}

view ScientistsOnly() {
  <p class="empty">"Only a scientist can set up or change a line."</p>
}

view Retirement(line: ListedLine) {
  live decision = calls.deciding_on(line)

  fn delete() {
    if await dialog.confirm(
      "Delete {line.setup.name}?",
      accept: "Delete it",
      is_destructive: true,
    ) {
      await Server.lines.delete(@decision.seen)
      router.replace("/")
    }
  }

  <div class="card stack form-card">
    <h2>
      if line.is_retired { "This line is retired" } else { "No longer in use?" }
    </h2>
    <p class="muted">
      "A retired line keeps its surveys, but takes no new ones. If a marker has moved, retire its line and set up another. A line can only be deleted while it has no surveys."
    </p>
    <div class="row">
      <button on.click={await Server.lines.set_retired(line.id, not line.is_retired)}>
        if line.is_retired { "Put it back in use" } else { "Retire the line" }
      </button>
      <button class="ghost danger" on.click={await delete()}>"Delete the line"</button>
    </div>
  </div>
}

// `children` has the step length, which can only be chosen for a new line.
view SetupFields(edit setup: Draft<Setup>, children: view()) {
  <div class="field-pair">
    <Field label="Beach" value={edit @setup.beach} required/>
    <Field label="Name of the line" value={edit @setup.name} required/>
  </div>
  <label>
    "Finding the marker"
    <textarea
      rows="3"
      placeholder="Where the marker is, and what to walk toward from it"
      value={edit @setup.directions}
    ></textarea>
  </label>
  <div class="field-pair">
    children()
    <Field
      label="Tolerance (mm)"
      hint="A step is repeated if its two readings disagree by more than this."
      inputmode="numeric"
      value={edit @setup.tolerance}
      required
    />
  </div>
}
