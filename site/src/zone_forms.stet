// Where a scientist adds a zone, changes it or removes it.
import calls
import editing { Draft }
import icons { Icon }
import widgets/dialog
import ../../share/units { Spacing }
import ../../share/zone { Outline, Zone }
import ../../src/lines { ListedLine }
import ../../src/zones
import ./layout { Field }
import ./words

pub view AddZoneDialog(line: ListedLine, on.close) {
  var draft = Draft<Outline>.blank()

  <dialog.Dialog aria-label="Add a zone" on.close={on.close()}>
    <form
      edits={edit @draft}
      key={line.id}
      on.submit={
        _ = await Server.zones.add(line.id, form)
        await on.close()
      }
    >
      <h2>"Add a zone"</h2>
      <OutlineFields outline={edit @draft} spacing={line.setup.spacing}/>
      <footer>
        <button type="button" on.click={on.close()}>"Cancel"</button>
        <button class="primary">"Add the zone"</button>
      </footer>
    </form>
  </dialog.Dialog>
}

pub view EditZoneDialog(line: ListedLine, id: Str, on.close) {
  <dialog.Dialog aria-label="Edit a zone" on.close={on.close()}>
    if line.zones.first_where(it => it.id == id) is some(zone) {
      <EditZoneForm line={line} zone={zone} on.close={on.close()}/>
    } else {
      <p>"Someone else has removed this zone."</p>
      <button on.click={on.close()}>"Close"</button>
    }
  </dialog.Dialog>
}

view EditZoneForm(line: ListedLine, zone: Zone, on.close) {
  var draft = Draft.of(zone.outline(line.setup.spacing))

  <form
    edits={edit @draft}
    key={zone.id}
    on.submit={
      await Server.zones.change(line.id, zone.id, form)
      await on.close()
    }
  >
    <h2 class="names-someone">"Edit {zone.name}"</h2>
    <OutlineFields outline={edit @draft} spacing={line.setup.spacing}/>
    <footer>
      <button type="button" on.click={on.close()}>"Cancel"</button>
      <button class="primary">"Save"</button>
    </footer>
  </form>
}

view OutlineFields(edit outline: Draft<Outline>, spacing: Spacing) {
  <Field label="Name" value={edit @outline.name} required autocomplete="off"/>
  <div class="field-pair">
    <Field label="Start (m)" inputmode="decimal" value={edit @outline.from} required/>
    <Field label="End (m)" inputmode="decimal" value={edit @outline.to} required/>
  </div>
  <p class="muted">
    "Both are measured from the marker, and have to be at poles, which are {words.distance(spacing, 1)} apart."
  </p>
}

pub view ZoneButtons(line_id: Str, zone: Zone, on.edit) {
  live decision = calls.deciding_on(zone)

  fn remove() {
    if await dialog.confirm(
      "Remove {zone.name}?",
      "No survey will change.",
      accept: "Remove it",
      is_destructive: true,
    ) {
      await Server.zones.remove(line_id, @decision.seen)
    }
  }

  <div class="row">
    <button class="ghost icon small" aria-label="Edit {zone.name}" on.click={on.edit()}>
      <Icon name={icons.pencil}/>
    </button>
    <button class="ghost icon small" aria-label="Remove {zone.name}" on.click={await remove()}>
      <Icon name={icons.trash}/>
    </button>
  </div>
}
