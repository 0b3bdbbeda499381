// The scientists' list of accounts. For anyone else the query is refused, and they get the error
// page.
import calls { Seen }
import extra/data_table
import widgets/dialog
import widgets/toasts
import ../../src/account
import ../../src/people { DisabledAccount, Person }
import ../../src/roles { Role }
import ./layout { Field, Shell }

view PeopleScreen() at "/people" in Shell {
  live everyone = await Server.people.list()
  live is_admin = await Server.account.is_admin()

  <title>"People"</title>
  <header>
    <hgroup>
      <h1>"People"</h1>
      <p>
        "Volunteers walk the lines. Scientists also set them up and accept surveys, and admins also give roles."
      </p>
    </hgroup>
  </header>
  <PeopleTable everyone={@everyone} is_admin={@is_admin}/>
  <form
    class="card form-card"
    on.submit={
      await Server.people.invite(form)
      form.reset()
    }
  >
    <h2>"Invite someone"</h2>
    <Field label="Their name" name="name" required autocomplete="off"/>
    <Field label="Their email" name="email" type="email" required autocomplete="off"/>
    <label>
      "Their role"
      <select name="role">
        for role in Role.all.filter(it => @is_admin or it is :volunteer) key role {
          <option value={role}>{role.name}</option>
        }
      </select>
    </label>
    if @is_admin {
      <p class="muted">"An admin can demote or disable any other admin, including you."</p>
    }
    <button class="primary">"Invite"</button>
  </form>
}

view PeopleTable(everyone: List<Person>, is_admin: Bool) {
  live columns = [
    data_table.column("name", "Name"),
    data_table.column("email", "Email"),
    data_table.column("role", "Role", filter: true),
    data_table.column("buttons", "Change", has_data: false),
  ]
  live table = data_table.table(everyone, person => person.id, @columns, default_sort: "name")

  // This is a copy, so that the answer is about the account as it was when the question was asked.
  var discarding: Person? = none

  <data_table.DataTable table={@table} label="People">
    view cell(person, field) {
      match field {
        "name" => {
          // A badge that's the first element in its cell is pulled to the left, over any bare text.
          <span class="person">{person.name}</span>
          " "
          if person.is_invited { <span class="badge">"Invited"</span> }
          if person.is_disabled { <span class="badge warning">"Disabled"</span> }
        }
        "buttons" => <PersonButtons
          person={person}
          is_admin={is_admin}
          on.discard={@discarding = person}
        />
        else => "{@table.cell_text(person, field)}"
      }
    }
  </data_table.DataTable>
  if @discarding is some(person) {
    <DiscardDialog person={person} on.close={@discarding = none}/>
  }
}

view PersonButtons(person: Person, is_admin: Bool, on.discard) {
  <div class="row">
    if person.may_change {
      for role in Role.all.filter(it => is_admin and it != person.role) key role {
        <button
          class="small"
          aria-label="Make {person.email} {role.name}"
          on.click={await Server.people.set_role(person.id, role)}
        >
          "Make {role.name}"
        </button>
      }
      verb = if person.is_disabled { "Enable" } else { "Disable" }
      <button
        class="small"
        aria-label="{verb} {person.email}"
        on.click={await Server.people.set_disabled(person.id, not person.is_disabled)}
      >
        {verb}
      </button>
      if person.discardable_count > 0 {
        <button
          class="small"
          aria-label="Discard surveys by {person.email}"
          on.click={on.discard()}
        >
          "Discard surveys"
        </button>
      }
      if person.is_invited {
        <button
          class="small"
          aria-label="Delete {person.email}"
          on.click={await Server.people.withdraw(person.id)}
        >
          "Delete"
        </button>
      }
    }
  </div>
}

// dialog.confirm would drop the question if its button went, as it does once the account is
// enabled.
view DiscardDialog(person: Person, on.close) {
  live surveys = person.discardable_count.with_noun("survey", "surveys")
  live question = "Discard {@surveys} by {person.name}?"

  fn discard() {
    shown = DisabledAccount { id: person.id, times_enabled: person.times_enabled }

    // allow(unchecked-edit): `person` is the copy that the question shows, which no refresh changes.
    await Server.people.discard_surveys(Seen.of(shown))
    toasts.show("The surveys that weren't accepted have been discarded.", kind: :success)
    await on.close()
  }

  <dialog.AlertDialog aria-label={@question} on.close={on.close()}>
    <form class="names-someone" on.submit={await discard()}>
      <h2>{@question}</h2>
      <p>"This deletes every survey by {person.email} that isn't accepted. It can't be undone."</p>
      <footer>
        <button type="button" on.click={on.close()}>"Cancel"</button>
        <button class="danger">"Discard {@surveys}"</button>
      </footer>
    </form>
  </dialog.AlertDialog>
}
