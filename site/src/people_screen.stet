// The lab head's list of accounts. For anyone else the query is refused.
import avatar { Avatar }
import editing { Draft }
import widgets/dialog
import ../../src/account { UserName }
import ../../src/people { Person }
import ../../src/roles { Role }
import ./layout { Field, Shell }

view PeopleScreen() at "/people" in Shell {
  live everyone = await Server.people.list()

  <title>"People"</title>
  <main class="flow">
    <hgroup>
      <h1>"People"</h1>
      <p>"Someone who creates their own account sees nothing until you let them in."</p>
    </hgroup>
    <div class="panels">
      <section class="card">
        <ul class="list">
          for person in @everyone { <PersonRow person={person}/> }
        </ul>
      </section>
      <InviteForm/>
    </div>
  </main>
}

view InviteForm() {
  <form
    class="card"
    on.submit={
      await Server.people.invite(form)
      form.reset()
    }
  >
    <h2>"Invite someone"</h2>
    <Field label="Their name" name="name" required autocomplete="off"/>
    <Field label="Their email" name="email" type="email" required autocomplete="off"/>
    <label>
      "Their role"
      <select name="role">
        <option value="technician">"Technician"</option>
        <option value="lab_head">"Lab head"</option>
      </select>
    </label>
    <p class="muted">"A lab head can demote or disable any other, including you."</p>
    <button class="primary">"Invite"</button>
  </form>
}

table role_title(role: Role) -> Str {
  :newcomer   => "Waiting to be let in"
  :technician => "Technician"
  :lab_head   => "Lab head"
}

view PersonRow(person: Person) {
  <li tabindex="-1">
    <Avatar name={person.name}/>
    <div>
      {person.name}
      <small>
        "{role_title(person.role)} · {person.email}"
        if person.is_invited { " · invited" }
        if person.is_disabled { " · disabled" }
      </small>
    </div>
    if person.may_change {
      <PersonButtons person={person}/>
      <RenameButton person={person}/>
    }
  </li>
}

view RenameButton(person: Person) {
  var is_open = false

  <button class="small ghost" aria-label="Rename {person.email}" on.click={@is_open = true}>
    "Rename"
  </button>
  if @is_open and UserName.of(person.name) is some(name) {
    <RenameDialog person={person} name={name} on.close={@is_open = false}/>
  }
}

view RenameDialog(person: Person, name: UserName, on.close) {
  var draft = Draft.of(name)

  <dialog.Dialog aria-label="Change a name" on.close={on.close()}>
    <form
      edits={edit @draft}
      key={person.id}
      on.submit={
        await Server.people.rename(person.id, form)
        await on.close()
      }
    >
      <h2>"Change a name"</h2>
      <p class="muted">
        "The samples and the log will show this for {person.email}, even in old entries."
      </p>
      <Field label="Name" value={edit @draft} required autocomplete="off"/>
      <footer>
        <button class="primary">"Change name"</button>
        <button type="button" on.click={on.close()}>"Cancel"</button>
      </footer>
    </form>
  </dialog.Dialog>
}

// "Let in" turns into "Make lab head", and "Disable" into "Enable", perhaps by someone else's
// press. So those two ask first.
view PersonButtons(person: Person) {
  live (next_role, label, spoken_label) = match person.role {
    :newcomer => (Role.technician, "Let in", "Let {person.email} in")
    :technician => (Role.lab_head, "Make lab head", "Make {person.email} a lab head")
    :lab_head => (Role.technician, "Make technician", "Make {person.email} a technician")
  }

  live verb = if person.is_disabled { "Enable" } else { "Disable" }

  fn set_role(role: Role) {
    if role is :lab_head {
      is_sure = await dialog.confirm(
        "Make {person.email} a lab head?",
        "They'll be able to accept dates, and to demote or disable you.",
        accept: "Promote",
        is_destructive: true,
      )
      if not is_sure { return }
    }

    await Server.people.set_role(person.id, role)
  }

  fn set_disabled(is_disabled: Bool) {
    if not is_disabled {
      is_sure = await dialog.confirm(
        "Enable {person.email}?",
        "They'll be able to sign in again.",
        accept: "Enable the account",
        is_destructive: true,
      )
      if not is_sure { return }
    }

    await Server.people.set_disabled(person.id, is_disabled)
  }

  <button class="small" aria-label={@spoken_label} on.click={await set_role(@next_role)}>
    {@label}
  </button>
  <button
    class="small ghost"
    aria-label="{@verb} {person.email}"
    on.click={await set_disabled(not person.is_disabled)}
  >
    {@verb}
  </button>
  if person.is_invited {
    <button
      class="small ghost"
      aria-label="Delete {person.email}"
      on.click={await Server.people.withdraw(person.id)}
    >
      "Delete"
    </button>
  }
}
