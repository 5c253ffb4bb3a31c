// The teachers' list of accounts. For a student the query is refused, and they get the error page.
import avatar { Avatar }
import icons { Icon }
import widgets/menus
import widgets/toasts
import ../../src/account
import ../../src/people { Person }
import ../../src/roles { Role }
import ./layout { Field, Shell }

view PeopleScreen() at "/people" in Shell {
  live everyone = await Server.people.list()
  live me = await Server.account.me()
  live gives_roles = @me.abilities.has(:give_roles)

  <title>"People"</title>
  <main class="flow">
    <hgroup><h1>"People"</h1><p>"The school's teachers and students."</p></hgroup>
    <div class="with-sidebar">
      <ul class="list">
        for person in @everyone { <PersonRow person={person} gives_roles={@gives_roles}/> }
      </ul>
      <InviteForm gives_roles={@gives_roles}/>
    </div>
  </main>
}

view InviteForm(gives_roles: Bool) {
  <form
    class="card"
    on.submit={
      await Server.people.invite(form)
      form.reset()
      toasts.show("The invitation is on its way.", kind: :success)
    }
  >
    <h2>"Invite someone"</h2>
    <Field label="Their name" name="name" required autocomplete="off"/>
    <Field label="Their email" name="email" type="email" required autocomplete="off"/>
    <label>
      "Their role"
      <select name="role">
        for role in Role.all.filter(it => gives_roles or it is :student) key role {
          <option value={role}>{role.title}</option>
        }
      </select>
    </label>
    if gives_roles {
      <p class="muted">"A head teacher can demote or disable any other, including you."</p>
    }
    <button class="primary">"Invite"</button>
  </form>
}

view PersonRow(person: Person, gives_roles: Bool) {
  <li tabindex="-1">
    <Avatar name={person.name}/>
    <div>{person.name}<small>{person.email}</small></div>
    if person.is_invited { <span class="badge warning">"Invited"</span> }
    if person.is_disabled { <span class="badge danger">"Disabled"</span> }
    <span class="badge" class.primary={person.role is not :student}>{person.role.title}</span>
    <PersonMenu person={person} gives_roles={gives_roles}/>
  </li>
}

view PersonMenu(person: Person, gives_roles: Bool) {
  <menus.Menu
    class="ghost icon"
    aria-label="Manage {person.email}"
    disabled={not person.may_change}
  >
    view label() { <Icon name={icons.ellipsis}/> }
    for role in Role.all.filter(it => gives_roles and it != person.role) key role {
      <menus.MenuItem on.click={report_cancelled(await Server.people.set_role(person.id, role))}>
        "Make a {role.title.lower_ascii()}"
      </menus.MenuItem>
    }
    <menus.MenuItem
      on.click={report_cancelled(
        await Server.people.set_disabled(person.id, not person.is_disabled)
      )}
    >
      if person.is_disabled { "Enable" } else { "Disable" }
    </menus.MenuItem>
    if person.is_invited {
      <menus.MenuItem on.click={await Server.people.withdraw(person.id)}>
        "Cancel the invitation"
      </menus.MenuItem>
    }
  </menus.Menu>
}

fn report_cancelled(count: Int) {
  if count > 0 {
    toasts.show("{count.with_noun("invitation was", "invitations were")} cancelled.")
  }
}
