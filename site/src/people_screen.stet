// The production manager's list of accounts. For anyone else the query is refused, and they get the
// error page.
import avatar { Avatar }
import icons { Icon }
import locale
import widgets/menus { Menu, MenuItem }
import widgets/toasts
import ../../src/people { Person, Withdrawn }
import ../../src/roles { Role }
import ./form_parts { Field }
import ./layout { Shell }

table role_title(role: Role) -> Str {
  :coordinator => "Coordinator"
  :manager     => "Production manager"
}

view PeopleScreen() at "/people" in Shell {
  live everyone = await Server.people.list()

  <title>"People"</title>
  <header>
    <hgroup><h1>"People"</h1><p>"Only those who are invited here can sign in."</p></hgroup>
  </header>
  <div class="columns">
    <section class="wide">
      <h2>"Accounts"</h2>
      <ul class="list">
        for person in @everyone { <PersonRow person={person}/> }
      </ul>
    </section>
    <section><h2>"Invite someone"</h2><InviteForm/></section>
  </div>
}

view InviteForm() {
  <form
    class="card"
    on.submit={
      await Server.people.invite(form)
      form.reset()
      toasts.show("The invitation is on its way.", kind: :success)
    }
  >
    <Field label="Their name" name="name" required autocomplete="off"/>
    <Field label="Their email" name="email" type="email" required autocomplete="off"/>
    <label>
      "Their role"
      <select name="role">
        for role in Role.all key role { <option value={role}>{role_title(role)}</option> }
      </select>
    </label>
    <p class="muted">"A production manager can demote or disable any other, including you."</p>
    <button class="primary">"Invite"</button>
  </form>
}

view PersonRow(person: Person) {
  <li tabindex="-1">
    <Avatar name={person.name}/>
    <div>{person.name}<small>"{role_title(person.role)} · {person.email}"</small></div>
    if person.is_invited { <span class="badge">"Invited"</span> }
    if person.is_disabled { <span class="badge warning">"Disabled"</span> }
    if person.may_change { <PersonMenu person={person}/> }
  </li>
}

view PersonMenu(person: Person) {
  <Menu class="ghost icon" aria-label="Change {person.email}">
    view label() { <Icon name={icons.ellipsis}/> }
    for role in Role.all if role != person.role key role {
      <MenuItem on.click={tell_of(await Server.people.set_role(person.id, role))}>
        "Make {role.name}"
      </MenuItem>
    }
    <MenuItem
      on.click={tell_of(await Server.people.set_disabled(person.id, not person.is_disabled))}
    >
      if person.is_disabled { "Enable" } else { "Disable" }
    </MenuItem>
    if person.is_invited {
      <MenuItem on.click={await Server.people.withdraw(person.id)}>"Withdraw invitation"</MenuItem>
    }
  </Menu>
}

// This stays until it's dismissed, since the list no longer shows whom to invite again.
fn tell_of(withdrawn: [Withdrawn]) {
  if withdrawn.is_empty() { return }
  count = withdrawn.size.with_noun("invitation was", "invitations were")
  whose = locale.list(withdrawn.map(it => "{it.name} ({it.email})"))
  toasts.show("{count} withdrawn: {whose}.", kind: :warning, duration: 0s)
}
