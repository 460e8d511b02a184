// The catalogers' list of accounts. For anyone else the query is refused, and they get the error
// page.
import calls
import icons { Icon }
import extra/data_table
import widgets/dialog
import widgets/menus
import ../../src/account
import ../../src/people { Person }
import ../../src/roles { Role }
import ./layout { Field, Layout }

view PeopleScreen() at "/people" in Layout {
  live everyone = await Server.people.list()
  live profile = await Server.account.profile()
  live columns = [
    data_table.column("name", "Name"),
    data_table.column("email", "Email"),
    data_table.column("role", "Role", filter: true),
    data_table.actions_column("Changes"),
  ]
  live table = data_table.table(@everyone, person => person.id, @columns, default_sort: "name")

  <title>"People"</title>
  <h1>"People"</h1>
  <div class="columns">
    <div class="wide stack">
      <data_table.DataTable table={@table} label="Accounts">
        view cell(person, field) {
          match field {
            "name" => <span>
              {person.name}
              if person.hold.name is not none { " " <span class="badge">"Set by the bureau"</span> }
            </span>
            "email" => "{@table.cell_text(person, field)}"
            "role" => <span>
              {person.role.name}
              if person.is_invited { ", invited" }
              if person.is_disabled { ", disabled" }
            </span>
            else => if person.may_change {
              <PersonMenu person={person} is_admin={@profile.is_admin}/>
            }
          }
        }
      </data_table.DataTable>
    </div>
    <InvitationForm is_admin={@profile.is_admin}/>
  </div>
}

view InvitationForm(is_admin: Bool) {
  <form
    class="card"
    on.submit={
      await Server.people.invite(form)
      form.reset()
    }
  >
    <h2>"Invite someone"</h2>
    <Field label="Their name" name="name" required autocomplete="off"/>
    <Field label="Their email" name="email" type="email" required autocomplete="off"/>
    <label>
      "Their role"
      <select name="role">
        for role in Role.all.filter(it => is_admin or it is :collector) key role {
          <option value={role}>{role.name}</option>
        }
      </select>
    </label>
    if is_admin {
      <p class="muted">"An admin can demote or disable any other admin, including you."</p>
    }
    <button class="primary">"Invite"</button>
  </form>
}

view PersonMenu(person: Person, is_admin: Bool) {
  live hold = calls.deciding_on(person.hold)
  var is_naming = false

  <menus.Menu class="ghost icon small" aria-label="Change {person.email}">
    view label() { <Icon name={icons.ellipsis}/> }
    for role in Role.all.filter(it => is_admin and it != person.role) key role {
      <menus.MenuItem on.click={await Server.people.set_role(person.id, role)}>
        "Make {role.name}"
      </menus.MenuItem>
    }
    <menus.MenuItem on.click={@is_naming = true}>"Set the name"</menus.MenuItem>
    if person.hold.name is not none {
      <menus.MenuItem on.click={await Server.people.release_name(@hold.seen)}>"Release the name"</menus.MenuItem>
    }
    <menus.MenuItem on.click={await Server.people.set_disabled(person.id, not person.is_disabled)}>
      if person.is_disabled { "Enable" } else { "Disable" }
    </menus.MenuItem>
    if person.is_invited {
      <menus.MenuItem on.click={await Server.people.withdraw(person.id)}>
        "Cancel the invitation"
      </menus.MenuItem>
    }
  </menus.Menu>
  if @is_naming {
    <dialog.Dialog aria-label="Set the name" on.close={@is_naming = false}>
      <form on.submit={
        await Server.people.set_name(@hold.seen, form)
        @is_naming = false
      }>
        <h2>"Set the name of {person.email}"</h2>
        <p class="muted">"It shows wherever their name does. They can't change it until it's released."</p>
        <Field label="Name" name="name" value={person.name} autocomplete="off" autofocus/>
        <footer>
          <button type="button" on.click={@is_naming = false}>"Cancel"</button>
          <button class="primary">"Set name"</button>
        </footer>
      </form>
    </dialog.Dialog>
  }
}
