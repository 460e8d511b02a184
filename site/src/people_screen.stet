// The catalogers' list of accounts. For anyone else the query is refused, and they get the error
// page.
import calls
import icons { Icon }
import extra/data_table
import widgets/dialog
import widgets/menus
import ../../share/names
import ../../src/account
import ../../src/clearing { Leftovers }
import ../../src/people { Person }
import ../../src/roles { Role }
import ./clearing_dialog { ClearingDialog }
import ./layout { Field, Layout }

view PeopleScreen() at "/people" in Layout {
  live everyone = await Server.people.list()
  live profile = await Server.account.profile()
  live columns = [
    data_table.column("name", "Name"),
    data_table.column("email", "Email"),
    data_table.column("role", "Role", filter: true),
    data_table.actions_column("Changes"),
  ]
  live table = data_table.table(@everyone, person => person.id, @columns, default_sort: "name")

  // The dialogs aren't drawn in a row, since a new name can take that out of a search.
  var naming_id: Text? = none
  var to_clear: (Text, Leftovers)? = none

  <title>"People"</title>
  <h1>"People"</h1>
  <div class="columns">
    <div class="wide stack">
      <data_table.DataTable table={@table} label="Accounts">
        view cell(person, field) {
          match field {
            "name" => <span>
              {names.shown(person.name)}
              if person.hold.name is not none { " " <span class="badge">"Set by the bureau"</span> }
            </span>
            "email" => "{@table.cell_text(person, field)}"
            "role" => <span>
              {person.role.name}
              if person.is_invited { ", invited" }
              if person.is_disabled { ", disabled" }
            </span>
            else => if person.may_change {
              <PersonMenu
                person={person}
                is_admin={@profile.is_admin}
                on.set_name={@naming_id = person.id}
                on.clear_up={@to_clear = (person.email, value)}
              />
            }
          }
        }
      </data_table.DataTable>
    </div>
    <InvitationForm is_admin={@profile.is_admin}/>
  </div>
  if @everyone.first_where(it => it.id == @naming_id) is some(person) {
    <NameDialog key={person.id} person={person} on.close={@naming_id = none}/>
  }
  if @to_clear is some((email, leftovers)) {
    <ClearingDialog email={email} leftovers={leftovers} on.close={@to_clear = none}/>
  }
}

view InvitationForm(is_admin: Bool) {
  <form
    class="card"
    on.submit={
      await Server.people.invite(form)
      form.reset()
    }
  >
    <h2>"Invite someone"</h2>
    <Field label="Their name" name="name" required autocomplete="off"/>
    <Field label="Their email" name="email" type="email" required autocomplete="off"/>
    <label>
      "Their role"
      <select name="role">
        for role in Role.all.filter(it => is_admin or it is :collector) key role {
          <option value={role}>{role.name}</option>
        }
      </select>
    </label>
    if is_admin {
      <p class="muted">"An admin can demote or disable any other admin, including you."</p>
    }
    <button class="primary">"Invite"</button>
  </form>
}

view PersonMenu(person: Person, is_admin: Bool, on.set_name, on.clear_up: Leftovers) {
  live hold = calls.deciding_on(person.hold)

  <menus.Menu class="ghost icon small" aria-label="Change {person.email}">
    view label() { <Icon name={icons.ellipsis}/> }
    for role in Role.all.filter(it => is_admin and it != person.role) key role {
      <menus.MenuItem on.click={await Server.people.set_role(person.id, role)}>
        "Make {role.name}"
      </menus.MenuItem>
    }
    <menus.MenuItem on.click={on.set_name()}>"Set the name"</menus.MenuItem>
    if person.hold.name is not none {
      <menus.MenuItem on.click={await Server.people.release_name(@hold.seen)}>
        "Release the name"
      </menus.MenuItem>
    }
    <menus.MenuItem on.click={await Server.people.set_disabled(person.id, not person.is_disabled)}>
      if person.is_disabled { "Enable" } else { "Disable" }
    </menus.MenuItem>
    if person.is_disabled {
      <menus.MenuItem
        on.click={
          leftovers = await Server.clearing.leftovers(person.id)
          await on.clear_up(leftovers)
        }
      >
        "Clear up after them"
      </menus.MenuItem>
    }
    if person.is_invited {
      <menus.MenuItem on.click={await Server.people.cancel_invitation(person.id)}>
        "Cancel the invitation"
      </menus.MenuItem>
    }
  </menus.Menu>
}

view NameDialog(person: Person, on.close) {
  live hold = calls.deciding_on(person.hold)

  // The field mustn't follow the holder's changes, or they could slip another name into it.
  var shown_name = names.plain(person.name)

  <dialog.Dialog aria-label="Set the name" on.close={on.close()}>
    <form
      on.submit={
        await Server.people.set_name(@hold.seen, form)
        await on.close()
      }
    >
      <h2>"Set the name of {person.email}"</h2>
      <p class="muted">
        "It shows wherever their name does. They can't change it until it's released."
      </p>
      <Field label="Name" name="name" value={@shown_name} autocomplete="off" autofocus/>
      <footer>
        <button type="button" on.click={on.close()}>"Cancel"</button>
        <button class="primary">"Set name"</button>
      </footer>
    </form>
  </dialog.Dialog>
}
