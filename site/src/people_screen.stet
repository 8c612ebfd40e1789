// The coordinators' list of accounts. For anyone else the query is refused, and they get the error
// page.
import icons { Icon }
import extra/data_table { FilterOption, column }
import widgets/dialog
import widgets/menus { MenuItem }
import widgets/toasts
import ../../src/people { Person }
import ../../src/roles { Role }
import ./layout { Field, Shell, role_title }

view PeopleScreen() at "/people" in Shell {
  live everyone = await Server.people.list()
  live role_options =
    Role.all.map(role => FilterOption { value: role.name, label: role_title(role) })
  live columns = [
    column("name", "Name"),
    column("email", "Email"),
    column("role", "Role", options: @role_options),
    data_table.actions_column("Changes"),
  ]
  live table = data_table.table(@everyone, person => person.id, @columns, default_sort: "name")
  var is_inviting = false

  <title>"People"</title>
  <header>
    <hgroup><h1>"People"</h1><p>"Nobody gets in without an invitation."</p></hgroup>
    <button class="primary" on.click={@is_inviting = true}>"Invite someone"</button>
  </header>
  <data_table.DataTable table={@table} label="People">
    view cell(person, field) {
      match field {
        "name" => <PersonName person={person}/>
        "actions" => if person.may_change { <PersonMenu person={person}/> }
        else => "{@table.cell_text(person, field)}"
      }
    }
  </data_table.DataTable>
  if @is_inviting { <InviteDialog on.close={@is_inviting = false}/> }
}

view PersonName(person: Person) {
  "{person.name} "
  if person.is_invited { <span class="badge">"Invited"</span> }
  if person.is_disabled { <span class="badge danger">"Disabled"</span> }
}

view PersonMenu(person: Person) {
  // Asks first if they have plans. Returns how many will end, or none if the answer is to go back.
  fn warn_of_plans(question: Str, accept: Str) -> Int? {
    count = await Server.people.count_plans(person.id)
    if count == 0 { return 0 }
    detail = "This ends {person.name}'s {count.with_noun("plan", "plans")} for good."
    is_agreed = await dialog.confirm(
      question,
      detail,
      accept: accept,
      decline: "Go back",
      is_destructive: true,
    )
    if is_agreed { count } else { none }
  }

  fn set_role(role: Role) {
    if role is not :collector { return await Server.people.set_role(person.id, role) }
    count = await warn_of_plans("Make {person.name} a collector?", "Make collector") else return
    await Server.people.set_role(person.id, role, plans_warned_of: count)
  }

  fn set_disabled(is_disabled: Bool) {
    if not is_disabled { return await Server.people.set_disabled(person.id, false) }
    count = await warn_of_plans("Disable {person.name}?", "Disable") else return
    await Server.people.set_disabled(person.id, true, plans_warned_of: count)
  }

  <menus.Menu class="ghost icon" aria-label="Change {person.email}">
    view label() { <Icon name={icons.ellipsis}/> }
    for role in Role.all if role != person.role key role {
      <MenuItem on.click={await set_role(role)}>"Make {role_title(role).lower_ascii()}"</MenuItem>
    }
    <MenuItem on.click={await set_disabled(not person.is_disabled)}>
      if person.is_disabled { "Enable" } else { "Disable" }
    </MenuItem>
    if person.is_invited {
      <MenuItem on.click={await Server.people.withdraw(person.id)}>"Withdraw invitation"</MenuItem>
    }
  </menus.Menu>
}

view InviteDialog(on.close) {
  <dialog.Dialog aria-label="Invitation" on.close={on.close()}>
    <h2>"Invitation"</h2>
    <form
      on.submit={
        await Server.people.invite(form)
        toasts.show("They've been emailed a link to choose a password.", kind: :success)
        await on.close()
      }
    >
      <Field label="Their name" name="name" required autocomplete="off"/>
      <Field label="Their email" name="email" type="email" required autocomplete="off"/>
      <label>
        "Their role"
        <select name="role">
          for role in Role.all key role { <option value={role}>{role_title(role)}</option> }
        </select>
      </label>
      <p class="muted">
        "A coordinator can demote or disable any other, including you. That ends the invitations that they've sent and nobody has accepted."
      </p>
      <footer>
        <button class="primary">"Invite"</button>
        <button type="button" on.click={on.close()}>"Cancel"</button>
      </footer>
    </form>
  </dialog.Dialog>
}
