// The manager's list of accounts. For anyone else the query is refused, and they get the error
// page.
import icons { Icon }
import extra/data_table
import widgets/dialog
import widgets/menus { Menu, MenuItem }
import ../../src/people { Person }
import ../../src/sites { Site }
import ./layout { Shell }
import ./person_forms { InviteDialog, PersonEditor }

view PeopleScreen() at "/people" in Shell {
  live everyone = await Server.people.list()
  live all_sites = await Server.sites.list()
  live columns = [
    data_table.column("profile.name", "Person"),
    data_table.column("workplace", "Site"),
    data_table.column("email", "Email"),
    data_table.actions_column("Actions"),
  ]
  live table = data_table.table(
    @everyone,
    person => person.id,
    @columns,
    default_sort: "profile.name",
    is_paged: false,
  )
  var is_inviting = false
  var edited_id = ""

  <title>"People"</title>
  <header>
    <hgroup>
      <h1>"People"</h1>
      <p>"Staff can witness at every site but the one where they work."</p>
    </hgroup>
    <button class="primary" on.click={@is_inviting = true}>"Invite someone"</button>
  </header>
  <data_table.Table table={@table} label="The district's staff">
    view cell(person, field) {
      match field {
        "profile.name" => <NameAndStanding person={person}/>
        "actions" => <PersonMenu person={person} on.edit={@edited_id = person.id}/>
        else => "{@table.cell_text(person, field)}"
      }
    }
  </data_table.Table>
  if @is_inviting {
    <InviteDialog all_sites={@all_sites} on.close={@is_inviting = false}/>
  }
  if @everyone.first_where(person => person.id == @edited_id) is some(edited) {
    <PersonEditor person={edited} all_sites={@all_sites} on.close={@edited_id = ""}/>
  }
}

view NameAndStanding(person: Person) {
  <span class="row">
    {person.profile.name}
    if person.role is :manager { <span class="badge primary">"Manager"</span> }
    if person.is_invited { <span class="badge warning">"Invited"</span> }
    if person.is_disabled { <span class="badge">"Disabled"</span> }
  </span>
}

view PersonMenu(person: Person, on.edit) {
  action disable() {
    skip if running

    var detail = "They'll be signed out, and taken off every opening that's still on."
    if person.role is :manager {
      detail += " Any invitation that they were the last to send is withdrawn, unless it's been accepted."
    }

    if await dialog.confirm(
      "Disable {person.profile.name}?",
      detail,
      accept: "Disable them",
      is_destructive: true,
    ) {
      await Server.people.set_disabled(person.id, true)
    }
  }

  <Menu class="ghost icon small" aria-label="Change {person.profile.name}">
    view label() { <Icon name={icons.ellipsis}/> }
    <MenuItem on.click={on.edit()}>"Edit name or site"</MenuItem>
    if not person.is_me {
      if person.role is :manager {
        <MenuItem on.click={await Server.people.set_role(person.id, :employee)}>
          "Remove as manager"
        </MenuItem>
      } else {
        <MenuItem on.click={await Server.people.set_role(person.id, :manager)}>
          "Make a manager"
        </MenuItem>
      }
      if person.is_invited {
        <MenuItem on.click={await Server.people.withdraw(person.id)}>
          "Withdraw the invitation"
        </MenuItem>
      } else if person.is_disabled {
        <MenuItem on.click={await Server.people.set_disabled(person.id, false)}>"Enable"</MenuItem>
      } else {
        <MenuItem on.click={disable()}>"Disable"</MenuItem>
      }
    }
  </Menu>
}
