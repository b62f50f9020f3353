// The blogger's list of accounts. For anyone else the query is refused, and they get the error
// page.
import icons { Icon }
import extra/data_table { DataTable }
import widgets/dialog
import widgets/menus { Menu, MenuItem }
import ../../src/people { Person }
import ./invite_dialog { InviteButton }
import ./layout { Shell }

view PeopleScreen() at "/people" in Shell {
  live everyone = await Server.people.list()
  live columns = [
    data_table.column("name", "Name", cell_class: "wrap"),
    data_table.column("email", "Email", cell_class: "wrap"),
    data_table.column("role", "Role", filter: true),
    data_table.column("access", "Sign-in", has_data: false),
    data_table.actions_column("Actions"),
  ]
  live table = data_table.table(@everyone, person => person.id, @columns, default_sort: "name")

  <title>"Accounts"</title>
  <header>
    <hgroup>
      <h1>"Accounts"</h1>
      <p>"Who can sign in. Disabling an account doesn't stop its clock."</p>
    </hgroup>
    <InviteButton/>
  </header>
  <DataTable table={@table} label="Accounts">
    view cell(person, field) {
      match field {
        "access" => <Access person={person}/>
        "actions" => if person.may_change { <Actions person={person}/> }
        else => "{@table.cell_text(person, field)}"
      }
    }
  </DataTable>
}

view Access(person: Person) {
  if person.is_disabled {
    <span class="status danger">"Disabled"</span>
  } else if person.is_invited {
    <span class="status warning">"Invited"</span>
  } else {
    <span class="status success">"Active"</span>
  }
}

view Actions(person: Person) {
  action promote() {
    skip if running

    detail = "They'll be able to see and change everyone's time, and to demote or disable you."
    if await dialog.confirm(
      "Make {person.name} a blogger?",
      detail: detail,
      accept: "Make blogger",
    ) {
      await Server.people.set_role(person.id, :blogger)
    }
  }

  <Menu aria-label="Actions for {person.email}" class="ghost icon small">
    view label() { <Icon name={icons.ellipsis}/> }
    if person.role is :reader {
      <MenuItem on.click={promote()}>"Make a blogger"</MenuItem>
    } else {
      <MenuItem on.click={Server.people.set_role(person.id, :reader)}>"Make a reader"</MenuItem>
    }
    <MenuItem on.click={Server.people.set_disabled(person.id, not person.is_disabled)}>
      if person.is_disabled { "Enable" } else { "Disable" }
    </MenuItem>
    if person.is_invited {
      <MenuItem on.click={Server.people.withdraw(person.id)}>"Withdraw invitation"</MenuItem>
    }
  </Menu>
}
