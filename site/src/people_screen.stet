// The blogger's list of accounts. For anyone else the query is refused, and they get the error
// page.
import icons { Icon }
import extra/data_table { DataTable }
import widgets/dialog
import widgets/menus { Menu, MenuItem }
import widgets/toasts
import ../../share/person { Person, Status }
import ../../src/people
import ./address_dialog { AddressDialog }
import ./invite_dialog { InviteButton }
import ./layout { Shell }

view PeopleScreen() at "/people" in Shell {
  live everyone = await Server.people.list()
  live columns = [
    data_table.column("name", "Name", cell_class: "wrap"),
    data_table.column("email", "Email", cell_class: "wrap"),
    data_table.column("role", "Role", filter: true),
    data_table.column("access", "Sign-in", has_data: false),
    data_table.actions_column("Actions"),
  ]
  live table = data_table.table(@everyone, person => person.id, @columns, default_sort: "name")
  live waiting =
    @everyone.filter(person => person.status() is :not_invited).map(person => person.id)
  var correcting: Person? = none

  // This goes to just the readers who were counted, even if more are imported while it's asking.
  action invite_all(ids: List<Text>) {
    skip if running

    readers = ids.size.with_noun("reader", "readers")
    if await dialog.confirm(
      "Send the invitation to {readers}?",
      detail: "Each gets a link by email, which works for a week.",
      accept: "Send",
    ) {
      await Server.people.send_invitations(ids)
      toasts.show("The invitation is on its way to {readers}.", kind: :success)
    }
  }

  <title>"Accounts"</title>
  <header>
    <hgroup>
      <h1>"Accounts"</h1>
      <p>"Who can sign in. Disabling an account doesn't stop its clock."</p>
    </hgroup>
    if not @waiting.is_empty() {
      <button on.click={invite_all(@waiting)}>
        <Icon name={icons.mail}/>"Invite all who aren't invited yet"
      </button>
    }
    <InviteButton/>
  </header>
  <DataTable table={@table} label="Accounts">
    view cell(person, field) {
      match field {
        "access" => <StatusBadge status={person.status()}/>
        "actions" => if person.may_change {
          <Actions person={person} on.correct={@correcting = person}/>
        }
        else => "{@table.cell_text(person, field)}"
      }
    }
  </DataTable>
  if @correcting is some(person) {
    <AddressDialog person={person} on.close={@correcting = none}/>
  }
}

view StatusBadge(status: Status) {
  <span
    class="status"
    class.warning={status is :invited}
    class.success={status is :active}
    class.danger={status is :disabled}
  >
    {status.label}
  </span>
}

view Actions(person: Person, on.correct) {
  live is_disabled = person.status() is :disabled

  action promote() {
    skip if running

    detail = "They'll be able to see and change everyone's time, and to demote or disable you."
    if await dialog.confirm(
      "Make {person.name} a blogger?",
      detail: detail,
      accept: "Make blogger",
    ) {
      await Server.people.set_role(person.id, :blogger)
    }
  }

  action invite_again() {
    skip if running

    await Server.people.invite_again(person.id)
    toasts.show("The invitation is on its way.", kind: :success)
  }

  <Menu aria-label="Actions for {person.email}" class="ghost icon small">
    view label() { <Icon name={icons.ellipsis}/> }
    if person.status() is :not_invited {
      <MenuItem on.click={Server.people.send_invitations([person.id])}>"Send invitation"</MenuItem>
    } else if person.status() is :invited {
      <MenuItem on.click={invite_again()}>"Send invitation again"</MenuItem>
    }
    if person.role is :reader and not @is_disabled {
      <MenuItem on.click={on.correct()}>"Correct address"</MenuItem>
    }
    if person.role is :reader {
      <MenuItem on.click={promote()}>"Make a blogger"</MenuItem>
    } else {
      <MenuItem on.click={Server.people.set_role(person.id, :reader)}>"Make a reader"</MenuItem>
    }
    <MenuItem on.click={Server.people.set_disabled(person.id, not @is_disabled)}>
      if @is_disabled { "Enable" } else { "Disable" }
    </MenuItem>
    if person.stage() is :invited {
      <MenuItem on.click={Server.people.withdraw(person.id)}>"Withdraw invitation"</MenuItem>
    } else if person.stage() is :not_invited {
      <MenuItem on.click={Server.people.withdraw(person.id)}>"Remove account"</MenuItem>
    }
  </Menu>
}
