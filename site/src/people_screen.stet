// The list of accounts, for stewards and visitors. For anyone else the query is refused, and they
// get the error page.
import fields
import icons { Icon }
import extra/data_table { DataTable }
import widgets/dialog
import widgets/menus
import ../../src/account
import ../../src/people { Person }
import ../../src/roles { Role }
import ./layout { Shell }
import ./people_forms { InvitationDialog, RenameDialog, role_label }

data Entry { id: Text, name: Text, email: Text, role: Text, status: Text }

Entry is fields.Fields

fn Entry.new(person: Person) -> Entry {
  Person { id, name, email, role, is_invited, is_disabled, .. } = person
  Entry { id, name, email, role: role_label(role), status: status(is_disabled, is_invited) }
}

table status(is_disabled: Bool, is_invited: Bool) -> Str {
  true  | _     => "Disabled"
  false | true  => "Invited"
  false | false => "Joined"
}

view PeopleScreen() at "/people" in Shell {
  live everyone = await Server.people.list()
  live me = await Server.account.me()
  live is_steward = @me.role is :steward
  live columns = [
    data_table.column("name", "Name"),
    data_table.column("email", "Email"),
    data_table.column("role", "Role", filter: true),
    data_table.column("status", "Account", filter: true),
    data_table.actions_column("Manage"),
  ]
  live table = data_table.table(
    @everyone.map(it => Entry(it)),
    entry => entry.id,
    @columns,
    default_sort: "name",
  )
  var is_inviting = false

  <title>"People"</title>
  <header>
    <hgroup>
      <h1>"People"</h1>
      <p>"Everyone who has joined can read the board."</p>
    </hgroup>
    <button class="primary" on.click={@is_inviting = true}>
      <Icon name={icons.user_plus}/>"Invite someone"
    </button>
  </header>
  if not @everyone.any(it => it.role is :visitor and not it.is_disabled and not it.is_invited) {
    <p class="alert warning">
      "There's no pastoral visitor yet. Nothing can reach the board until one has joined, and records consent."
    </p>
  }
  <DataTable table={@table} label="People">
    view cell(entry, field) {
      if field != "actions" {
        "{@table.cell_text(entry, field)}"
      } else if @everyone.first_where(it => it.id == entry.id) is some(person)
          and (person.may_change or @is_steward) {
        <PersonMenu person={person} is_steward={@is_steward}/>
      }
    }
  </DataTable>
  if @is_inviting {
    <InvitationDialog is_steward={@is_steward} on.close={@is_inviting = false}/>
  }
}

view PersonMenu(person: Person, is_steward: Bool) {
  var is_renaming = false

  action give(role: Role) {
    skip if running

    question = "Make {person.name} a {role_label(role).lower_ascii()}?"
    if await dialog.confirm(question, detail: powers(role), accept: "Change their role") {
      await Server.people.set_role(person.id, role)
    }
  }

  <menus.Menu class="ghost icon" aria-label="Manage {person.name}">
    view label() { <Icon name={icons.ellipsis}/> }
    if is_steward {
      <menus.MenuItem on.click={@is_renaming = true}>"Change the name"</menus.MenuItem>
    }
    if person.may_change {
      for role in Role.all.filter(it => is_steward and it != person.role) key role {
        <menus.MenuItem on.click={give(role)}>
          "Make a {role_label(role).lower_ascii()}"
        </menus.MenuItem>
      }
      <menus.MenuItem
        on.click={await Server.people.set_disabled(person.id, not person.is_disabled)}
      >
        if person.is_disabled { "Enable the account" } else { "Disable the account" }
      </menus.MenuItem>
      if person.is_invited {
        <menus.MenuItem on.click={await Server.people.withdraw(person.id)}>
          "Withdraw the invitation"
        </menus.MenuItem>
      }
    }
  </menus.Menu>
  if @is_renaming {
    <RenameDialog person={person} on.close={@is_renaming = false}/>
  }
}

table powers(role: Role) -> Str {
  :member  => "They'll see the board and their own requests."
  :visitor => "They'll see every request, however private, and record consent."
  :steward => "They'll give out roles, and could demote you. They won't see private requests."
}
