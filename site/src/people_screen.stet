// The mediator's list of accounts. For anyone else the query is refused, and they get the error
// page.
import fields
import icons { Icon }
import messages { translate }
import extra/data_table { DataTable }
import widgets/menus
import ../../src/account
import ../../src/families
import ../../src/people { Person }
import ../../src/roles { Role }
import ./parts { AccountName }
import ./people_forms { InviteDialog, PlaceDialog }
import ./shell { Shell }
import ./words { role_name }

data Row { id: Text, name: Text, email: Text, place: Text }

Row is fields.Fields

view PeopleScreen() at "/families/people" in Shell {
  live everyone = await Server.people.list()
  live workshops = await Server.families.list()
  live me = await Server.account.me()
  live rows = @everyone.map(it => Row {
    id: it.id,
    name: it.tag.name,
    email: it.email,
    place: place_name(it, @workshops),
  })

  live columns = [
    data_table.column("name", translate("Name")),
    data_table.column("email", translate("Email")),
    data_table.column("place", translate("Family or role"), filter: true),
    data_table.actions_column(translate("Actions")),
  ]
  live table = data_table.table(@rows, row => row.id, @columns, default_sort: "name")
  var is_inviting = false
  var placing_id: Text? = none

  <title>{translate("People")}</title>
  <header>
    <h1>{translate("People")}</h1>
    <button class="primary" on.click={@is_inviting = true}>{translate("Invite someone")}</button>
  </header>
  <DataTable table={@table} label={translate("People")}>
    view cell(row, field) {
      person = @everyone.first_where(it => it.id == row.id) else return
      match field {
        "name" => <NameCell person={person}/>
        "place" if person.role is :member and person.family_id is none => <button
          class="small"
          on.click={@placing_id = row.id}
        >
          {translate("Choose a family")}
        </button>
        "actions" => <Actions
          person={person}
          is_admin={@me.is_admin}
          on.place={@placing_id = row.id}
        />
        else => "{@table.cell_text(row, field)}"
      }
    }
  </DataTable>
  if @is_inviting {
    <InviteDialog workshops={@workshops} is_admin={@me.is_admin} on.close={@is_inviting = false}/>
  }
  if @everyone.first_where(it => it.id == @placing_id) is some(person) {
    <PlaceDialog person={person} workshops={@workshops} on.close={@placing_id = none}/>
  }
}

fn place_name(person: Person, workshops: [families.Family]) -> Text {
  if person.role is not :member { return role_name(person.role) }
  family =
    workshops.first_where(it => it.id == person.family_id) else return translate("No family yet")
  family.name
}

view NameCell(person: Person) {
  <AccountName tag={person.tag}/>" "
  if person.is_invited { <span class="badge">{translate("Invited")}</span> }
  if person.is_disabled { <span class="badge danger">{translate("Disabled")}</span> }
}

view Actions(person: Person, is_admin: Bool, on.place) {
  if not person.may_change { return }
  <menus.Menu class="ghost icon" aria-label={say(:change(person.email))}>
    view label() { <Icon name={icons.ellipsis}/> }
    if person.role is :member {
      <menus.MenuItem on.click={on.place()}>{translate("Choose their family")}</menus.MenuItem>
    }
    for role in Role.all.filter(it => is_admin and it != person.role) key role {
      <menus.MenuItem on.click={await Server.people.set_role(person.id, role)}>
        {say(:give_role(role_name(role)))}
      </menus.MenuItem>
    }
    <menus.MenuItem on.click={await Server.people.set_disabled(person.id, not person.is_disabled)}>
      {if person.is_disabled { translate("Enable") } else { translate("Disable") }}
    </menus.MenuItem>
    if person.is_invited {
      <menus.MenuItem on.click={await Server.people.withdraw(person.id)}>
        {translate("Withdraw the invitation")}
      </menus.MenuItem>
    }
  </menus.Menu>
}

table Say               | text: Literal? {
  change(email: Text)   | `Change {email}`
  give_role(role: Text) | `Change role to {role}`
}

Say is translated
