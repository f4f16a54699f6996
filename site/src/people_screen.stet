// The admins' list of accounts. For anyone else the query is refused, and they get the error page.
import icons { Icon }
import extra/data_table { DataTable }
import widgets/menus
import ../../src/people { Person }
import ./people_forms { InviteDialog, RoleDialog }
import ./shell { Shell }
import ../../src/publishers

view PeopleScreen() at "/people" in Shell {
  live everyone = await Server.people.list()
  live publishers = await Server.publishers.list()
  live columns = [
    data_table.column("name", "Name"),
    data_table.column("email", "Email"),
    data_table.column("post.role", "Role", also_shows: ["publisher_name"]),
    data_table.actions_column("Actions"),
  ]
  live table =
    data_table.table(@everyone, person => person.id, @columns, default_sort: "post.role,name")
  var is_inviting = false
  var changing_id = ""

  <title>"People"</title>
  <header>
    <hgroup><h1>"People"</h1><p>"The studio's writers, and each publisher's editors."</p></hgroup>
    <button class="primary" on.click={@is_inviting = true}>
      <Icon name={icons.user_plus}/>
      "Invite someone"
    </button>
  </header>
  <DataTable table={@table} label="People">
    view cell(person, field) {
      match field {
        "post.role" => <RoleCell person={person}/>
        "actions" => <PersonMenu person={person} on.change_role={@changing_id = person.id}/>
        else => "{@table.cell_text(person, field)}"
      }
    }
  </DataTable>
  if @is_inviting {
    <InviteDialog publishers={@publishers} on.close={@is_inviting = false}/>
  }
  if @everyone.first_where(it => it.id == @changing_id) is some(person) {
    <RoleDialog
      key={person.id}
      person={person}
      publishers={@publishers}
      on.close={@changing_id = ""}
    />
  }
}

view RoleCell(person: Person) {
  <span class="row role">
    match person.post.role {
      :newcomer => <span class="badge warning">"Waiting for a role"</span>
      :writer => <span>"Writer"</span>
      :editor => <span>"Editor at {person.publisher_name}"</span>
      :admin => <span>"Admin"</span>
    }
    if person.is_invited { <span class="badge">"Invited"</span> }
    if person.is_disabled { <span class="badge danger">"Disabled"</span> }
  </span>
}

view PersonMenu(person: Person, on.change_role) {
  if person.may_change {
    <menus.Menu class="ghost icon small" aria-label="Change {person.email}">
      view label() { <Icon name={icons.ellipsis}/> }
      <menus.MenuItem on.click={on.change_role()}>"Give a role…"</menus.MenuItem>
      <menus.MenuItem
        on.click={await Server.people.set_disabled(person.id, not person.is_disabled)}
      >
        if person.is_disabled { "Enable" } else { "Disable" }
      </menus.MenuItem>
      if person.is_invited {
        <menus.MenuItem on.click={await Server.people.withdraw(person.id)}>
          "Withdraw the invitation"
        </menus.MenuItem>
      }
    </menus.Menu>
  }
}
