// The secretary's list of accounts.
import fields
import icons { Icon }
import extra/data_table
import widgets/dialog
import widgets/menus
import ../../src/people { Person }
import ./person_forms { InviteDialog, ProfileDialog }
import ./shell { Shell }

data Row { id: Text, name: Text, email: Text, role: Text, voice: Text }
Row is fields.Fields

fn row_for(person: Person) -> Row {
  Row {
    id: person.id,
    name: person.profile.name,
    email: person.email,
    role: person.profile.role.label,
    voice: person.profile.voice?.label else "",
  }
}

view PeopleScreen() at "/people" in Shell {
  live everyone = await Server.people.list()
  live columns = [
    data_table.column("name", "Name"),
    data_table.column("email", "Email", cell_class: "wide-only"),
    data_table.column("role", "Role", filter: true),
    data_table.column("voice", "Voice", filter: true),
    data_table.actions_column("Actions", width: 130),
  ]

  // Those who are waiting to be let in come first.
  live rows = @everyone.sorted_by(it => (not is_newcomer(it), it.profile.name[..])).map(row_for)
  live table = data_table.table(@rows, row => row.id, @columns)
  var is_inviting = false
  var edited_id: Text? = none

  <title>"People and roles"</title>
  <header>
    <hgroup>
      <h1>"People and roles"</h1>
      <p>"Invite people by email, or give them this site's address and let them in here."</p>
    </hgroup>
    <button class="primary" on.click={@is_inviting = true}>"Invite someone"</button>
  </header>
  <data_table.DataTable table={@table} label="People">
    view cell(row, field) {
      person = @everyone.first_where(it => it.id == row.id) else return
      match field {
        "name" => <NameCell person={person}/>
        "actions" => <PersonActions person={person} on.open={@edited_id = row.id}/>
        else => "{@table.cell_text(row, field)}"
      }
    }
  </data_table.DataTable>
  if @is_inviting { <InviteDialog on.close={@is_inviting = false}/> }
  if @everyone.first_where(it => it.id == @edited_id) is some(person) {
    <ProfileDialog person={person} on.close={@edited_id = none}/>
  }
}

pub fn is_newcomer(person: Person) -> Bool {
  person.profile.role is :waiting and not person.is_disabled
}

view NameCell(person: Person) {
  "{person.profile.name} "
  if person.is_disabled {
    <span class="badge after-name">"Has left"</span>
  } else if person.is_invited {
    <span class="badge after-name">"Invited"</span>
  }
}

view PersonActions(person: Person, on.open) {
  action withdraw() {
    skip if running

    question = "Withdraw {person.profile.name}'s invitation?"
    detail = "Any absences that you've recorded for them are deleted too."
    if await dialog.confirm(question, detail: detail, accept: "Withdraw it", is_destructive: true) {
      await Server.people.withdraw(person.id)
    }
  }

  <div class="row" style.justify-content="end">
    if is_newcomer(person) {
      <button class="small" aria-label="Let {person.email} in" on.click={on.open()}>
        "Let in"
      </button>
    }
    <menus.Menu class="ghost icon small" aria-label="Options for {person.email}">
      view label() { <Icon name={icons.ellipsis}/> }
      <menus.MenuItem on.click={on.open()}>"Edit"</menus.MenuItem>
      if not person.is_me {
        <menus.MenuItem
          on.click={await Server.people.set_disabled(person.id, not person.is_disabled)}
        >
          if person.is_disabled { "Bring back" } else { "Mark as having left" }
        </menus.MenuItem>
      }
      if person.is_invited {
        <menus.MenuItem on.click={withdraw()}>"Withdraw the invitation"</menus.MenuItem>
      }
    </menus.Menu>
  </div>
}
