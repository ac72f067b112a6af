// The staff's list of volunteers. Those who are waiting for a clearance come first.
import fields
import extra/data_table { DataTable }
import ../../share/levels { Level }
import ../../src/people
import ../../src/volunteers
import ./badges { ClearanceBadge }
import ./layout { Shell }

// The table searches and filters by a case's name, and can do neither by a blank.
table ClearedUpTo | clearance: Level? {
  green           | :green
  amber           | :amber
  red             | :red
  not_cleared     | none
}

table cleared_up_to(clearance: Level?) -> ClearedUpTo {
  some(:green) => :green
  some(:amber) => :amber
  some(:red)   => :red
  none         => :not_cleared
}

data Row { id: Text, name: Text, email: Text, up_to: ClearedUpTo }

Row is fields.Fields

// Anyone can join under any name, so staff go by the address. A sample volunteer has none.
pub fn account_of(accounts: [people.Person], id: Str) -> Text {
  account = accounts.first_where(it => it.id == id) else return "No account"
  if account.is_disabled { "{account.email} (disabled)" } else { account.email }
}

view VolunteersScreen() at "/team" in Shell {
  live team = await Server.volunteers.list()
  live accounts = await Server.people.list()

  live columns = [
    data_table.column("name", "Name"),
    data_table.column("up_to", "Cleared up to", filter: true),
    data_table.column("email", "Account"),
  ]
  live rows = @team.sorted_by(it => (it.clearance is not none, it.name[..])).map(it => Row {
    id: it.id,
    name: it.name,
    email: account_of(@accounts, it.id),
    up_to: cleared_up_to(it.clearance),
  })

  live table = data_table.table(@rows, row => row.id, @columns)

  <title>"Team"</title>
  <header>
    <hgroup>
      <h1>"Team"</h1>
      <p>"Choose someone to change their clearance, or to read the staff's notes."</p>
    </hgroup>
    <a class="button" href="/people">"Accounts and invitations"</a>
  </header>
  <DataTable table={@table} label="Volunteers">
    view cell(row, field) {
      match field {
        "name" => <a class="row-link" href="/team/{row.id}">{row.name}</a>
        "up_to" => <ClearanceBadge clearance={row.up_to.clearance}/>
        else => "{@table.cell_text(row, field)}"
      }
    }
  </DataTable>
}
