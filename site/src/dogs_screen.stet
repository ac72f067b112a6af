// The staff's list of dogs.
import fields
import icons { Icon }
import extra/data_table { DataTable }
import ../../share/levels { Level }
import ../../src/dogs { Profile }
import ./badges { LevelBadge }
import ./dog_forms { EditDogDialog, NewDogDialog }
import ./layout { Shell }

data Row { id: Text, name: Text, kennel: Text, level: Level, status: Text, advice: Text }

Row is fields.Fields

fn Row.new(profile: Profile) -> Row {
  dogs.Details { name, kennel, level, is_resting, advice } = profile.details
  status = if profile.has_left { "Left" } else if is_resting { "Kennel rest" } else { "Here" }
  Row { id: profile.id, name, kennel, level, status, advice }
}

view DogsScreen() at "/dogs" in Shell {
  live profiles = await Server.dogs.list()
  var is_adding = false
  var edited_id: Text? = none

  live columns = [
    data_table.column("name", "Name"),
    data_table.column("kennel", "Kennel"),
    data_table.column("level", "Level", filter: true),
    data_table.column("status", "Status", filter: true),
    data_table.column("advice", "Advice for walkers", sortable: false, cell_class: "wrap"),
    data_table.actions_column("Edit", width: 80),
  ]
  live rows = @profiles.map(profile => Row(profile))
  live table = data_table.table(@rows, row => row.id, @columns, default_sort: "status,name")

  <title>"Dogs"</title>
  <header>
    <hgroup>
      <h1>"Dogs"</h1>
      <p>"{@profiles.count(profile => not profile.has_left)} in the shelter"</p>
    </hgroup>
    <button class="primary" on.click={@is_adding = true}>
      <Icon name={icons.plus}/>"Add a dog"
    </button>
  </header>
  <DataTable table={@table} label="Dogs" empty="No dogs yet. A dog's clock starts when you add it.">
    view cell(row, field) {
      match field {
        "name" => <a href="/dogs/{row.id}">{row.name}</a>
        "level" => <LevelBadge level={row.level}/>
        "actions" => <button
          class="small"
          aria-label="Edit {row.name}"
          on.click={@edited_id = row.id}
        >
          "Edit"
        </button>
        else => "{@table.cell_text(row, field)}"
      }
    }
  </DataTable>

  if @is_adding { <NewDogDialog on.close={@is_adding = false}/> }
  if @profiles.first_where(profile => profile.id == @edited_id) is some(profile) {
    <EditDogDialog profile={profile} on.close={@edited_id = none}/>
  }
}
