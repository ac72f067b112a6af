// A table of outings. A corrected one shows its original times too, crossed out.
import fields
import extra/data_table { DataTable, FilterOption }
import ../../share/moods { Mood }
import ../../src/log { Record, ShownEntry }
import ./badges { MoodBadge }
import ./times

data Row {
  id: Text,
  began: Text,  // This is only for sorting.
  span: Text?,
  original: Text?,
  caveat: Text,  // This is for the search, which can't see what a cell draws.
  dog: Text,
  walker: Text,
  length: Duration?,
  mood: Mood?,
  note: Text,
  entry: Text,
}

Row is fields.Fields

fn Row.new(record: Record, with_day: Bool) -> Row {
  (standing, original) = (record.standing, record.original.entry)
  is_moved = standing?.out.date != original?.out.date and standing is not none
  span = standing.map(entry => span_of(entry, with_day))
  first_span = original.map(entry => span_of(entry, with_day or is_moved))
  Row {
    id: record.id,
    began: (standing?.out else original?.out).map(out => "{out}") else "",
    span,
    original: if first_span != span { first_span } else { none },
    caveat: times.end_caveat(standing?.is_end_assumed == true or original?.is_end_assumed == true),
    dog: record.dog,
    walker: record.walker,
    length: standing?.length,
    mood: standing?.telling?.mood,
    note: standing?.telling?.note else "",
    entry: state_of(record),
  }
}

fn state_of(record: Record) -> Str {
  if record.standing is none { return "Struck out" }
  if record.is_open { return "Out now" }
  if not record.corrections.is_empty() { return "Corrected" }
  if record.was_added_later { "Added later" } else { "" }
}

pub fn span_of(entry: ShownEntry, with_day: Bool) -> Text {
  out = if with_day { times.day_and_clock(entry.out) } else { times.clock(entry.out) }
  back = entry.telling?.back else return "From {out}"
  end = if back.date == entry.out.date { times.clock(back) } else { times.day_and_clock(back) }
  "{out} – {end}{times.end_caveat(entry.is_end_assumed)}"
}

// These give the filter and the search each mood's words.
const mood_options: List<FilterOption> =
  Mood.all.map(it => FilterOption { value: it.name, label: it.label })

// One dog's table covers many days, and one day's covers many dogs.
pub view OutingsTable(records: List<Record>, is_one_dog: Bool, empty: Str) {
  live columns = [
    data_table.column("began", "Out and back", searchable: false, also_shows: ["caveat"]),
    data_table.column("dog", "Dog", hidden: is_one_dog, cell_class: "card-top"),
    data_table.column("walker", "Walker"),
    data_table.column("length", "Length", numeric: true, cell_class: "wide-only"),
    data_table.column("mood", "How it went", options: mood_options),
    data_table.column("note", "Note", sortable: false, cell_class: "wrap"),
    data_table.column("entry", "Entry"),
  ]
  live rows = records.map(record => Row(record, with_day: is_one_dog))
  live table = data_table.table(@rows, row => row.id, @columns, default_sort: "-began")

  <DataTable table={@table} label="Outings" empty={empty}>
    view cell(row, field) {
      match field {
        "began" => <a class="row-link span" href="/log/{row.id}">
          if row.span is some(span) { <span>{span}</span> }
          if row.original is some(original) { <del>{original}</del> }
        </a>
        "length" => if row.length is some(length) { {times.short(length)} }
        "mood" => if row.mood is some(mood) { <MoodBadge mood={mood}/> }
        else => "{@table.cell_text(row, field)}"
      }
    }
  </DataTable>
}
