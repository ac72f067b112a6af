// How people sign up for a shift and drop out, and how staff do that for them.
import text_search
import widgets/combobox { Option, SearchableSelect }
import widgets/dialog
import widgets/menus { Menu, MenuItem }
import ../../src/people
import ../../src/rota { Attendee, Place, RotaSitting }
import ../../src/sign_ups { Reach }
import ../../src/volunteers
import ./badges { ClearanceBadge }
import ./times

pub fn title_of(sitting: RotaSitting) -> Text { "{sitting.name}, {times.day(sitting.date)}" }

// With no `person_id`, the place is the user's own. From a closed shift, a weekly place can only be
// dropped.
pub view PlaceMenu(sitting: RotaSitting, place: Place, about: Text, person_id: Text? = none) {
  live is_closed = sitting.closed_for is not none
  live verb: Text = if place.is_coming or @is_closed { "Change" } else { "Sign up" }

  fn add(reach: Reach) {
    await Server.sign_ups.add(sitting.shift_id, sitting.date, reach, person_id)
  }

  fn drop(reach: Reach) {
    await Server.sign_ups.drop(sitting.shift_id, sitting.date, reach, person_id)
  }

  <Menu aria-label="{@verb}: {about}">
    view label() { {@verb} }
    if place.is_coming {
      <MenuItem on.click={await drop(:once)}>"Drop this date"</MenuItem>
    } else if not @is_closed {
      <MenuItem on.click={await add(:once)}>"Just this date"</MenuItem>
    }
    if not sitting.is_last {
      if place.is_coming or place.is_weekly {
        <MenuItem on.click={await drop(:onward)}>"Drop this and all later dates"</MenuItem>
      }
      if not (place.is_coming and place.is_weekly) and not @is_closed {
        <MenuItem on.click={await add(:onward)}>"Every week from this date"</MenuItem>
      }
    }
  </Menu>
}

pub view PeopleButton(sitting: RotaSitting, coming: List<Attendee>) {
  var is_open = false

  <button aria-label="Change: {title_of(sitting)}" on.click={@is_open = true}>"Change"</button>
  if @is_open {
    <dialog.Dialog aria-label="Who's coming" on.close={@is_open = false}>
      <div class="stack">
        <hgroup><h2>{title_of(sitting)}</h2><p>{times.hours(sitting.hours)}</p></hgroup>
        if coming.is_empty() { <p class="muted">"Nobody has signed up."</p> }
        <ul class="list">
          for person in coming { <AttendeeRow sitting={sitting} person={person}/> }
        </ul>
        <AddSomeone sitting={sitting} on.close={@is_open = false}/>
      </div>
    </dialog.Dialog>
  }
}

view AttendeeRow(sitting: RotaSitting, person: Attendee) {
  place = Place { is_coming: true, is_weekly: person.is_weekly }

  <li>
    <div>
      {person.name}
      if person.is_weekly { <small>"Every week"</small> }
    </div>
    <ClearanceBadge clearance={person.clearance}/>
    <PlaceMenu sitting={sitting} place={place} about={person.name} person_id={person.id}/>
  </li>
}

view AddSomeone(sitting: RotaSitting, on.close) {
  var search = ""
  live team = Server.volunteers.list()
  live accounts = Server.people.list()
  live options =
    choices(@team else [], @accounts else []).filter(it => text_search.contains(it.label, @search))

  fn add(person_id: Text, reach: Reach) {
    await Server.sign_ups.add(sitting.shift_id, sitting.date, reach, person_id)
  }

  // allow(unchecked-edit): The fields start empty, and only add a place.
  <form
    on.submit={
      await add(form)
      form.reset()
    }
  >
    <label>
      "Sign someone up"
      <SearchableSelect
        name="person_id"
        options={@options}
        on.search={@search = value}
        placeholder="Type a name"
        required
      />
    </label>
    <label>
      "How often"
      <select name="reach">
        <option value="once">"Just this date"</option>
        if not sitting.is_last { <option value="onward">"Every week from this date"</option> }
      </select>
    </label>
    <footer>
      <button type="button" on.click={on.close()}>"Done"</button>
      <button class="primary">"Sign up"</button>
    </footer>
  </form>
}

// Everyone who has a clearance, and isn't disabled.
fn choices(team: [volunteers.Volunteer], accounts: [people.Person]) -> List<Option> {
  team.sorted_by(person => person.name[..]).filter_map(person => {
    if accounts.any(it => it.id == person.id and it.is_disabled) { return none }
    Option { value: person.id, label: "{person.name} ({(try person.clearance).label})" }
  })
}
