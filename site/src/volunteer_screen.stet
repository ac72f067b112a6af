// What staff know about one volunteer.
import calls
import ../../share/levels { Level }
import ../../src/notes
import ../../src/people
import ../../src/volunteers { ClearanceChange, Volunteer }
import ./badges { ClearanceBadge }
import ./layout { Shell }
import ./staff_notes { StaffNotes }
import ./times
import ./volunteers_screen { account_of }

view VolunteerScreen(id: Text) at "/team/{id}" in Shell {
  live file = await Server.volunteers.file(id)
  live notes = await Server.notes.about(id)
  live accounts = await Server.people.list()

  <title>{@file.volunteer.name}</title>
  <hgroup><h1>{@file.volunteer.name}</h1><p>{account_of(@accounts, id)}</p></hgroup>
  <div class="columns">
    <section>
      <h2>"Clearance"</h2>
      <ClearancePicker volunteer={@file.volunteer}/>
      <ClearanceHistory changes={@file.changes}/>
    </section>
    <section><StaffNotes person_id={id} notes={@notes}/></section>
  </div>
}

view ClearancePicker(volunteer: Volunteer) {
  live decision = calls.deciding_on(volunteer)

  <p class="muted">"They may take out dogs at this level and below."</p>
  <div class="segmented" role="group" aria-label="Cleared up to">
    <button
      aria-pressed={volunteer.clearance is none}
      on.click={await Server.volunteers.set_clearance(@decision.seen, none)}
    >
      "None"
    </button>
    for level in Level.all {
      <button
        aria-pressed={volunteer.clearance == level}
        on.click={await Server.volunteers.set_clearance(@decision.seen, level)}
      >
        <span class="level-mark level-{level.name}"></span>
        {level.label}
      </button>
    }
  </div>
}

view ClearanceHistory(changes: List<ClearanceChange>) {
  <ul class="list clearances">
    for i, change in changes key i {
      <li>
        <ClearanceBadge clearance={change.clearance}/>
        <span class="muted end">"Set by {change.by}, {times.day_and_clock(change.at)}"</span>
      </li>
    }
  </ul>
}
