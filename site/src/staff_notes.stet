// The staff's notes about one volunteer.
import icons { Icon }
import widgets/dialog
import ../../src/notes { ShownNote }
import ./times

pub view StaffNotes(person_id: Text, notes: List<ShownNote>) {
  <h2>"Staff notes"</h2>
  <p class="muted">"Only staff can read these."</p>

  // Staff often share a computer, so a half-written note isn't kept on it.
  <form
    data-never-store=""
    on.submit={
      await Server.notes.add(person_id, form)
      form.reset()
    }
  >
    <textarea name="text" aria-label="New note" placeholder="Write a note" required></textarea>
    <div><button class="primary">"Add note"</button></div>
  </form>
  <ul class="list notes">
    for note in notes {
      <li>
        <div>
          <p>{note.text}</p>
          <small>"{note.by}, {times.day_and_clock(note.at)}"</small>
        </div>
        <button
          class="ghost icon"
          aria-label="Delete the note of {times.day_and_clock(note.at)}"
          on.click={
            if await dialog.confirm("Delete this note?", accept: "Delete", is_destructive: true) {
              await Server.notes.delete(person_id, note.id)
            }
          }
        >
          <Icon name={icons.trash_2}/>
        </button>
      </li>
    }
  </ul>
}
