// The staff's notes about volunteers.
import zone { LocalTime }
import server/backend { Now, Staff, Tx }
import server/private_rows { Private }
import ./access
import ./account { name_of }
import ./calendar { to_minute }
import ./state { Note, NoteText, State }

pub data ShownNote { key id: Text, text: Text, by: Text, at: LocalTime }

// The newest is first.
export query about(staff: Staff, db: State, now: Now, person_id: Text) -> List<ShownNote> {
  calendar = db.calendar(now)
  access.notes_about(db, staff, person_id).reversed().map(((id, note)) => ShownNote {
    id,
    text: note.text,
    by: name_of(db, note.by),
    at: calendar.local(note.at),
  })
}

export mutation add(staff: Staff, edit db: State, edit tx: Tx, person_id: Text, text: NoteText) {
  _ = access.person(db, staff, person_id)
  write(edit db, edit tx, person_id, text)
}

pub fn write(edit db: State, edit tx: Tx, person_id: Str, text: NoteText) {
  note = Note { text, by: tx.user_id, at: to_minute(tx.now) }
  db.notes.insert((person_id, tx.new_id()), Private(access.notes_owner, note))
}

// A note is never edited, so its id is enough to say which text is being deleted.
export mutation delete(_: Staff, edit db: State, person_id: Text, id: Text) {
  db.notes.remove((person_id, id))
}
