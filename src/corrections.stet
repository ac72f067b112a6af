// Putting the log right: correcting an outing, striking one out, and adding one that was missed.
import calls { Edit, Seen }
import zone { LocalTime }
import server/backend { Tx, User }
import ../share/moods { Mood }
import ./access
import ./calendar { Calendar }
import ./dog { Remark }
import ./logbook
import ./outing { Entry, Reason, Return }
import ./state { State }

// A finished outing, as someone types it, by the shelter's clock.
pub data Telling { out: LocalTime, back: LocalTime, mood: Mood = :fine, note: Remark = "" }

// It's none while the dog is out.
pub fn telling_of(calendar: Calendar, entry: Entry) -> Telling? {
  Return { at, mood, note } = try entry.back
  Telling { out: calendar.local(entry.out_at), back: calendar.local(at), mood, note }
}

fn entry_of(calendar: Calendar, telling: Telling, saved: Entry? = none) -> Entry {
  out_at = calendar.moment(telling.out, saved?.out_at)
  at = calendar.moment(telling.back, saved?.back?.at)
  if at < out_at {
    fail calls.invalid("A dog can't come back before it goes out.")
  }

  Entry { out_at, back: Return { at, mood: telling.mood, note: telling.note } }
}

export mutation correct(
  edit db: State,
  edit tx: Tx,
  id: Text,
  change: Edit<Telling>,
  reason: Reason,
) -> Telling {
  (outing, calendar) = (access.outing_to_change(db, tx, id), db.calendar(tx.now))
  saved = outing.standing() else fail calls.invalid("That outing has been struck out.")
  was = telling_of(calendar, saved) else fail calls.invalid("Log the dog back first.")
  entry = entry_of(calendar, change.over(was), saved)
  if entry == saved { fail calls.invalid("Nothing has been changed.") }
  logbook.correct(edit db, tx, id, outing, entry, reason)
  telling_of(calendar, entry) else panic("a corrected outing is a finished one")
}

// An outing as it was shown to someone who decides to strike it out.
pub data Version { id: Text, is_open: Bool, corrections: Int = 0 }

// The dog's clock goes back to where it would have been with no such outing.
export mutation strike(edit db: State, edit tx: Tx, seen: Seen<Version>, reason: Reason) {
  id = seen.value.id
  outing = access.outing_to_change(db, tx, id)
  seen.check_unchanged(Version {
    id,
    is_open: outing.is_open(),
    corrections: outing.corrections.size,
  })

  if outing.standing() is none { fail calls.invalid("That outing has been struck out.") }
  logbook.correct(edit db, tx, id, outing, none, reason)
}

// The walker is the caller, unless staff name someone else.
export mutation add_missed(
  user: User,
  edit db: State,
  edit tx: Tx,
  dog_id: Text,
  walker_id: Text?,
  telling: Telling,
) -> Text {
  _ = access.viewer(db, user)
  walker = access.walker_to_log_for(db, tx, walker_id else tx.user_id)
  logbook.add(edit db, edit tx, dog_id, walker, entry_of(db.calendar(tx.now), telling))
}
