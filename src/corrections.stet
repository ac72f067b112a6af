// Putting the log right: correcting an outing, striking one out, and adding one that was missed.
import calls { Edit, Seen }
import time { Date }
import zone { LocalTime }
import server/backend { Now, Tx, User }
import ../share/moods { Mood }
import ../share/shifts { on_the_clock }
import ./access
import ./calendar { Calendar }
import ./dog { Dog, Remark }
import ./logbook
import ./outing { Entry, Outing, Reason, Return }
import ./state { State }

// A finished outing, as someone types it, by the shelter's clock. If its end is assumed, it has no
// mood until they choose one.
pub data Telling { out: LocalTime, back: LocalTime, mood: Mood? = :fine, note: Remark = "" }

// It's none while the dog is out.
pub fn telling_of(calendar: Calendar, entry: Entry) -> Telling? {
  Return { at, mood, note } = try entry.back
  Telling { out: calendar.local(entry.out_at), back: calendar.local(at), mood, note }
}

// If a time came twice, this takes the shortest walk that it could mean. Of two as short, it takes
// one that's over, and then the nearest to where the outing was, or else to the present.
fn entry_of(calendar: Calendar, telling: Telling, saved: Entry? = none) -> Entry {
  backs = calendar.readings(telling.back, saved?.back?.at)
  spans = calendar.readings(telling.out, saved?.out_at)
    .filter_map(from => (from, try backs.first_where(to => from <= to)))
  near = saved?.out_at else calendar.now
  (out_at, at) = spans.min_by(((from, to)) => (to - from, to > calendar.now, (from - near).abs()))
    else fail calls.invalid("A dog can't come back before it goes out.")

  mood = telling.mood else fail calls.invalid("Say how it went.")
  Entry { out_at, back: Return { at, mood, note: telling.note } }
}

export mutation correct(
  edit db: State,
  edit tx: Tx,
  id: Text,
  change: Edit<Telling>,
  reason: Reason,
) -> Telling {
  (outing, calendar) = (access.outing_to_change(db, tx, id), db.calendar(tx.now))
  entry = corrected_entry(calendar, outing, change)
  logbook.correct(edit db, tx, id, outing, entry, reason)
  telling_of(calendar, entry) else panic("a corrected outing is a finished one")
}

// This doesn't take `db`, so the proof in privacy.stet needn't look inside it.
fn corrected_entry(calendar: Calendar, outing: Outing, change: Edit<Telling>) -> Entry {
  saved = outing.standing() else fail calls.invalid("That outing has been struck out.")
  was = telling_of(calendar, saved) else fail calls.invalid("Log the dog back first.")
  entry = entry_of(calendar, change.over(was), saved)
  if entry == saved { fail calls.invalid("Nothing has been changed.") }
  entry
}

// An outing as it was shown to someone who decides to strike it out.
pub data Version { id: Text, is_open: Bool, corrections: Int = 0 }

// The dog's clock goes back to where it would have been with no such outing.
export mutation strike(edit db: State, edit tx: Tx, seen: Seen<Version>, reason: Reason) {
  id = seen.value.id
  outing = access.outing_to_change(db, tx, id)
  seen.check_unchanged(Version {
    id,
    is_open: outing.is_open(),
    corrections: outing.corrections.size,
  })

  if outing.standing() is none { fail calls.invalid("That outing has been struck out.") }
  logbook.correct(edit db, tx, id, outing, none, reason)
}

pub data Choice { key id: Text, name: Text }

// A dog who has left is still offered for as long as the report on shifts looks back.
const days_after_leaving = 28

fn label_of(dog: Dog) -> Text {
  "{dog.name} ({dog.kennel}{if dog.left_at is none { "" } else { ", has left" }})"
}

// What the form for a missed walk offers.
pub data Choices { dogs: List<Choice>, other_walkers: List<Choice>, suggested: Telling }

// `earlier_day` is the day of the log that the form is opened from, unless that's today.
export query choices(user: User, db: State, now: Now, earlier_day: Date? = none) -> Choices {
  (viewer, calendar) = (access.viewer(db, user), db.calendar(now))
  dogs = access.stays(db, viewer, calendar.start_of(calendar.days_ago(days_after_leaving)))
    .sorted_by(stay => (stay.dog.left_at is not none, stay.dog.name[..]))
    .map(stay => Choice { id: stay.id, name: label_of(stay.dog) })
  walkers = access.others_to_log_for(db, viewer).map(((id, name)) => Choice { id, name })
  Choices {
    dogs,
    other_walkers: walkers.sorted_by(walker => walker.name[..]),
    suggested: suggested_walk(calendar, earlier_day),
  }
}

// Half an hour from noon on an earlier day, or else the last half hour.
fn suggested_walk(calendar: Calendar, earlier_day: Date?) -> Telling {
  if earlier_day is some(date) {
    Telling {
      out: LocalTime { date, time: on_the_clock(12 * 60) },
      back: LocalTime { date, time: on_the_clock(12 * 60 + 30) },
    }
  } else {
    Telling { out: calendar.local(calendar.now - 30m), back: calendar.local(calendar.now) }
  }
}

// The walker is the caller, unless staff name someone else.
export mutation add_missed(
  user: User,
  edit db: State,
  edit tx: Tx,
  dog_id: Text,
  walker_id: Text?,
  telling: Telling,
) -> Text {
  _ = access.viewer(db, user)
  walker = access.walker_to_log_for(db, tx, walker_id else tx.user_id)
  logbook.add(edit db, edit tx, dog_id, walker, entry_of(db.calendar(tx.now), telling))
}
