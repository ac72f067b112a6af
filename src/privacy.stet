// Proves that the staff's notes make no difference to what a volunteer is told about the shelter.
// Nothing calls this code. Add to it for each new export that takes `db` and doesn't take `Staff`.
import calls { Edit, Seen }
import time { Date }
import server/backend { Now, Tx, User }
import server/private_rows { Private }
import server/store
import ../share/moods { Mood }
import ./account
import ./alike
import ./corrections { Telling, Version }
import ./dog { Remark }
import ./dog_file
import ./log
import ./outing { Reason }
import ./rota
import ./sign_ups { Reach }
import ./state { Note, State }
import ./walks
import ./week

type Notes = store.Table<(Text, Text), Private<Note>>

// One call, made to the shelter as it is, and again with any other notes, or none.
pub type Worlds { db: State, other_notes: Notes, user: User, tx: Tx }

pub type Read =
  | me
  | board
  | choices(Date?)
  | rota
  | day(Date?)
  | week(Date?)
  | record(Text)
  | dog(Text)

// Each query has the same reply, or the same refusal.
pub fn notes_change_no_read(worlds: Worlds, now: Now, asked: Read) -> ProofOnly<Bool>
    fails nothing {
  claim result

  user = worlds.user
  match asked {
    :me => worlds.read_alike(db => account.me(user, db))
    :board => worlds.read_alike(db => walks.board(user, db, now))
    :choices(date) => worlds.read_alike(db => corrections.choices(user, db, now, date))
    :rota => worlds.read_alike(db => rota.days(user, db, now))
    :day(date) => worlds.read_alike(db => log.day(user, db, now, date))
    :week(date) => worlds.read_alike(db => week.ending(user, db, now, date))
    :record(id) => worlds.read_alike(db => log.record(user, db, now, id))
    :dog(id) => worlds.read_alike(db => dog_file.get(user, db, now, id))
  }
}

// The same goes for these mutations, and for what they save, so none copies a note into the log.
pub fn notes_change_no_take_out(worlds: Worlds, id: Text) -> ProofOnly<Bool> fails nothing {
  claim result

  worlds.write_alike((db, tx) => walks.take_out(worlds.user, edit db, edit tx, id))
}

pub fn notes_change_no_return(worlds: Worlds, id: Text, mood: Mood, note: Remark) -> ProofOnly<Bool>
    fails nothing {
  claim result

  worlds.write_alike((db, tx) => walks.bring_back(edit db, edit tx, id, mood, note))
}

pub fn notes_change_no_finding(worlds: Worlds, id: Text) -> ProofOnly<Bool> fails nothing {
  claim result

  worlds.write_alike((db, tx) => walks.mark_found(worlds.user, edit db, edit tx, id))
}

pub fn notes_change_no_correction(
  worlds: Worlds,
  id: Text,
  change: Edit<Telling>,
  reason: Reason,
) -> ProofOnly<Bool> fails nothing {
  claim result

  worlds.write_alike((db, tx) => corrections.correct(edit db, edit tx, id, change, reason))
}

pub fn notes_change_no_strike(
  worlds: Worlds,
  seen: Seen<Version>,
  reason: Reason,
) -> ProofOnly<Bool> fails nothing {
  claim result

  worlds.write_alike((db, tx) => corrections.strike(edit db, edit tx, seen, reason))
}

pub fn notes_change_no_missed_walk(
  worlds: Worlds,
  dog_id: Text,
  walker_id: Text?,
  telling: Telling,
) -> ProofOnly<Bool> fails nothing {
  claim result

  worlds.write_alike((db, tx) => {
    corrections.add_missed(worlds.user, edit db, edit tx, dog_id, walker_id, telling)
  })
}

pub fn notes_change_no_sign_up(
  worlds: Worlds,
  shift_id: Text,
  date: Date,
  reach: Reach,
  person_id: Text?,
) -> ProofOnly<Bool> fails nothing {
  claim result

  worlds.write_alike((db, tx) => {
    sign_ups.add(worlds.user, edit db, edit tx, shift_id, date, reach, person_id)
  })
}

pub fn notes_change_no_drop(
  worlds: Worlds,
  shift_id: Text,
  date: Date,
  reach: Reach,
  person_id: Text?,
) -> ProofOnly<Bool> fails nothing {
  claim result

  worlds.write_alike((db, tx) => {
    sign_ups.drop(worlds.user, edit db, edit tx, shift_id, date, reach, person_id)
  })
}

fn Worlds.read_alike<T: Owned, E: Owned>(self, ask: fn(State) -> T fails E) -> ProofOnly<Bool> {
  alike.read_alike(@db, db => db.notes = copy @other_notes, ask)
}

fn Worlds.write_alike<T: Owned, E: Owned>(
  self,
  ask: fn(edit State, edit Tx) -> T fails E,
) -> ProofOnly<Bool> {
  alike.write_alike(@db, @tx, db => db.notes = copy @other_notes, ask)
}
