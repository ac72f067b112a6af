// Signing up for a shift, and dropping out. With no `person_id`, the caller means themselves.
import calls
import time { Date }
import server/backend { Tx, User }
import ./access
import ./places { Run }
import ./state { State }

// Today is the first.
pub const days_ahead = 14

// A date alone, or with every later week's.
pub type Reach = once | onward

export mutation add(
  user: User,
  edit db: State,
  edit tx: Tx,
  shift_id: Text,
  date: Date,
  reach: Reach,
  person_id: Text?,
) {
  id = access.person_to_sign_up(db, tx, access.viewer(db, user), person_id)
  book(edit db, tx.now, id, shift_id, date, reach)
}

pub fn book(edit db: State, now: Moment, person_id: Str, shift_id: Str, date: Date, reach: Reach) {
  check_open(db, now, shift_id, date)

  // A shift that has been removed is still on today, but has no later weeks.
  run = run_of(shift_id, date, if db.goes_on(shift_id, date) { reach } else { :once })
  db.sign_ups.put(person_id, db.places_of(person_id).adding(run))
}

export mutation drop(
  user: User,
  edit db: State,
  edit tx: Tx,
  shift_id: Text,
  date: Date,
  reach: Reach,
  person_id: Text?,
) {
  id = access.person_to_sign_up(db, tx, access.viewer(db, user), person_id)
  check_open(db, tx.now, shift_id, date)
  db.sign_ups.put(id, db.places_of(id).dropping(run_of(shift_id, date, reach)))
}

// Cancels their places on every shift that hasn't begun. Nothing remembers them afterward.
pub fn cancel_ahead(edit db: State, now: Moment, person_id: Str) {
  begun = db.begun(now)
  if db.sign_ups.get(person_id) is some(saved) { db.sign_ups.put(person_id, saved.settled(begun)) }
}

fn run_of(shift_id: Str, date: Date, reach: Reach) -> Run {
  from = Int(date.day_number())
  Run { shift_id, from, until: if reach is :once { from + 7 } else { none } }
}

fn check_open(db: State, now: Moment, shift_id: Str, date: Date) {
  day = Int(date.day_number())
  if day >= Int(db.calendar(now).today().day_number()) + days_ahead {
    fail calls.invalid("The rota only has today and the next {days_ahead - 1} days.")
  }

  if db.begun(now).has(shift_id, day) { fail calls.invalid("That shift has already begun.") }
  if not db.shifts_on(date).any(shift => shift.id == shift_id) {
    fail calls.not_found("There's no such shift on that date.")
  }
}
