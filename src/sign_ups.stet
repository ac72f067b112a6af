// Signing up for a shift, and dropping out. With no `person_id`, the caller means themselves.
import calls
import time { Date }
import server/backend { Tx, User }
import ./access
import ./cancellations { closed_ahead }
import ./places { Run }
import ./rota_dates
import ./state { State }

// A date alone, or with every later week's.
pub type Reach = once | onward

export mutation add(
  user: User,
  edit db: State,
  edit tx: Tx,
  shift_id: Text,
  date: Date,
  reach: Reach,
  person_id: Text?,
) {
  id = access.person_to_sign_up(db, tx, access.viewer(db, user), person_id)
  check_ahead(db, tx.now, shift_id, date)
  if db.closed_for(shift_id, date) is not none { fail calls.invalid("That shift is closed.") }
  booked = db.places_of(id).adding(run_to_add(db, shift_id, date, reach))
  db.sign_ups.put(id, booked.dropping_all(closed_ahead(db, db.begun(tx.now))))
}

export mutation drop(
  user: User,
  edit db: State,
  edit tx: Tx,
  shift_id: Text,
  date: Date,
  reach: Reach,
  person_id: Text?,
) {
  id = access.person_to_sign_up(db, tx, access.viewer(db, user), person_id)
  check_ahead(db, tx.now, shift_id, date)
  db.sign_ups.put(id, db.places_of(id).dropping(run_of(shift_id, date, reach)))
}

// A shift that has been removed is still on today, but has no later weeks.
pub fn run_to_add(db: State, shift_id: Str, date: Date, reach: Reach) -> Run {
  run_of(shift_id, date, if db.goes_on(shift_id, date) { reach } else { :once })
}

fn run_of(shift_id: Str, date: Date, reach: Reach) -> Run {
  if reach is :once { Run.once(shift_id, date) } else { Run.onward(shift_id, date) }
}

fn check_ahead(db: State, now: Moment, shift_id: Str, date: Date) {
  rota_dates.check_reaches(db.calendar(now), date)
  if db.begun(now).has(shift_id, date.day_number()) {
    fail calls.invalid("That shift has already begun.")
  }

  if not db.shifts_on(date).any(shift => shift.id == shift_id) {
    fail calls.not_found("There's no such shift on that date.")
  }
}
