// Signing up for a shift, and dropping out. With no `person_id`, the caller means themselves.
import calls { CallError }
import time { Date }
import server/backend { Tx, User }
import ./access
import ./places { Begun, Run }
import ./state { State }

// Today is the first.
pub const days_ahead = 14

// A date alone, or with every later week's.
pub type Reach = once | onward

export mutation add(
  user: User,
  edit db: State,
  edit tx: Tx,
  shift_id: Text,
  date: Date,
  reach: Reach,
  person_id: Text?,
) {
  id = access.person_to_sign_up(db, tx, access.viewer(db, user), person_id)
  check_ahead(db, tx.now, shift_id, date)
  if db.closed_for(shift_id, date) is not none { fail calls.invalid("That shift is closed.") }
  booked = db.places_of(id).adding(run_to_add(db, shift_id, date, reach))
  db.sign_ups.put(id, booked.dropping_all(closed_ahead(db, db.begun(tx.now))))
}

export mutation drop(
  user: User,
  edit db: State,
  edit tx: Tx,
  shift_id: Text,
  date: Date,
  reach: Reach,
  person_id: Text?,
) {
  id = access.person_to_sign_up(db, tx, access.viewer(db, user), person_id)
  check_ahead(db, tx.now, shift_id, date)
  db.sign_ups.put(id, db.places_of(id).dropping(run_of(shift_id, date, reach)))
}

// Cancels their places on every shift that hasn't begun. Nothing remembers them afterward.
pub fn cancel_ahead(edit db: State, now: Moment, person_id: Str) {
  claim not db.places_of(person_id).has_any_ahead(old db.begun(now))

  begun = db.begun(now)
  if db.sign_ups.get(person_id) is some(saved) { db.sign_ups.put(person_id, saved.settled(begun)) }
}

// Takes these people off a shift that's being removed, from the day after `today`.
pub fn cancel_shift(edit db: State, people: [Text], shift_id: Str, today: Date) {
  claim identical(db, State { ..old db, sign_ups: db.sign_ups })
  claim only_cancels_after(old db, db, today)

  spec start = db
  cancelled = Run { shift_id, from: Int(today.day_number()) + 1, until: none }
  for person in people {
    invariant only_cancels_after(start, db, today)

    db.sign_ups.put(person, db.places_of(person).dropping(cancelled))
  }
}

spec fn only_cancels_after(before: State, after: State, today: Date) -> Bool {
  every id: Text, begun: Begun {
    if begun.day == today.day_number() {
      after.places_of(id).has_same_past(before.places_of(id), begun)
        and (before.places_of(id).has_any_ahead(begun)
          or not after.places_of(id).has_any_ahead(begun))
    }
  }
}

// Takes everyone off the shifts that have just been closed on this date.
pub fn cancel_closed(edit db: State, begun: Begun, date: Date) {
  closed = closed_on(db, begun, date)
  for (person, places) in db.sign_ups.all().to_list() {
    if closed.any(run => places.has(run.shift_id, run.from)) {
      db.sign_ups.put(person, places.dropping_all(closed))
    }
  }
}

// Each closed shift that hasn't begun, as the place that nobody may have.
pub fn closed_ahead(db: State, begun: Begun) -> List<Run> {
  dates = db.closures.all().keys().filter(date => begun.day <= date.day_number())
  dates.flat_map(date => closed_on(db, begun, date))
}

fn closed_on(db: State, begun: Begun, date: Date) -> List<Run> {
  closed = db.shifts_on(date).filter(shift => {
    db.closed_for(shift.id, date) is not none and not begun.has(shift.id, date.day_number())
  })

  closed.map(shift => run_of(shift.id, date, :once))
}

// A shift that has been removed is still on today, but has no later weeks.
pub fn run_to_add(db: State, shift_id: Str, date: Date, reach: Reach) -> Run {
  run_of(shift_id, date, if db.goes_on(shift_id, date) { reach } else { :once })
}

fn run_of(shift_id: Str, date: Date, reach: Reach) -> Run {
  from = Int(date.day_number())
  Run { shift_id, from, until: if reach is :once { from + 7 } else { none } }
}

pub fn not_on_rota() -> CallError {
  calls.invalid("The rota only has today and the next {days_ahead - 1} days.")
}

fn check_ahead(db: State, now: Moment, shift_id: Str, date: Date) {
  day = Int(date.day_number())
  if day >= Int(db.calendar(now).today().day_number()) + days_ahead { fail not_on_rota() }
  if db.begun(now).has(shift_id, day) { fail calls.invalid("That shift has already begun.") }
  if not db.shifts_on(date).any(shift => shift.id == shift_id) {
    fail calls.not_found("There's no such shift on that date.")
  }
}
