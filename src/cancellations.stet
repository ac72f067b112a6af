// Taking away places that people didn't drop themselves.
import time { Date }
import ./places { Begun, Run }
import ./state { State }

// ## Someone loses all clearance, or is disabled

// Cancels their places on every shift that hasn't begun. Nothing remembers them afterward.
pub fn cancel_ahead(edit db: State, now: Moment, person_id: Str) {
  claim not db.places_of(person_id).has_any_ahead(old db.begun(now))

  begun = db.begun(now)
  if db.sign_ups.get(person_id) is some(saved) { db.sign_ups.put(person_id, saved.settled(begun)) }
}

// ## A shift is removed

// Takes these people off a shift that's being removed, from `since` on.
pub fn cancel_shift(edit db: State, people: [Text], shift_id: Str, since: Date) {
  claim identical(db, State { ..old db, sign_ups: db.sign_ups })
  claim only_cancels_from(old db, db, since) and adds_no_place(old db, db)

  spec start = db
  cancelled = Run.onward(shift_id, since)
  for person in people {
    invariant only_cancels_from(start, db, since) and adds_no_place(start, db)

    db.sign_ups.put(person, db.places_of(person).dropping(cancelled))
  }
}

spec fn adds_no_place(before: State, after: State) -> Bool {
  every id: Text, shift_id: Text, day: Int {
    if after.places_of(id).has(shift_id, day) { before.places_of(id).has(shift_id, day) }
  }
}

spec fn only_cancels_from(before: State, after: State, since: Date) -> Bool {
  every id: Text, begun: Begun {
    if begun.day < since.day_number() {
      after.places_of(id).has_same_past(before.places_of(id), begun)
        and (before.places_of(id).has_any_ahead(begun)
          or not after.places_of(id).has_any_ahead(begun))
    }
  }
}

// ## A date is closed

// Takes everyone off the shifts that have just been closed on this date.
pub fn cancel_closed(edit db: State, begun: Begun, date: Date) {
  claim identical(db, State { ..old db, sign_ups: db.sign_ups })
  claim only_cancels_in_week(old db, db, begun, date)
  claim every shift in db.shifts_on(date), id: Text {
    not (is_closed_ahead(db, begun, shift.id, date)
      and db.places_of(id).has(shift.id, date.day_number()))
  }

  (closed, people) = (closed_on(db, begun, date), db.sign_ups.all().keys())
  spec start = db
  for done, person in people {
    invariant only_cancels_in_week(start, db, begun, date)
    invariant every id in people[..done], run in closed {
      not db.places_of(id).has(run.shift_id, run.from)
    }

    places = db.places_of(person)
    if closed.any(run => places.has(run.shift_id, run.from)) {
      db.sign_ups.put(person, places.dropping_all(closed))
    }
  }
}

// Whether the only change is that people lost places on this date's closed shifts, in its week.
spec fn only_cancels_in_week(before: State, after: State, begun: Begun, date: Date) -> Bool {
  every id: Text {
    (had, has) = (before.places_of(id), after.places_of(id))
    has.has_same_past(had, begun)
      and (had.has_any_ahead(begun) or not has.has_any_ahead(begun))
      and every shift_id: Text, day: Int {
        has.has(shift_id, day) == had.has(shift_id, day)
          or (had.has(shift_id, day)
            and is_closed_ahead(before, begun, shift_id, date)
            and 0 <= day - date.day_number() < 7)
      }
  }
}

// Each closed shift that hasn't begun, as the place that nobody may have.
pub fn closed_ahead(db: State, begun: Begun) -> List<Run> {
  claim every run in result { not begun.has(run.shift_id, run.from) }
  claim every date: Date {
    every shift in db.shifts_on(date) {
      if is_closed_ahead(db, begun, shift.id, date) {
        result.any(run => run.has(shift.id, date.day_number()))
      }
    }
  }

  dates = db.closures.all().keys().filter(date => begun.day <= date.day_number())
  closed = dates.flat_map(date => closed_on(db, begun, date))
  prove every date in dates {
    every shift in db.shifts_on(date) {
      if is_closed_ahead(db, begun, shift.id, date) {
        closed.any(run => run.has(shift.id, date.day_number()))
      }
    }
  }

  closed
}

fn closed_on(db: State, begun: Begun, date: Date) -> List<Run> {
  claim every run in result {
    is_closed_ahead(db, begun, run.shift_id, date)
      and run.from == date.day_number()
      and run.until == run.from + 7
  }

  claim every shift in db.shifts_on(date) {
    if is_closed_ahead(db, begun, shift.id, date) { result.any(run => run.shift_id == shift.id) }
  }

  closed = db.shifts_on(date).filter(shift => is_closed_ahead(db, begun, shift.id, date))
  closed.map(shift => Run.once(shift.id, date))
}

fn is_closed_ahead(db: State, begun: Begun, shift_id: Str, date: Date) -> Bool {
  db.closed_for(shift_id, date) is not none and not begun.has(shift_id, date.day_number())
}
