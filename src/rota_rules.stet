// What `State.rules` asks of each person's places on the rota.
import time { Date }
import ./places { Begun }
import ./state { State }

// The sample chooses a zone as it adds a rota, and that rota goes by the new zone.
pub fn begun_by(before: State, after: State, now: Moment) -> Begun {
  if after.time_zone == before.time_zone { before.begun(now) } else { after.begun(now) }
}

// Whether a change hasn't left someone with no clearance on a shift that's still to begin.
pub fn keeps_places_cleared(before: State, after: State, id: Str, now: Moment) -> Bool {
  begun = begun_by(before, after, now)
  not is_coming_uncleared(after, id, begun) or is_coming_uncleared(before, id, begun)
}

fn is_coming_uncleared(db: State, id: Str, begun: Begun) -> Bool {
  db.clearance_of(id).latest() is none and db.places_of(id).has_any_ahead(begun)
}

// This leaves out earlier dates, whose sign-ups can't change.
pub fn is_off_closed_shifts(db: State, id: Str, now: Moment) -> Bool {
  places = db.places_of(id)
  db.closures.all().from(db.calendar(now).today()).keys().all(date => {
    db.shifts_on(date).all(shift => {
      db.closed_for(shift.id, date) is none or not places.has(shift.id, date.day_number())
    })
  })
}

// No change gives anyone a place on a closed shift, or closes one and leaves them on it.
pub spec fn keeps_closed_shifts_empty(before: State, after: State) -> Bool {
  every id: Text, date: Date {
    every shift in after.shifts_on(date) {
      if is_on_closed(after, id, shift.id, date) { is_on_closed(before, id, shift.id, date) }
    }
  }
}

spec fn is_on_closed(db: State, id: Str, shift_id: Str, date: Date) -> Bool {
  db.closed_for(shift_id, date) is not none and db.places_of(id).has(shift_id, date.day_number())
}

// From the date that the timetable names, the rota has just the shifts that it lists.
pub spec fn follows_timetable(db: State, now: Moment) -> Bool {
  every date: Date {
    if db.clock(now).date < date {
      db.shifts_on(date) == db.plans_of(date.weekday()).latest().shifts
    }
  }
}

// A shift that hasn't begun is closed just when its date is, and for the same reason.
pub spec fn follows_closures(db: State, now: Moment) -> Bool {
  every date: Date, shift_id: Text {
    db.begun(now).has(shift_id, date.day_number())
      or db.closed_for(shift_id, date) == db.closure_on(date).reason
  }
}
