// What `State.rules` asks of each person's places on the rota.
import time { Date }
import ./places { Begun }
import ./state { State }

// The sample chooses a zone as it adds a rota, and that rota goes by the new zone.
pub fn begun_by(before: State, after: State, now: Moment) -> Begun {
  if after.time_zone == before.time_zone { before.begun(now) } else { after.begun(now) }
}

// Whether a change hasn't left someone with no clearance on a shift that's still to begin.
pub fn keeps_places_cleared(before: State, after: State, id: Str, now: Moment) -> Bool {
  begun = begun_by(before, after, now)
  not is_coming_uncleared(after, id, begun) or is_coming_uncleared(before, id, begun)
}

fn is_coming_uncleared(db: State, id: Str, begun: Begun) -> Bool {
  db.clearance_of(id).latest() is none and db.places_of(id).has_any_ahead(begun)
}

// This leaves out earlier dates, whose sign-ups can't change.
pub fn is_off_closed_shifts(db: State, id: Str, now: Moment) -> Bool {
  places = db.places_of(id)
  db.closures.all().from(db.calendar(now).today()).keys().all(date => {
    db.shifts_on(date).all(shift => {
      db.closed_for(shift.id, date) is none or not places.has(shift.id, date.day_number())
    })
  })
}

// No change gives anyone a place on a closed shift, or closes one and leaves them on it.
pub spec fn keeps_closed_shifts_empty(before: State, after: State) -> Bool {
  every id: Text, date: Date {
    every shift in after.shifts_on(date) {
      if is_on_closed(after, id, shift.id, date) { is_on_closed(before, id, shift.id, date) }
    }
  }
}

spec fn is_on_closed(db: State, id: Str, shift_id: Str, date: Date) -> Bool {
  db.closed_for(shift_id, date) is not none and db.places_of(id).has(shift_id, date.day_number())
}

// No change puts the rota at odds with the timetable or the closed dates.
pub spec fn keeps_rota_in_step(before: State, after: State, now: Moment) -> Bool {
  if before.begun(now) returns earlier {
    if after.begun(now) returns later {
      (not follows_timetable(before, earlier) or follows_timetable(after, later))
        and (not follows_closures(before, earlier) or follows_closures(after, later))
    }
  }
}

// From the date that the timetable names, the rota has just the shifts that it lists.
spec fn follows_timetable(db: State, begun: Begun) -> Bool {
  opaque
  every date: Date {
    if begun.day < date.day_number() {
      db.shifts_on(date) == db.plans_of(date.weekday()).latest().shifts
    }
  }
}

// A shift that hasn't begun is closed just when its date is, and for the same reason.
spec fn follows_closures(db: State, begun: Begun) -> Bool {
  opaque
  every date: Date, shift_id: Text {
    begun.has(shift_id, date.day_number())
      or db.closed_for(shift_id, date) == db.closure_on(date).reason
  }
}
