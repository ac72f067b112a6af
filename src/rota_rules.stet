// The rules for who is on the rota, and for closed dates.
import time { Date }
import server/saved_state { Tx }
import server/store { SavedKey, Table }
import ./places { Begun }
import ./state { State, is_by_staff }

// ## Sign-ups

pub fn check_sign_ups(before: State, after: State, edit tx: Tx) {
  is_staff = is_by_staff(tx)

  only_own_places =
    after.sign_ups.all_changes(before.sign_ups, (id, _, _) => is_staff or id == tx.user_id)

  kept_places = tx.keeps_rule("only staff change someone else's sign-ups", only_own_places)
  proved require kept_places

  if not is_unchanged(before.sign_ups, after.sign_ups) {
    begun = begun_by(before, after, tx.now)
    all_settled = after.sign_ups.all_changes(before.sign_ups, (id, _, _) => {
      after.places_of(id).settled(begun) == before.places_of(id).settled(begun)
    })

    // The guard compares the saved lists, and the proof is about the dates that they stand for.
    tx.guard_rule("a shift that has begun keeps its sign-ups", all_settled)
    if not tx.skips_proof {
      proved require every id: Text {
        after.places_of(id).has_same_past(before.places_of(id), begun)
      }
    }
  }

  only_cleared_sign_up = after.sign_ups.all_changes(before.sign_ups, (id, _, _) => {
    keeps_places_cleared(before, after, id, tx.now)
  })

  kept_rota = tx.keeps_rule("only someone cleared is signed up", only_cleared_sign_up)
  proved require kept_rota

  places_go_too = after.clearances.all_changes(before.clearances, (id, _, _) => {
    keeps_places_cleared(before, after, id, tx.now)
  })

  kept_cancelled = tx.keeps_rule("losing all clearance cancels sign-ups", places_go_too)
  proved require kept_cancelled
}

// The sample chooses a zone as it adds a rota, and that rota goes by the new zone.
fn begun_by(before: State, after: State, now: Moment) -> Begun {
  if after.time_zone == before.time_zone { before.begun(now) } else { after.begun(now) }
}

// Whether a change hasn't left someone with no clearance on a shift that's still to begin.
fn keeps_places_cleared(before: State, after: State, id: Str, now: Moment) -> Bool {
  begun = begun_by(before, after, now)
  not is_coming_uncleared(after, id, begun) or is_coming_uncleared(before, id, begun)
}

fn is_coming_uncleared(db: State, id: Str, begun: Begun) -> Bool {
  db.clearance_of(id).latest() is none and db.places_of(id).has_any_ahead(begun)
}

// No change passes this test, so all of them do only if there are none.
inline fn is_unchanged<K: SavedKey, V: Copy + Owned + Equal>(
  before: Table<K, V>,
  after: Table<K, V>,
) -> Bool {
  after.all_changes(before, (_, _, _) => false)
}

// ## Closed dates

pub fn check_closures(before: State, after: State, edit tx: Tx) {
  is_staff = is_by_staff(tx)

  only_staff_close = after.closures.all_changes(before.closures, (_, _, _) => is_staff)
  kept_closures = tx.keeps_rule("only staff close or reopen a date", only_staff_close)
  proved require kept_closures

  // If other shifts may now be closed, everyone is checked, and not just those whose places
  // changed.
  has_same_shifts = is_unchanged(before.timetable, after.timetable)
    and is_unchanged(before.closures, after.closures)
  all_kept_off = if has_same_shifts {
    after.sign_ups.all_changes(before.sign_ups, (id, _, _) => {
      is_off_closed_shifts(after, id, tx.now)
    })
  } else {
    after.sign_ups.all().keys().all(id => is_off_closed_shifts(after, id, tx.now))
  }

  tx.guard_rule("nobody has a place on a closed shift", all_kept_off)
  if not tx.skips_proof {
    proved require keeps_closed_shifts_empty(before, after)
    proved require keeps_rota_in_step(before, after, tx.now)
  }
}

// This leaves out earlier dates, whose sign-ups can't change.
fn is_off_closed_shifts(db: State, id: Str, now: Moment) -> Bool {
  places = db.places_of(id)
  db.closures.all().from(db.calendar(now).today()).keys().all(date => {
    db.shifts_on(date).all(shift => {
      db.closed_for(shift.id, date) is none or not places.has(shift.id, date.day_number())
    })
  })
}

// No change gives anyone a place on a closed shift, or closes one and leaves them on it.
pub spec fn keeps_closed_shifts_empty(before: State, after: State) -> Bool {
  every id: Text, date: Date {
    every shift in after.shifts_on(date) {
      if is_on_closed(after, id, shift.id, date) { is_on_closed(before, id, shift.id, date) }
    }
  }
}

spec fn is_on_closed(db: State, id: Str, shift_id: Str, date: Date) -> Bool {
  db.closed_for(shift_id, date) is not none and db.places_of(id).has(shift_id, date.day_number())
}

// No change puts the rota at odds with the timetable or the closed dates.
pub spec fn keeps_rota_in_step(before: State, after: State, now: Moment) -> Bool {
  if before.begun(now) returns earlier {
    if after.begun(now) returns later {
      (not follows_timetable(before, earlier) or follows_timetable(after, later))
        and (not follows_closures(before, earlier) or follows_closures(after, later))
    }
  }
}

// From the date that the timetable names, the rota has just the shifts that it lists.
spec fn follows_timetable(db: State, begun: Begun) -> Bool {
  opaque
  every date: Date {
    if begun.day < date.day_number() {
      db.shifts_on(date) == db.plans_of(date.weekday()).latest().shifts
    }
  }
}

// A shift that hasn't begun is closed just when its date is, and for the same reason.
spec fn follows_closures(db: State, begun: Begun) -> Bool {
  opaque
  every date: Date, shift_id: Text {
    begun.has(shift_id, date.day_number())
      or db.closed_for(shift_id, date) == db.closure_on(date).reason
  }
}
