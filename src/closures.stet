// Where staff close a date on the rota to volunteers, and reopen it.
import calls { Seen }
import time { Date }
import server/backend { Now, Staff, Tx, User }
import ./access
import ./account { name_of }
import ./cancellations
import ./closure { ClosingReason, Closure, Unchanged }
import ./places { Begun }
import ./rota_dates
import ./state { State }

// What closing a date would do. `losing` names everyone who would lose a place, and `staying_open`
// the shifts that have begun with someone on them.
pub data Closing { date: Date, losing: List<Text>, staying_open: List<Text> }

pub data Closed { date: Date, reason: Text }

export query preview(staff: Staff, db: State, now: Now, date: Date) -> Closing {
  rota_dates.check_has(db.calendar(now), date)
  closing(db, staff, db.begun(now), date)
}

// If someone has signed up since the staff were told whose places would go, they're asked again.
export mutation close(
  staff: Staff,
  edit db: State,
  edit tx: Tx,
  seen: Seen<Closing>,
  reason: ClosingReason,
) {
  // No dog, outing or clearance is touched.
  claim identical(db, State { ..old db, closures: db.closures, sign_ups: db.sign_ups })

  // Every shift that hasn't begun closes, for this reason.
  claim if succeeds {
    every shift_id: Text {
      old db.begun(tx.now).has(shift_id, seen.value.date.day_number())
        or db.closed_for(shift_id, seen.value.date) == reason
    }
  }

  (date, begun) = (seen.value.date, db.begun(tx.now))
  rota_dates.check_has(db.calendar(tx.now), date)
  if db.closure_on(date).reason is not none { fail calls.invalid("That date is already closed.") }
  seen.check_unchanged(closing(db, staff, begun, date))
  db.closures.put(date, Closure { reason, unchanged: unchanged_on(db, begun, date) })
  cancellations.cancel_closed(edit db, begun, date)
}

// Nothing remembers the places that closing cancelled, so none comes back.
export mutation reopen(_: Staff, edit db: State, edit tx: Tx, seen: Seen<Closed>) {
  claim identical(db, State { ..old db, closures: db.closures })

  date = seen.value.date
  rota_dates.check_has(db.calendar(tx.now), date)
  reason = db.closure_on(date).reason else fail calls.invalid("That date isn't closed.")
  seen.check_unchanged(Closed { date, reason })
  db.closures.put(date, Closure { unchanged: unchanged_on(db, db.begun(tx.now), date) })
}

fn closing(db: State, staff: Staff, begun: Begun, date: Date) -> Closing {
  (day, shifts) = (date.day_number(), db.shifts_on(date))
  team = access.places_from(db, access.viewer(db, User.of_staff(staff)), date)
  losing = team.filter(((_, places)) => {
    shifts.any(shift => places.has(shift.id, day) and not begun.has(shift.id, day))
  })

  staying_open = shifts.filter(it => begun.has(it.id, day) and db.has_anyone_on(it.id, date))
  Closing {
    date,
    losing: losing.map(((id, _)) => name_of(db, id)).sorted(),
    staying_open: staying_open.map(shift => Text(shift.name)),
  }
}

// A shift that has begun keeps its sign-ups, so it can't close if it has any. Nor can it reopen,
// since nobody could then sign up for it.
fn unchanged_on(db: State, begun: Begun, date: Date) -> List<Unchanged> {
  claim every it in result {
    begun.has(it.shift_id, date.day_number()) and it.reason == db.closed_for(it.shift_id, date)
  }

  claim every shift in db.shifts_on(date) {
    result.any(it => it.shift_id == shift.id)
      == (begun.has(shift.id, date.day_number())
        and (db.closed_for(shift.id, date) is not none or db.has_anyone_on(shift.id, date)))
  }

  db.shifts_on(date).filter_map(shift => {
    if not begun.has(shift.id, date.day_number()) { return none }
    reason = db.closed_for(shift.id, date)
    if reason is none and not db.has_anyone_on(shift.id, date) { return none }
    Unchanged { shift_id: shift.id, reason }
  })
}
