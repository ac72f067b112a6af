// Where staff set each weekday's shifts. A change counts from tomorrow.
import calls { Edit, Seen }
import time { Date, TimeOfDay }
import server/backend { Now, Staff, Tx }
import ../share/shifts { Hours, ShiftName, minute_of, most_shifts, on_the_clock }
import ./calendar { days_after }
import ./shift { DayPlan, Shift, Weekday, day_after }
import ./state { State }

pub type ClockTime = TimeOfDay where it.second == 0 and it.ms == 0, "Enter hours and minutes."

// What staff can edit. A time field has no 24:00, so an `end` of 0:00 is the end of the day.
pub data Details { name: ShiftName, start: ClockTime, end: ClockTime }

pub data Listed { key id: Text, weekday: Weekday, hours: Hours, details: Details }

// The shifts as they'll be from `since` on, in the week's order.
pub data Timetable { since: Date, shifts: List<Listed> }

export query current(_: Staff, db: State, now: Now) -> Timetable {
  var shifts = List<Listed>()
  for weekday in 1..=7 {
    for shift in db.plans_of(weekday).latest().shifts { shifts.push(Listed(weekday, shift)) }
  }

  Timetable { since: days_after(db.clock(now).date, 1), shifts }
}

export mutation add(
  _: Staff,
  edit db: State,
  edit tx: Tx,
  weekday: Weekday,
  details: Details,
) -> Text {
  id = tx.new_id()
  save(edit db, tx, weekday, db.plans_of(weekday).latest().shifts + [details.to_shift(id)])
  id
}

export mutation update(
  _: Staff,
  edit db: State,
  edit tx: Tx,
  weekday: Weekday,
  id: Text,
  change: Edit<Details>,
) -> Details {
  details = change.over(Listed(weekday, find(db, weekday, id)).details)
  save(edit db, tx, weekday, all_but(db, weekday, id) + [details.to_shift(id)])
  details
}

export mutation remove(_: Staff, edit db: State, edit tx: Tx, seen: Seen<Listed>) {
  Listed { id, weekday, .. } = seen.value
  seen.check_unchanged(Listed(weekday, find(db, weekday, id)))
  save(edit db, tx, weekday, all_but(db, weekday, id))
}

fn find(db: State, weekday: Weekday, id: Str) -> Shift {
  plan = db.plans_of(weekday).latest()
  plan.shifts.first_where(it => it.id == id) else fail calls.not_found("There's no such shift.")
}

fn all_but(db: State, weekday: Weekday, id: Str) -> List<Shift> {
  db.plans_of(weekday).latest().shifts.filter(it => it.id != id)
}

// Every change to the timetable ends here.
fn save(edit db: State, tx: Tx, weekday: Weekday, take shifts: List<Shift>) {
  var history = db.plans_of(weekday)
  history.set(arrange(shifts), day_after(db.clock(tx.now).date), tx.user_id)
  db.timetable.put(weekday, history)
}

fn arrange(take shifts: List<Shift>) -> DayPlan {
  if shifts.size > most_shifts {
    fail calls.invalid("A day can have up to {most_shifts} shifts.")
  }

  shifts.sort_by(shift => shift.hours.from)
  for i in 1..shifts.size {
    if shifts[i].hours.from < shifts[i - 1].hours.to {
      fail calls.invalid("{shifts[i - 1].name} and {shifts[i].name} would overlap.")
    }
  }

  DayPlan { shifts }
}

fn Listed.new(weekday: Weekday, shift: Shift) -> Listed {
  (start, end) = (on_the_clock(shift.hours.from), on_the_clock(shift.hours.to))
  details = Details { name: shift.name, start, end }
  Listed { id: shift.id, weekday, hours: shift.hours, details }
}

fn Details.to_shift(self, id: Str) -> Shift {
  (from, to) = (minute_of(@start), if minute_of(@end) == 0 { 1_440 } else { minute_of(@end) })
  if to <= from {
    fail calls.invalid("A shift has to end after it starts.", field: "end")
  }

  Shift { id, name: @name, hours: Hours { from, to } }
}
