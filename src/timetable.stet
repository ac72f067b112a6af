// Where staff set each weekday's shifts. A change counts from tomorrow.
import calls { Edit, Seen }
import time { Date, TimeOfDay }
import server/backend { Now, Staff, Tx, User }
import ../share/shifts { Hours, ShiftName, minute_of, most_shifts, on_the_clock }
import ./access
import ./account { name_of }
import ./calendar { days_after }
import ./cancellations
import ./history { Change }
import ./places { Places }
import ./rota_rules
import ./shift { DayPlan, Shift, Weekday, history_key }
import ./state { State }

pub type ClockTime = TimeOfDay where it.second == 0 and it.ms == 0, "Enter hours and minutes."

// What staff can edit. A time field has no 24:00, so an `end` of 0:00 is the end of the day.
pub data Details { name: ShiftName, start: ClockTime, end: ClockTime }

// `signed_up` names everyone who would lose a place if the shift were removed.
pub data Listed {
  key id: Text,
  weekday: Weekday,
  hours: Hours,
  details: Details,
  signed_up: List<Text>,
}

// The shifts as they'll be from `since` on, in the week's order.
pub data Timetable { since: Date, shifts: List<Listed> }

export query current(staff: Staff, db: State, now: Now) -> Timetable {
  since = db.first_unbegun_date(now)
  team = access.places_from(db, access.viewer(db, User.of_staff(staff)), since)
  var shifts = List<Listed>()
  for weekday in 1..=7 {
    for shift in db.plans_of(weekday).latest().shifts {
      shifts.push(Listed(db, weekday, shift, losing_places(team, shift.id, weekday, since)))
    }
  }

  Timetable { since, shifts }
}

export mutation add(
  _: Staff,
  edit db: State,
  edit tx: Tx,
  weekday: Weekday,
  details: Details,
) -> Text {
  id = tx.new_id()
  save(edit db, tx, weekday, db.plans_of(weekday).latest().shifts + [details.to_shift(id)])
  id
}

export mutation update(
  _: Staff,
  edit db: State,
  edit tx: Tx,
  weekday: Weekday,
  id: Text,
  change: Edit<Details>,
) -> Details {
  details = change.over(Details(find(db, weekday, id)))
  save(edit db, tx, weekday, all_but(db, weekday, id) + [details.to_shift(id)])
  details
}

export mutation remove(staff: Staff, edit db: State, edit tx: Tx, seen: Seen<Listed>) {
  Listed { id, weekday, .. } = seen.value
  since = db.first_unbegun_date(tx.now)
  people = confirmed_losses(db, staff, seen, since)
  save(edit db, tx, weekday, all_but(db, weekday, id))
  cancellations.cancel_shift(edit db, people, id, since)
}

// If someone has signed up since the staff were told whose places would go, they're asked again.
fn confirmed_losses(db: State, staff: Staff, seen: Seen<Listed>, since: Date) -> List<Text> {
  Listed { id, weekday, .. } = seen.value
  team = access.places_from(db, access.viewer(db, User.of_staff(staff)), since)
  people = losing_places(team, id, weekday, since)
  seen.check_unchanged(Listed(db, weekday, find(db, weekday, id), people))
  people
}

// The ids of those who have a place on this shift from `since` on.
fn losing_places(team: [(Text, Places)], id: Str, weekday: Weekday, since: Date) -> List<Text> {
  next = days_after(since, (weekday - since.weekday()).floor_mod(7)).day_number()
  team
    .filter(((_, places)) => places.since(next).runs.any(run => run.shift_id == id))
    .map(((person, _)) => copy person)
}

fn find(db: State, weekday: Weekday, id: Str) -> Shift {
  plan = db.plans_of(weekday).latest()
  plan.shifts.first_where(it => it.id == id) else fail calls.not_found("There's no such shift.")
}

fn all_but(db: State, weekday: Weekday, id: Str) -> List<Shift> {
  db.plans_of(weekday).latest().shifts.filter(it => it.id != id)
}

// Every edit of the timetable ends here.
fn save(edit db: State, tx: Tx, weekday: Weekday, take shifts: List<Shift>) {
  claim if succeeds {
    next_midnight = history_key(old db.furthest_clock(tx.now).date) + 24h
    db.plans_of(weekday).follows(old db.plans_of(weekday), tx.user_id, next_midnight)
  }

  claim if succeeds { rota_rules.keeps_rota_in_step(old db, db, tx.now) }

  spec start = db
  since = db.first_unbegun_date(tx.now)
  var history = db.plans_of(weekday)
  history.set(arrange(shifts), history_key(since), tx.user_id)
  db.timetable.put(weekday, history)
  prove every date: Date {
    if date.day_number() < since.day_number() { db.shifts_on(date) == start.shifts_on(date) }
  }
}

fn arrange(take shifts: List<Shift>) -> DayPlan {
  if shifts.size > most_shifts {
    fail calls.invalid("A day can have up to {most_shifts} shifts.")
  }

  shifts.sort_by(shift => shift.hours.from)
  for i in 1..shifts.size {
    if shifts[i].hours.from < shifts[i - 1].hours.to {
      fail calls.invalid("{shifts[i - 1].name} and {shifts[i].name} would overlap.")
    }
  }

  DayPlan { shifts }
}

fn Listed.new(db: State, weekday: Weekday, shift: Shift, people: [Text]) -> Listed {
  signed_up = people.map(person => name_of(db, person)).sorted()
  Listed { id: shift.id, weekday, hours: shift.hours, details: Details(shift), signed_up }
}

fn Details.new(shift: Shift) -> Details {
  Hours { from, to } = shift.hours
  Details { name: shift.name, start: on_the_clock(from), end: on_the_clock(to) }
}

fn Details.to_shift(self, id: Str) -> Shift {
  (from, to) = (minute_of(@start), if minute_of(@end) == 0 { 1_440 } else { minute_of(@end) })
  if to <= from {
    fail calls.invalid("A shift has to end after it starts.", field: "end")
  }

  Shift { id, name: @name, hours: Hours { from, to } }
}
