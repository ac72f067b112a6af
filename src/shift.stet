// A weekday's shifts, as they're saved. A shift comes round every week, and one shift on one date
// is called a sitting.
import time { Date }
import ../share/shifts { Hours, ShiftName, UsualShift, most_shifts }
import ./history { History }

// Monday is 1.
pub type Weekday = Int where 1 <= it <= 7

// An edit keeps the id, and no other shift ever has it.
pub data Shift { id: Text, name: ShiftName, hours: Hours }

// The shifts are in order. One may begin as another ends.
pub data DayPlan { shifts: List<Shift> }
  where @shifts.size <= most_shifts
    and every i in 1..@shifts.size { @shifts[i - 1].hours.to <= @shifts[i].hours.from }

// What a weekday has until staff change it.
pub fn usual_plan(weekday: Int) -> DayPlan {
  DayPlan {
    shifts: UsualShift.all.map(usual => Shift {
      id: "{weekday}-{usual.name}",
      name: usual.label,
      hours: Hours { from: usual.from, to: usual.to },
    }),
  }
}

// A weekday's history goes by dates, so that a new time zone can't move a change to another day.
// A History holds moments, so each date is saved as its midnight in UTC.
pub fn history_key(date: Date) -> Moment { date.start_of_day() }

pub fn plan_on(history: History<DayPlan>, date: Date) -> DayPlan { history.at(history_key(date)) }
