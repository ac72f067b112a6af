// Which dates are on the rota.
import calls { CallError }
import time { Date }
import ./calendar { Calendar, days_after }

// Today is the first.
const day_count = 14

fn last(calendar: Calendar) -> Date { days_after(calendar.today(), day_count - 1) }

pub fn all(calendar: Calendar) -> List<Date> { calendar.today().through(last(calendar)) }

pub fn check_has(calendar: Calendar, date: Date) {
  if date < calendar.today() { fail not_on_rota() }
  check_reaches(calendar, date)
}

// This lets an earlier date through, for a caller that has a better way to refuse it.
pub fn check_reaches(calendar: Calendar, date: Date) {
  if date > last(calendar) { fail not_on_rota() }
}

fn not_on_rota() -> CallError {
  calls.invalid("The rota only has today and the next {day_count - 1} days.")
}
