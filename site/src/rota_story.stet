// The words at the top of the rota.
import locale
import time { Date }
import ../../src/rota { DifficultDog, RotaDay, RotaSitting }
import ./times

// The open shifts that haven't begun.
fn ahead(days: [RotaDay]) -> List<RotaSitting> {
  days.flat_map(
    day => day.sittings.filter(sitting => not sitting.has_begun and sitting.closed_for is none)
  )
}

pub fn uncovered(sitting: RotaSitting) -> List<DifficultDog> {
  sitting.for_staff?.uncovered else []
}

pub fn staff_headline(days: [RotaDay]) -> Text {
  sittings = ahead(days)
  if sittings.is_empty() { return "There are no shifts ahead" }
  next = sittings.first_where(it => not uncovered(it).is_empty())
    else return "All the shifts ahead are covered"
  names = uncovered(next).map(dog => copy dog.name)
  dogs = if names.size <= 3 { locale.list(names, :disjunction) } else { "{names.size} dogs" }
  "{subject(next, days[0].date)} has nobody cleared for {dogs}"
}

pub fn staff_standfirst(days: [RotaDay]) -> Text {
  sittings = ahead(days)
  gaps = sittings.count(it => not uncovered(it).is_empty())
  if gaps == 0 {
    return "No Amber or Red dog is left without someone who's cleared for it."
  }

  total = sittings.size.with_noun("shift", "shifts")
  "On {gaps} of the next {total}, there's an Amber or Red dog that nobody coming is cleared for."
}

pub fn volunteer_headline(days: [RotaDay]) -> Text {
  sittings = ahead(days)
  if sittings.is_empty() { return "There are no shifts ahead" }
  next = sittings.first_where(it => it.needs_you) else return "Choose the shifts that suit you"
  "{subject(next, days[0].date)} needs you"
}

pub fn volunteer_standfirst(days: [RotaDay]) -> Text {
  mine = ahead(days).filter(it => it.mine.is_coming)
  next = mine.first() else return "You haven't signed up for a shift that's still to come here."
  count = mine.size.with_noun("shift", "shifts")
  "You're on {count} ahead. The next is {next.name}, {times.day(next.date)}."
}

fn subject(sitting: RotaSitting, today: Date) -> Text {
  if sitting.date == today { return "Today's {sitting.name} shift" }
  if sitting.date == today.plus_days(1) { return "Tomorrow's {sitting.name} shift" }
  "The {sitting.name} shift on {times.day(sitting.date)}"
}
