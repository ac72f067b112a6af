// Which shifts leave difficult dogs with nobody who may walk them. This is for staff.
import time { Date }
import server/backend { Now, Staff, User }
import ../share/levels { covers, Level }
import ../share/shifts { Shift }
import ./access
import ./account { name_of }
import ./calendar { Calendar }
import ./state { State }
import ./stay { Stay }

const weeks = 4

// Monday is 1.
pub type Weekday = Int where 1 <= it <= 7

// `clearance` is the one that they had then.
pub data Walker { key id: Text, name: Text, clearance: Level? }
pub data StrandedDog { key id: Text, name: Text, level: Level }

// One shift on one date. `stranded` has the Amber and Red dogs who stayed in, with no walker there
// who was cleared for them.
pub data Sitting {
  key date: Date,
  has_difficult_dogs: Bool,
  walkers: List<Walker>,
  stranded: List<StrandedDog>,
}

// A shift that comes round each week, such as Tuesday evening, with its last four finished
// sittings, earliest first.
pub data Slot { weekday: Weekday, shift: Shift, sittings: List<Sitting> }

// The slots are in the week's order, from Monday morning.
export query slots(staff: Staff, db: State, now: Now) -> List<Slot> {
  calendar = db.calendar(now)
  days = calendar.days_ago(7 * weeks).through(calendar.today())
  stays = access.stays(db, access.viewer(db, User.of_staff(staff)), calendar.start_of(days[0]))
  var found = List<Slot>()
  for weekday in 1..=7 {
    for shift in Shift.all {
      dates =
        days.filter(day => day.weekday() == weekday and hours_of(calendar, day, shift).to <= now)
      sittings = dates[max(dates.size - weeks, 0)..].map(
        date => sitting(db, stays, date, hours_of(calendar, date, shift))
      )
      found.push(Slot { weekday, shift, sittings })
    }
  }

  found
}

data Hours { from: Moment, to: Moment }

fn hours_of(calendar: Calendar, date: Date, shift: Shift) -> Hours {
  Hours { from: calendar.at_hour(date, shift.from_hour), to: calendar.at_hour(date, shift.to_hour) }
}

fn sitting(db: State, stays: [Stay], date: Date, hours: Hours) -> Sitting {
  walkers = walkers_in(db, stays, hours)
  var found = Sitting { date, has_difficult_dogs: false, walkers, stranded: [] }
  for stay in stays {
    level = difficulty(stay, hours) else continue
    found.has_difficult_dogs = true
    if not was_out(stay, hours) and not walkers.any(walker => covers(walker.clearance, level)) {
      found.stranded.push(StrandedDog { id: stay.id, name: stay.dog.name, level })
    }
  }

  found
}

// Everyone who took a dog out in these hours.
fn walkers_in(db: State, stays: [Stay], hours: Hours) -> List<Walker> {
  var found = Map<Text, Walker>()
  for stay in stays {
    for walk in stay.walks {
      if not (hours.from <= walk.entry.out_at < hours.to) { continue }
      id = walk.walker_id
      clearance = db.clearance_of(id).at(walk.entry.out_at)

      // Someone whose clearance changed during the shift is shown with the higher one.
      if found.get(id) is not some(known)
          or (clearance?.rank else 0) > (known.clearance?.rank else 0) {
        found[id] = Walker { id, name: name_of(db, id), clearance }
      }
    }
  }

  found.values().sorted_by(walker => walker.name[..])
}

// Returns the dog's level if it was a difficult dog who could have gone out all through the shift.
fn difficulty(stay: Stay, hours: Hours) -> Level? {
  if stay.dog.arrived_at > hours.from or (stay.dog.left_at else hours.to) < hours.to { return none }
  (at_start, at_end) = (stay.dog.handling.at(hours.from), stay.dog.handling.at(hours.to - 1m))
  if at_start.is_resting or at_end.is_resting or at_end.level is :green { return none }
  at_end.level
}

fn was_out(stay: Stay, hours: Hours) -> Bool {
  stay.walks.any(walk => walk.entry.out_at < hours.to and not walk.entry.is_over_by(hours.from))
}
