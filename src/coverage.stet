// Which shifts leave difficult dogs with nobody who may walk them. This is for staff.
import time { Date }
import server/backend { Now, Staff, User }
import ../share/levels { covers, Level }
import ../share/shifts { Hours }
import ./access
import ./account { name_of }
import ./calendar { Calendar }
import ./places { Places }
import ./shift { Weekday, plan_on }
import ./state { State }
import ./stay { Stay, Walk }

const weeks = 4

// How long before a shift someone on its rota may take a dog out, and count as one of its walkers.
const head_start = 1h

// `clearance` is the one that they had then.
pub data Walker { key id: Text, name: Text, clearance: Level? }
pub data StrandedDog { key id: Text, name: Text, level: Level }

// How a sitting went, with the hours that it had then. `stranded` has the Amber and Red dogs who
// stayed in, with no walker there who was cleared for them.
pub data SittingReport {
  key date: Date,
  hours: Hours,
  closed_for: Text? = none,  // If it was closed, this says why, and the rest is empty.
  has_difficult_dogs: Bool = false,
  walkers: List<Walker> = [],
  stranded: List<StrandedDog> = [],

  // Those on its rota who aren't among its walkers, with their clearances at its start.
  absent: List<Walker> = [],
  was_qualified_absent: Bool = false,  // Whether one of them was cleared for a stranded dog.
}

// A shift that comes round each week, such as Tuesday evening, with today's name and hours, and its
// last four finished sittings, earliest first.
pub data Slot {
  key id: Text,
  weekday: Weekday,
  name: Text,
  hours: Hours,
  sittings: List<SittingReport>,
}

// The slots are those of today's timetable, in the week's order.
export query slots(staff: Staff, db: State, now: Now) -> List<Slot> {
  calendar = db.calendar(now)
  days = calendar.days_ago(7 * weeks).through(calendar.today())
  viewer = access.viewer(db, User.of_staff(staff))
  stays = access.stays(db, viewer, calendar.start_of(days[0]))
  team = access.places_from(db, viewer, days[0])
  var found = List<Slot>()
  for weekday in 1..=7 {
    dates = days.filter(day => day.weekday() == weekday)
    for shift in plan_on(db.plans_of(weekday), calendar.today()).shifts {
      finished = dates
        .filter_map(date => sitting_of(db, calendar, team, shift.id, date))
        .filter(sitting => sitting.to <= now)
      latest = finished[max(finished.size - weeks, 0)..]
      sittings = latest.map(sitting => report_on(db, stays, shift.id, sitting))
      found.push(Slot { id: shift.id, weekday, name: shift.name, hours: shift.hours, sittings })
    }
  }

  found
}

// One shift on one date: when it ran, and the ids of those on its rota.
data Sitting { date: Date, hours: Hours, from: Moment, to: Moment, signed_up: List<Text> = [] }

// Returns none if the shift wasn't in that date's timetable, or the clocks skipped all of it.
fn sitting_of(
  db: State,
  calendar: Calendar,
  team: [(Text, Places)],
  shift_id: Str,
  date: Date,
) -> Sitting? {
  hours = (try db.shifts_on(date).first_where(it => it.id == shift_id)).hours
  (from, to) = (calendar.at_minute(date, hours.from), calendar.at_minute(date, hours.to))
  if to <= from { return none }
  coming = team.filter(((_, places)) => places.has(shift_id, date.day_number()))
  Sitting { date, hours, from, to, signed_up: coming.map(((id, _)) => copy id) }
}

fn report_on(db: State, stays: [Stay], shift_id: Str, sitting: Sitting) -> SittingReport {
  claim result.closed_for == db.closed_for(shift_id, sitting.date)
  claim result.date == sitting.date
  claim if result.closed_for is none { identical(result, report_on_open(db, stays, sitting)) }

  // A closed shift blames nobody, and has nothing for a total to count.
  claim if result.closed_for is not none {
    result.stranded.is_empty()
      and result.absent.is_empty()
      and result.walkers.is_empty()
      and not result.has_difficult_dogs
  }

  reason = db.closed_for(shift_id, sitting.date) else return report_on_open(db, stays, sitting)
  SittingReport { date: sitting.date, hours: sitting.hours, closed_for: reason }
}

fn report_on_open(db: State, stays: [Stay], sitting: Sitting) -> SittingReport {
  claim result.date == sitting.date and result.closed_for is none
  claim result.has_difficult_dogs == any stay in stays { was_difficult_in(stay, sitting) }

  // No stranded dog is missed, and no shift is blamed for a dog that it didn't strand.
  claim every stay in stays {
    if is_stranded(db, stays, stay, sitting) {
      any dog in result.stranded { dog.id == stay.id }
    }
  }

  claim every dog in result.stranded {
    any stay in stays { dog.id == stay.id and is_stranded(db, stays, stay, sitting) }
  }

  // Someone on the rota is absent just if they're not a walker.
  claim every id: Text {
    result.absent.any(person => person.id == id) == is_absent(stays, sitting, id)
  }

  claim result.was_qualified_absent == any person in result.absent, dog in result.stranded {
    covers(db.clearance_of(person.id).at(sitting.from), dog.level)
  }

  walkers = walkers_in(db, stays, sitting)
  var has_difficult_dogs = false, stranded = List<StrandedDog>()
  for stay in stays {
    level = difficulty(stay, sitting) else continue
    has_difficult_dogs = true
    if not was_out(stay, sitting) and not walkers.any(walker => covers(walker.clearance, level)) {
      stranded.push(StrandedDog { id: stay.id, name: stay.dog.name, level })
    }
  }

  absent = absent_from(db, sitting, walkers)
  was_qualified_absent = absent.any(one => stranded.any(dog => covers(one.clearance, dog.level)))
  (date, hours) = (sitting.date, sitting.hours)
  SittingReport { date, hours, has_difficult_dogs, walkers, stranded, absent, was_qualified_absent }
}

fn absent_from(db: State, sitting: Sitting, walkers: [Walker]) -> List<Walker> {
  claim every id: Text {
    result.any(person => person.id == id)
      == (sitting.signed_up.has(id) and not walkers.any(walker => walker.id == id))
  }

  claim every person in result {
    person.clearance == db.clearance_of(person.id).at(sitting.from)
  }

  missing = sitting.signed_up.filter(id => not walkers.any(walker => walker.id == id))
  absent = missing.map(id => {
    Walker { id, name: name_of(db, id), clearance: db.clearance_of(id).at(sitting.from) }
  })

  absent.sorted_by(person => person.name[..])
}

// Everyone who took a dog out in this sitting, or was on its rota and went out a little early.
fn walkers_in(db: State, stays: [Stay], sitting: Sitting) -> List<Walker> {
  // Each has the highest clearance that they took a dog out with.
  claim every walker in result {
    any stay in stays, walk in stay.walks {
      counts_for(walk, sitting)
        and walker.id == walk.walker_id
        and walker.clearance == clearance_on(db, walk)
    }
  }

  claim every stay in stays, walk in stay.walks {
    if counts_for(walk, sitting) {
      any walker in result {
        walker.id == walk.walker_id and rank_of(walker.clearance) >= rank_of(clearance_on(db, walk))
      }
    }
  }

  once_each(stays.flat_map(stay => stay.walks.filter_map(walk => walker_on(db, walk, sitting))))
}

fn walker_on(db: State, walk: Walk, sitting: Sitting) -> Walker? {
  claim (result is not none) == counts_for(walk, sitting)
  claim if result is some(walker) {
    walker.id == walk.walker_id and walker.clearance == clearance_on(db, walk)
  }

  (id, out_at) = (walk.walker_id, walk.entry.out_at)
  went_out_early = sitting.from - head_start <= out_at < sitting.from
    and not walk.entry.is_over_by(sitting.from)
    and sitting.signed_up.has(id)
  if not (sitting.from <= out_at < sitting.to or went_out_early) { return none }
  Walker { id, name: name_of(db, id), clearance: counted_clearance(db, id, out_at) }
}

// The log can't tell whether a change in a walk's first minute came before the walk or after it.
fn counted_clearance(db: State, walker_id: Str, out_at: Moment) -> Level? {
  history = db.clearance_of(walker_id)
  (before, after) = (history.at(out_at - 1m), history.at(out_at))
  if is_higher(before, after) { before } else { after }
}

fn is_higher(one: Level?, other: Level?) -> Bool { (one?.rank else 0) > (other?.rank else 0) }

// Someone whose clearance changed between two walks is shown with the higher one.
fn once_each(walkers: [Walker]) -> List<Walker> {
  claim every kept in result { walkers.has(kept) }
  claim every walker in walkers {
    any kept in result {
      kept.id == walker.id and rank_of(kept.clearance) >= rank_of(walker.clearance)
    }
  }

  var found = Map<Text, Walker>()
  for done, walker in walkers {
    invariant every id, kept in found { kept.id == id and walkers.has(kept) }
    invariant every earlier in walkers[..done] {
      found.get(earlier.id) is some(kept) and rank_of(kept.clearance) >= rank_of(earlier.clearance)
    }

    if found.get(walker.id) is not some(known) or is_higher(walker.clearance, known.clearance) {
      found[walker.id] = walker
    }
  }

  found.values().sorted_by(walker => walker.name[..])
}

// Returns the dog's level if it was a difficult dog who could have gone out all through the shift.
fn difficulty(stay: Stay, sitting: Sitting) -> Level? {
  if stay.dog.arrived_at > sitting.from or (stay.dog.left_at else sitting.to) < sitting.to {
    return none
  }

  (at_start, at_end) = (stay.dog.handling.at(sitting.from), stay.dog.handling.at(sitting.to - 1m))
  if at_start.is_resting or at_end.is_resting or at_end.level is :green { return none }
  at_end.level
}

fn was_out(stay: Stay, sitting: Sitting) -> Bool {
  stay.walks.any(walk => {
    out_at = walk.entry.out_at
    if out_at < sitting.from {
      not walk.entry.is_over_by(sitting.from)
    } else {
      out_at < sitting.to
    }
  })
}

// ## What the report means

spec fn is_stranded(db: State, stays: [Stay], stay: Stay, sitting: Sitting) -> Bool {
  was_difficult_in(stay, sitting)
    and every walk in stay.walks { not began_in(walk, sitting) and not ran_into(walk, sitting) }
    and every other in stays, walk in other.walks {
      not (counts_for(walk, sitting) and covers(clearance_on(db, walk), last_level(stay, sitting)))
    }
}

spec fn is_absent(stays: [Stay], sitting: Sitting, id: Str) -> Bool {
  sitting.signed_up.has(id) and every stay in stays, walk in stay.walks {
    not (walk.walker_id == id and counts_for(walk, sitting))
  }
}

// It was an Amber or Red dog that could have gone out.
spec fn was_difficult_in(stay: Stay, sitting: Sitting) -> Bool {
  last_level(stay, sitting) is :amber | :red
    and stay.dog.arrived_at <= sitting.from
    and (stay.dog.left_at is not some(left_at) or sitting.to <= left_at)
    and not stay.dog.handling.at(sitting.from).is_resting
    and not stay.dog.handling.at(sitting.to - 1m).is_resting
}

spec fn last_level(stay: Stay, sitting: Sitting) -> Level {
  stay.dog.handling.at(sitting.to - 1m).level
}

// Whether this walk makes its walker one of the shift's.
spec fn counts_for(walk: Walk, sitting: Sitting) -> Bool {
  began_in(walk, sitting)
    or (sitting.signed_up.has(walk.walker_id)
      and ran_into(walk, sitting)
      and sitting.from - 1h <= walk.entry.out_at)
}

spec fn began_in(walk: Walk, sitting: Sitting) -> Bool {
  sitting.from <= walk.entry.out_at < sitting.to
}

spec fn ran_into(walk: Walk, sitting: Sitting) -> Bool {
  walk.entry.out_at < sitting.from and (walk.entry.back is not some(back) or sitting.from < back.at)
}

// The highest level that they were cleared for just before the walk's first minute, or at its end.
spec fn clearance_on(db: State, walk: Walk) -> Level? {
  (history, minute) = (db.clearance_of(walk.walker_id), walk.entry.out_at)
  match (history.at(minute - 1m), history.at(minute)) {
    (some(:red), _) | (_, some(:red)) => :red
    (some(:amber), _) | (_, some(:amber)) => :amber
    (some(:green), _) | (_, some(:green)) => :green
    (none, none) => none
  }
}

spec fn rank_of(clearance: Level?) -> Int { clearance?.rank else 0 }
