// The shifts of today and the next 13 days, who's coming to each, and which dogs none of them
// could walk.
import json { Json }
import time { Date }
import server/backend { Now, User }
import ../share/levels { covers, Level }
import ../share/shifts { Hours }
import ./access { Viewer }
import ./account { name_of }
import ./dog { Dog, Handling }
import ./places { Begun, Places }
import ./rota_dates
import ./shift { Shift }
import ./state { State }

// `is_weekly` says that they're signed up with no end, whether or not they're coming on this date.
pub data Place { is_coming: Bool, is_weekly: Bool }

// `clearance` is the one that they have now.
pub data Attendee { key id: Text, name: Text, clearance: Level?, is_weekly: Bool }

pub data DifficultDog { key id: Text, name: Text, level: Level }

// `uncovered` has the dogs that nobody who's coming is cleared for, until the shift begins or
// closes.
pub data ForStaff { coming: List<Attendee>, uncovered: List<DifficultDog> }

// A sitting, as the viewer's rota shows it. A shift's last date is the day that it's removed.
pub data RotaSitting {
  key shift_id: Text,
  date: Date,
  name: Text,
  hours: Hours,
  has_begun: Bool,
  closed_for: Text?,
  is_last: Bool,
  head_count: Int,
  mine: Place,
  needs_you: Bool,
  for_staff: ForStaff?,
}

// `closed_for` is the reason. A shift that has begun may be open on a closed date, or the reverse.
pub data RotaDay { key date: Date, closed_for: Text?, sittings: List<RotaSitting> }

// A page that was opened before an upgrade still asks for the older name.
pub RotaDay is Json { sittings as "sessions" }

export query days(user: User, db: State, now: Now) -> List<RotaDay> {
  (viewer, calendar) = (access.viewer(db, user), db.calendar(now))
  outlook = Outlook {
    begun: db.begun(now),
    team: access.places_from(db, viewer, calendar.today()),
    dogs: difficult_dogs(db, viewer),
  }

  rota_dates.all(calendar).map(date => RotaDay {
    date,
    closed_for: db.closure_on(date).reason,
    sittings: db.shifts_on(date).map(shift => show_sitting(db, viewer, outlook, shift, date)),
  })
}

// How things stand now.
data Outlook { begun: Begun, team: List<(Text, Places)>, dogs: List<DifficultDog> }

fn show_sitting(
  db: State,
  viewer: Viewer,
  outlook: Outlook,
  shift: Shift,
  date: Date,
) -> RotaSitting {
  claim (result.for_staff is not none) == viewer.is_staff

  // No gap is hidden from staff, and none is made up.
  claim if result.for_staff is some(details) {
    every dog in outlook.dogs {
      details.uncovered.has(dog) == is_uncovered(db, outlook, shift.id, date, dog.level)
    } and every dog in details.uncovered { outlook.dogs.has(dog) }
  }

  claim result.needs_you == any dog in outlook.dogs {
    is_uncovered(db, outlook, shift.id, date, dog.level)
      and covers(db.clearance_of(viewer.id).latest(), dog.level)
  }

  // Nobody is asked to come to a closed shift.
  claim result.closed_for == db.closed_for(shift.id, date)
  claim if result.closed_for is not none {
    not result.needs_you and (result.for_staff is not some(details) or details.uncovered.is_empty())
  }

  has_begun = outlook.begun.has(shift.id, date.day_number())
  closed_for = db.closed_for(shift.id, date)
  coming = attendees(db, outlook.team, shift.id, date)
  uncovered = outlook.dogs.filter(dog => {
    not has_begun
      and closed_for is none
      and not coming.any(person => covers(person.clearance, dog.level))
  })

  clearance = db.clearance_of(viewer.id).latest()
  is_weekly = outlook.team.any(((id, places)) => id == viewer.id and places.is_weekly(shift.id))
  RotaSitting {
    shift_id: shift.id,
    date,
    name: shift.name,
    hours: shift.hours,
    has_begun,
    closed_for,
    is_last: not db.goes_on(shift.id, date),
    head_count: coming.size,
    mine: Place { is_coming: coming.any(person => person.id == viewer.id), is_weekly },
    needs_you: uncovered.any(dog => covers(clearance, dog.level)),
    for_staff: access.only_for_staff(viewer, ForStaff { coming, uncovered }),
  }
}

// The Amber and Red dogs who are in the shelter and aren't resting, hardest first.
fn difficult_dogs(db: State, viewer: Viewer) -> List<DifficultDog> {
  claim every id: Text {
    if db.dogs.row(id) is some(dog) and is_difficult_now(dog) {
      any found in result { found.id == id }
    }
  }

  claim every found in result {
    db.dogs.row(found.id) is some(dog)
      and is_difficult_now(dog)
      and found.level == dog.handling.latest().level
  }

  found = access.dogs_here(db, viewer).filter_map(((id, dog)) => {
    Handling { level, is_resting } = dog.handling.latest()
    if is_resting or level is :green { none } else { DifficultDog { id, name: dog.name, level } }
  })

  found.sorted_by(dog => (-dog.level.rank, dog.name[..]))
}

fn attendees(db: State, team: [(Text, Places)], shift_id: Str, date: Date) -> List<Attendee> {
  claim every (id, places) in team {
    if places.has(shift_id, date.day_number()) {
      any person in result { person.id == id }
    }
  }

  claim every person in result {
    person.clearance == db.clearance_of(person.id).latest()
      and any (id, places) in team { id == person.id and places.has(shift_id, date.day_number()) }
  }

  coming = team.filter_map(((id, places)) => {
    if not places.has(shift_id, date.day_number()) { return none }
    (name, clearance) = (name_of(db, id), db.clearance_of(id).latest())
    Attendee { id, name, clearance, is_weekly: places.is_weekly(shift_id) }
  })

  coming.sorted_by(person => person.name[..])
}

// ## What the rota means

spec fn is_difficult_now(dog: Dog) -> Bool {
  handling = dog.handling.latest()
  dog.left_at is none and not handling.is_resting and handling.level is :amber | :red
}

spec fn is_uncovered(db: State, outlook: Outlook, shift_id: Str, date: Date, level: Level) -> Bool {
  not outlook.begun.has(shift_id, date.day_number())
    and db.closed_for(shift_id, date) is none
    and every (id, places) in outlook.team {
      not (places.has(shift_id, date.day_number()) and covers(db.clearance_of(id).latest(), level))
    }
}
