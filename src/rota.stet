// The shifts of today and the next 13 days, and who's coming to each.
import time { Date }
import server/backend { Now, User }
import ../share/levels { Level }
import ../share/shifts { Hours }
import ./access { Viewer }
import ./account { name_of }
import ./calendar { days_after }
import ./places { Places }
import ./shift { Shift }
import ./sign_ups { days_ahead }
import ./state { State }

// `is_weekly` says that they're signed up with no end, whether or not they're coming on this date.
pub data Place { is_coming: Bool, is_weekly: Bool }

// `clearance` is the one that they have now.
pub data Attendee { key id: Text, name: Text, clearance: Level?, is_weekly: Bool }

pub data ForStaff { coming: List<Attendee> }

// One shift on one date. Its last date is the day that it's removed.
pub data Session {
  key shift_id: Text,
  date: Date,
  name: Text,
  hours: Hours,
  has_begun: Bool,
  is_last: Bool,
  head_count: Int,
  mine: Place,
  for_staff: ForStaff?,
}

pub data RotaDay { key date: Date, sessions: List<Session> }

export query days(user: User, db: State, now: Now) -> List<RotaDay> {
  viewer = access.viewer(db, user)
  (today, begun) = (db.calendar(now).today(), db.begun(now))
  dates = today.through(days_after(today, days_ahead - 1))
  team = access.places_from(db, viewer, today)
  dates.map(date => RotaDay {
    date,
    sessions: db.shifts_on(date).map(shift => {
      session(db, viewer, team, shift, date, begun.has(shift.id, date.day_number()))
    }),
  })
}

fn session(
  db: State,
  viewer: Viewer,
  team: [(Text, Places)],
  shift: Shift,
  date: Date,
  has_begun: Bool,
) -> Session {
  coming = attendees(db, team, shift.id, date)
  is_weekly = team.any(((id, places)) => id == viewer.id and places.is_weekly(shift.id))
  Session {
    shift_id: shift.id,
    date,
    name: shift.name,
    hours: shift.hours,
    has_begun,
    is_last: not db.goes_on(shift.id, date),
    head_count: coming.size,
    mine: Place { is_coming: coming.any(person => person.id == viewer.id), is_weekly },
    for_staff: access.only_for_staff(viewer, ForStaff { coming }),
  }
}

fn attendees(db: State, team: [(Text, Places)], shift_id: Str, date: Date) -> List<Attendee> {
  coming = team.filter_map(((id, places)) => {
    if not places.has(shift_id, date.day_number()) { return none }
    (name, clearance) = (name_of(db, id), db.clearance_of(id).latest())
    Attendee { id, name, clearance, is_weekly: places.is_weekly(shift_id) }
  })

  coming.sorted_by(person => person.name[..])
}
