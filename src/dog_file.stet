// One dog's page: its last few weeks, and their outings.
import time { Date }
import server/backend { Now, User }
import ./access
import ./bands { Axis, Band, Window }
import ./cards { Card }
import ./log { Record }
import ./state { State }

const most_weeks = 4

pub data DogWeek { axis: Axis, band: Band }

// The weeks are latest first, and end with the dog's stay if it has left.
pub data DogFile { dog: Card, arrived: Date, weeks: List<DogWeek>, records: List<Record> }

export query get(user: User, db: State, now: Now, id: Text) -> DogFile {
  (viewer, calendar) = (access.viewer(db, user), db.calendar(now))
  stay = access.stay(db, viewer, id)
  var window = Window(calendar, calendar.local(stay.dog.left_at else calendar.now).date)
  var weeks = List<DogWeek>()
  loop {
    weeks.push(DogWeek { axis: Axis(calendar, window), band: Band(db, calendar, window, stay) })
    if weeks.size == most_weeks or window.from <= stay.dog.arrived_at { break }
    window = window.week_before(calendar)
  }

  records = access.outings_of(db, viewer, id)
    .filter(((_, outing)) => outing.began() >= window.from)
    .map(((outing_id, outing)) => Record(db, calendar, viewer, outing_id, outing))
  arrived = calendar.local(stay.dog.arrived_at).date
  DogFile { dog: Card(db, calendar, stay), arrived, weeks, records }
}
