// The front page: every dog's band across a week.
import time { Date }
import zone { LocalTime }
import server/backend { Now, User }
import ./access
import ./bands { Axis, Band, Piece, Window }
import ./cards { Card }
import ./state { State }

const annotated_count = 3

// The week's worst few stretches are annotated, one to a dog.
pub data Line { key id: Text, dog: Card, band: Band, is_annotated: Bool = false }

// This week's lines are in order of the dogs' waiting clocks, and an earlier week's are in order of
// their worst stretches.
pub data Week { now: LocalTime, axis: Axis, lines: List<Line> }

// The seven days that end on a date, or else today.
export query ending(user: User, db: State, now: Now, date: Date?) -> Week {
  (viewer, calendar) = (access.viewer(db, user), db.calendar(now))
  window = Window(calendar, calendar.day_or_today(date))
  axis = Axis(calendar, window)
  var lines = List<Line>()
  for stay in access.stays(db, viewer, window.from) {
    if calendar.local(stay.dog.arrived_at).date > window.last_day { continue }
    band = Band(db, calendar, window, stay)
    lines.push(Line { id: stay.id, dog: Card(db, calendar, stay), band })
  }

  lines.sort_by(line => -(line.band.worst?.length else 0s))
  for i in 0..min(annotated_count, lines.size) {
    lines[i].is_annotated = lines[i].band.worst is not none
  }

  if axis.now is not none { lines.sort_by(line => place_in_queue(line.dog)) }
  Week { now: calendar.local(calendar.now), axis, lines }
}

fn place_in_queue(dog: Card) -> (Int, Duration) {
  match dog.status {
    :waiting(length) => (0, -length)
    :out(trip) => (1, -trip.length)
    :left => (2, 0s)
  }
}
