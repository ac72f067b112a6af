// How a dog is described to the page, wherever it's listed.
import time { Seconds }
import zone { LocalTime }
import ../share/levels { Level }
import ../share/moods { Mood }
import ./account { name_of }
import ./calendar { Calendar }
import ./state { State }
import ./stay { Stay, Walk }

// An outing that's under way.
pub data Trip { id: Text, walker: Text, since: LocalTime, length: Seconds }

pub type Status = waiting(Seconds) | out(Trip) | left

pub data LastOuting { walker: Text, back: LocalTime, is_end_assumed: Bool, mood: Mood?, note: Text }

pub data Card {
  key id: Text,
  name: Text,
  kennel: Text,
  level: Level,
  is_resting: Bool,
  advice: Text,
  status: Status,
  last: LastOuting?,
}

pub fn Card.new(db: State, calendar: Calendar, stay: Stay) -> Card {
  // The clock on the card is the dog's own.
  claim result.id == stay.id
  claim result.wait() == clock_of(calendar, stay)

  handling = stay.dog.handling.latest()
  Card {
    id: stay.id,
    name: stay.dog.name,
    kennel: stay.dog.kennel,
    level: handling.level,
    is_resting: handling.is_resting,
    advice: stay.dog.advice,
    status: status_of(db, calendar, stay),
    last: last_outing(db, calendar, stay),
  }
}

pub spec fn Card.wait(self) -> Duration? {
  if @status is :waiting(length) { length } else { none }
}

pub spec fn clock_of(calendar: Calendar, stay: Stay) -> Duration? {
  stay.waiting_since().map(since => max(calendar.now - since, 0s))
}

fn status_of(db: State, calendar: Calendar, stay: Stay) -> Status {
  if stay.waiting_since() is some(since) { return :waiting(calendar.time_since(since)) }
  Walk { id, walker_id, entry } = stay.open_walk() else return :left
  :out(Trip {
    id,
    walker: name_of(db, walker_id),
    since: calendar.local(entry.out_at),
    length: calendar.time_since(entry.out_at),
  })
}

fn last_outing(db: State, calendar: Calendar, stay: Stay) -> LastOuting? {
  walk = try stay.walks.last_where(it => it.entry.back is not none)
  back = try walk.entry.back
  LastOuting {
    walker: name_of(db, walk.walker_id),
    back: calendar.local(back.at),
    is_end_assumed: walk.entry.is_end_assumed(),
    mood: back.mood,
    note: back.note,
  }
}
