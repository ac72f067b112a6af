// A dog's band across one week. Places along it are in minutes from the week's start.
import time { Date, Seconds }
import zone { LocalTime }
import ./account { name_of }
import ./calendar { Calendar, days_after }
import ./state { State }
import ./stay { Stay, Walk }
import ./stretches { Stretch, stretches }

// Seven of the shelter's days. `until` is their end, or the present if that comes first.
pub type Window {
  pub readonly last_day: Date,
  pub readonly from: Moment,
  pub readonly until: Moment,
}

pub fn Window.new(calendar: Calendar, last_day: Date) -> Window {
  end = calendar.start_of(days_after(last_day, 1))
  Window {
    last_day,
    from: calendar.start_of(days_after(last_day, -6)),
    until: min(end, calendar.now),
  }
}

pub fn Window.week_before(self, calendar: Calendar) -> Window {
  Window(calendar, days_after(@last_day, -7))
}

fn Window.place(self, moment: Moment) -> Int { max(moment - @from, 0s) / 1m }

// A day has 23 or 25 hours when the clocks change, so each has its own place.
pub data AxisDay { date: Date, from: Int, to: Int }

// `now` is none for a week that's over.
pub data Axis { first_day: Date, last_day: Date, days: List<AxisDay>, minutes: Int, now: Int? }

pub fn Axis.new(calendar: Calendar, window: Window) -> Axis {
  (first_day, last_day) = (days_after(window.last_day, -6), window.last_day)
  Axis {
    first_day,
    last_day,
    days: first_day.through(last_day).map(date => AxisDay {
      date,
      from: window.place(calendar.start_of(date)),
      to: window.place(calendar.at_hour(date, 24)),
    }),
    minutes: window.place(calendar.at_hour(last_day, 24)),
    now: if last_day == calendar.today() { window.place(calendar.now) } else { none },
  }
}

// A stretch in the kennel. One that began before the week is drawn from its edge, but keeps its
// whole length. `ended` is none if the dog was still waiting at the end of the window.
pub data Piece {
  from: Int,
  to: Int,
  length: Seconds,
  began: LocalTime,
  is_start_assumed: Bool,
  ended: LocalTime?,
}

// An outing, which cuts the band.
pub data Cut {
  from: Int,
  to: Int,
  walker: Text,
  began: LocalTime,
  length: Seconds,
  is_end_assumed: Bool,
}

// `worst` is the longest of the pieces, and of equals, the latest.
pub data Band { pieces: List<Piece>, worst: Piece?, cuts: List<Cut>, minutes_here: Int }

pub fn Band.new(db: State, calendar: Calendar, window: Window, stay: Stay) -> Band {
  here_until = min(window.until, stay.dog.left_at else window.until)
  pieces = stretches(stay, window.until)
    .filter(stretch => stretch.to > window.from)
    .map(stretch => piece_of(calendar, window, stay, stretch))
  Band {
    worst: pieces.max_by(piece => (piece.length, piece.from)),
    pieces,
    cuts: stay.walks
      .filter(walk => is_in(calendar, window, walk))
      .map(walk => cut_of(db, calendar, window, walk)),
    minutes_here: max(window.place(here_until) - window.place(stay.dog.arrived_at), 0),
  }
}

fn piece_of(calendar: Calendar, window: Window, stay: Stay, stretch: Stretch) -> Piece {
  has_ended = stretch.to < window.until
    or stay.dog.left_at == stretch.to
    or stay.walks.any(walk => walk.entry.out_at == stretch.to)
  walk_before = stay.walks.last_where(walk => walk.entry.back?.at == stretch.from)
  Piece {
    from: window.place(stretch.from),
    to: window.place(stretch.to),
    length: stretch.length(),
    began: calendar.local(stretch.from),
    is_start_assumed: walk_before is some(walk) and walk.entry.is_end_assumed(),
    ended: if has_ended { calendar.local(stretch.to) } else { none },
  }
}

fn is_in(calendar: Calendar, window: Window, walk: Walk) -> Bool {
  if walk.entry.out_at < window.from { return not walk.entry.is_over_by(window.from) }
  calendar.local(walk.entry.out_at).date <= window.last_day
}

fn cut_of(db: State, calendar: Calendar, window: Window, walk: Walk) -> Cut {
  claim result.length >= 0s  // even if the server's clock has been set back

  out_at = walk.entry.out_at
  end = walk.entry.back?.at else max(calendar.now, out_at)
  Cut {
    from: window.place(out_at),
    to: window.place(max(min(end, window.until), out_at)),
    walker: name_of(db, walk.walker_id),
    began: calendar.local(out_at),
    length: end - out_at,
    is_end_assumed: walk.entry.is_end_assumed(),
  }
}
