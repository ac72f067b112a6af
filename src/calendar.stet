// The shelter's clock and calendar. The server turns each moment into the shelter's local time, so
// every device shows the same days and shifts, wherever it is.
import time
import tzdata
import zone { LocalTime, Zone }
import ../share/shifts { Minute, minute_of, on_the_clock }

// Every time is logged to the minute, so what a screen shows is just what's saved, and a time that
// someone types can't clash with another over seconds that they can't see.
pub fn to_minute(moment: Moment) -> Moment { moment.round_down(1m) }

pub type Calendar { zone: Zone, pub readonly now: Moment }

// Until staff choose a zone, the shelter is on UTC.
pub fn Calendar.new(zone_name: Text?, now: Moment) -> Calendar {
  Calendar { zone: tzdata.load(zone_name else "UTC") else Zone.new_utc(), now: to_minute(now) }
}

pub fn Calendar.local(self, moment: Moment) -> LocalTime { @zone.to_local(moment) }

// The date in the shelter's present zone, which is what "today" means everywhere.
pub fn Calendar.today(self) -> time.Date { @local(@now).date }

// What the shelter's clock shows. Shifts go by this, whatever the zone.
pub data ClockFace { date: time.Date, minute: Minute }

pub ClockFace is Ordered

// The latest time that the clock has shown. That isn't the present just after the clocks go back.
pub fn Calendar.furthest(self) -> ClockFace {
  change = @zone.previous_change(@now + 1m) else @now
  max(@face_at(@now), @face_at(change - 1m))
}

fn Calendar.face_at(self, moment: Moment) -> ClockFace {
  local = @local(moment)
  ClockFace { date: local.date, minute: minute_of(local.time) }
}

// This is never negative, even if the server's clock has been set back.
pub fn Calendar.time_since(self, moment: Moment) -> Duration { max(@now - moment, 0s) }

pub fn Calendar.start_of(self, day: time.Date) -> Moment { @zone.start_of_day(day) }

// A date from an address may be anything. There's nothing to show after today or before 1970.
pub fn Calendar.day_or_today(self, date: time.Date?) -> time.Date {
  max(min(date else @today(), @today()), time.date(Moment.epoch()))
}

pub fn Calendar.days_ago(self, count: Int) -> time.Date { days_after(@today(), -count) }

pub fn days_after(day: time.Date, count: Int) -> time.Date {
  day.plus_days(count) else panic("the shelter's dates are far from the calendar's ends")
}

// Hour 24 is the end of the day.
pub fn Calendar.at_hour(self, day: time.Date, hour: Int) -> Moment { @at_minute(day, hour * 60) }

// When the clock first shows this time, or jumps past it. So a later time is never an earlier
// moment, and shifts that don't overlap on the clock never do.
pub fn Calendar.at_minute(self, day: time.Date, minute: Minute) -> Moment {
  if minute == 1_440 { return @start_of(days_after(day, 1)) }
  to_minute(match @zone.to_moment(LocalTime { date: day, time: on_the_clock(minute) }) {
    :unique(moment) | :ambiguous(moment, _) => moment
    :skipped(before, _) => @zone.next_change(before) else panic("only a change skips a time")
  })
}

// What a typed time could mean, earliest first. When the clocks go back, a time comes twice, but
// if it's the one that's already `saved`, it means that.
pub fn Calendar.readings(self, local: LocalTime, saved: Moment? = none) -> List<Moment> {
  match @zone.to_moment(local) {
    :ambiguous(first, _) if first == saved => [first]
    :ambiguous(_, second) if second == saved => [second]
    :ambiguous(first, second) => [to_minute(first), to_minute(second)]
    :unique(moment) | :skipped(_, moment) => [to_minute(moment)]
  }
}

test "a time that comes twice isn't moved by being typed again" {
  second = time.parse("2027-11-07T06:30:00Z") else never
  new_york = Calendar("America/New_York", second)
  half_past_one = new_york.local(second)
  saved = each(second - 1h, second)
  expect new_york.readings(half_past_one, saved) == [saved]
  expect new_york.readings(half_past_one) == [second - 1h, second]
}

test "the clock has reached a time from just the moment when it first shows it, or jumps past it" {
  (zone_name, change) = each(
    ("America/New_York", "2027-03-14T07:00:00Z"),
    ("America/New_York", "2027-11-07T06:00:00Z"),
    ("America/Santiago", "2027-04-04T03:00:00Z"),
    ("America/Santiago", "2027-09-05T04:00:00Z"),
  )

  for minutes in [-61, -60, -1, 0, 1, 29, 30, 59, 60, 61] {
    calendar = Calendar(zone_name, (time.parse(change) else never) + 1m * minutes)
    for date in calendar.days_ago(1).through(calendar.days_ago(-1)) {
      for minute in 0..1_440 by 15 {
        is_reached = ClockFace { date, minute } <= calendar.furthest()
        expect is_reached == (calendar.at_minute(date, minute) <= calendar.now)
      }
    }
  }
}
