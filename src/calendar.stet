// The shelter's clock and calendar. The server turns each moment into the shelter's local time, so
// every device shows the same days and shifts, wherever it is.
import time
import tzdata
import zone { LocalTime, Zone }
import ../share/shifts { Minute, minute_of }

// Every time is logged to the minute, so what a screen shows is just what's saved, and a time that
// someone types can't clash with another over seconds that they can't see.
pub fn to_minute(moment: Moment) -> Moment { moment.round_down(1m) }

pub type Calendar { zone: Zone, pub readonly now: Moment }

// Until staff choose a zone, the shelter is on UTC.
pub fn Calendar.new(zone_name: Text?, now: Moment) -> Calendar {
  Calendar { zone: tzdata.load(zone_name else "UTC") else Zone.new_utc(), now: to_minute(now) }
}

pub fn Calendar.local(self, moment: Moment) -> LocalTime { @zone.to_local(moment) }

pub fn Calendar.today(self) -> time.Date { @local(@now).date }

// What the shelter's clock shows. Shifts go by this, whatever the zone.
pub data ClockFace { date: time.Date, minute: Minute }

pub ClockFace is Ordered

// The latest time that the clock has shown. That isn't the present just after the clocks go back.
pub fn Calendar.furthest(self) -> ClockFace {
  change = @zone.previous_change(@now + 1m) else @now
  max(@face_at(@now), @face_at(change - 1m))
}

fn Calendar.face_at(self, moment: Moment) -> ClockFace {
  local = @local(moment)
  ClockFace { date: local.date, minute: minute_of(local.time) }
}

// This is never negative, even if the server's clock has been set back.
pub fn Calendar.time_since(self, moment: Moment) -> Duration { max(@now - moment, 0s) }

pub fn Calendar.start_of(self, day: time.Date) -> Moment { @zone.start_of_day(day) }

// A date from an address may be anything. There's nothing to show after today or before 1970.
pub fn Calendar.day_or_today(self, date: time.Date?) -> time.Date {
  max(min(date else @today(), @today()), time.date(Moment.epoch()))
}

pub fn Calendar.days_ago(self, count: Int) -> time.Date { days_after(@today(), -count) }

pub fn days_after(day: time.Date, count: Int) -> time.Date {
  day.plus_days(count) else panic("the shelter's dates are far from the calendar's ends")
}

// Hour 24 is the end of the day.
pub fn Calendar.at_hour(self, day: time.Date, hour: Int) -> Moment {
  clock = time.TimeOfDay.of(hour, 0, 0) else return @start_of(days_after(day, 1))
  @readings(LocalTime { date: day, time: clock })[0]
}

// What a typed time could mean, earliest first. When the clocks go back, a time comes twice, but
// if it's the one that's already `saved`, it means that.
pub fn Calendar.readings(self, local: LocalTime, saved: Moment? = none) -> List<Moment> {
  match @zone.to_moment(local) {
    :ambiguous(first, _) if first == saved => [first]
    :ambiguous(_, second) if second == saved => [second]
    :ambiguous(first, second) => [to_minute(first), to_minute(second)]
    :unique(moment) | :skipped(_, moment) => [to_minute(moment)]
  }
}

test "a time that comes twice isn't moved by being typed again" {
  second = time.parse("2027-11-07T06:30:00Z") else never
  new_york = Calendar("America/New_York", second)
  half_past_one = new_york.local(second)
  saved = each(second - 1h, second)
  expect new_york.readings(half_past_one, saved) == [saved]
  expect new_york.readings(half_past_one) == [second - 1h, second]
}
