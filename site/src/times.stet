// How times and lengths of time are written. The server has already made them the shelter's.
import locale
import time
import zone { LocalTime }
import ../../share/shifts { Hours, Minute, on_the_clock }

pub fn clock(local: LocalTime) -> Text { locale.time(local.time) }

pub fn day(date: time.Date) -> Text {
  "{locale.weekday_name(date.weekday(), short: true)}, {locale.date(date, :month_and_day)}"
}

pub fn day_and_clock(local: LocalTime) -> Text { "{day(local.date)}, {clock(local)}" }

pub fn weekday_and_clock(local: LocalTime) -> Text {
  "{locale.weekday_name(local.date.weekday(), short: true)} {clock(local)}"
}

// A shift's hours, such as "9:00 AM to noon".
pub fn hours(span: Hours) -> Text { "{minute(span.from)} to {minute(span.to)}" }

fn minute(of_day: Minute) -> Text {
  match of_day {
    0 | 1_440 => "midnight"
    720 => "noon"
    else => locale.time(on_the_clock(of_day))
  }
}

// This follows an outing's times, wherever they're written.
pub fn end_caveat(is_assumed: Bool) -> Str {
  if is_assumed { " (end assumed)" } else { "" }
}

// Long waits stay in hours, so that any two can be compared at a glance.
pub fn short(length: Duration) -> Text {
  (hours, minutes) = (length / 1h, length / 1m % 60)
  if hours == 0 { "{minutes}m" } else { "{hours}h {minutes.zero_pad(2)}m" }
}

// This rounds down, so a headline never overstates.
pub fn in_words(length: Duration) -> Text {
  if length < 2h { (length / 1m).with_noun("minute", "minutes") } else { "{length / 1h} hours" }
}

expect [0s, 59m, 60m, 4265m].map(short) == ["0m", "59m", "1h 00m", "71h 05m"]
expect [1m, 119m, 2h, 4319m].map(in_words) == ["1 minute", "119 minutes", "2 hours", "71 hours"]
