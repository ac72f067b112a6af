// What a weekday's shifts may be, and those that every shelter starts with.
import time { TimeOfDay }

pub const most_shifts = 6

// A form shows the message that follows the `where`.
pub type ShiftName = Text
  where not it.is_blank() and it.char_count() <= 30, "Enter a name of up to 30 characters."

// A time on the shelter's clock, in minutes from midnight. 1,440 is the end of the day.
pub type Minute = Int where 0 <= it <= 1_440

pub fn minute_of(clock: TimeOfDay) -> Minute { Int(clock.hour) * 60 + clock.minute }

// The end of the day shows as 0:00.
pub fn on_the_clock(minute: Minute) -> TimeOfDay {
  TimeOfDay.from_ms_since_midnight(minute % 1_440 * 60_000)
}

pub data Hours { from: Minute, to: Minute } where from < to

pub table UsualShift | from: Minute | to: Minute | label: ShiftName {
  morning            | 0            | 720        | "Morning"
  afternoon          | 720          | 960        | "Afternoon"
  evening            | 960          | 1_440      | "Evening"
}
