// The shelter's clock and calendar.

// Every time is logged to the minute, so what a screen shows is just what's saved, and a time that
// someone types can't clash with another over seconds that they can't see.
pub fn to_minute(moment: Moment) -> Moment { moment.round_down(1m) }
