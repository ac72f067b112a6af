// An outing that has been open for too long.

// After this long, someone has probably forgotten to log the dog back. It would then look as if it
// were still having a lovely time, while it waits in its kennel.
pub fn is_overdue(length: Duration) -> Bool { length >= 2h }

// If the dog is then found there, nobody knows when it came back, so its outing lasts this long.
pub const assumed_length = 30m
