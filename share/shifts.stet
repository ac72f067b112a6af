// The shifts cover the whole day, so an early or a late walk still counts for one.

pub table Shift | from_hour: Int | to_hour: Int | label: Str  | hours: Str {
  morning       | 0              | 12           | "Morning"   | "before noon"
  afternoon     | 12             | 16           | "Afternoon" | "noon to 4"
  evening       | 16             | 24           | "Evening"   | "after 4"
}
