// The words at the top of the report on shifts.
import locale
import ../../share/shifts { UsualShift }
import ../../src/coverage { Slot }

// "Tuesday evenings", or for a name of the shelter's own, which may have no plural, "Tuesday Early
// shifts".
pub fn name_of(slot: Slot) -> Text {
  weekday = locale.weekday_name(slot.weekday)
  usual = UsualShift.all.first_where(it => it.label == slot.name)
    else return "{weekday} {slot.name} shifts"
  "{weekday} {usual.name}s"
}

pub fn gap_count(slot: Slot) -> Int { slot.sittings.count(it => not it.stranded.is_empty()) }

// A sitting only counts if it was open, and the shelter had a difficult dog then.
pub fn sitting_count(slot: Slot) -> Int { slot.sittings.count(it => it.has_difficult_dogs) }

// The shifts that left a gap most often come first, and of those, the ones that stranded most dogs.
pub fn worst_first(slots: [Slot]) -> List<Slot> {
  slots.sorted_by(slot => (-gap_count(slot), -slot.sittings.sum(it => it.stranded.size)))
}

pub fn headline(slots: [Slot]) -> Text {
  if slots.is_empty() { return "There are no shifts in today's timetable" }
  if slots.all(slot => sitting_count(slot) == 0) {
    was_any_closed = slots.any(slot => slot.sittings.any(it => it.closed_for is not none))
    shift: Str = if was_any_closed { "open shift" } else { "shift" }
    return "No {shift} has had a difficult dog to walk yet"
  }

  ranked = worst_first(slots)
  most = gap_count(ranked[0])
  if most == 0 {
    return "Every shift had a qualified walker for the difficult dogs"
  }

  if most == 1 {
    return "No shift has left difficult dogs without a qualified walker twice"
  }

  names = ranked[..min(ranked.size, 2)].filter(slot => gap_count(slot) == most).map(name_of)
  "{locale.list(names)} keep leaving difficult dogs without a qualified walker"
}

pub fn standfirst(slots: [Slot]) -> Text {
  (gaps, sittings) = (slots.sum(gap_count), slots.sum(sitting_count))
  if sittings == 0 {
    return "A shift appears here once it's over, if an Amber or Red dog was in the kennels."
  }

  total = "In {gaps} of the last {sittings.with_noun("shift", "shifts")}"
  recurring = slots.count(slot => gap_count(slot) >= 2)
  pattern = if recurring < 2 {
    ""
  } else {
    " It has happened more than once on {recurring} of the week's shifts."
  }

  "{total}, an Amber or Red dog stayed in because nobody there was cleared for it.{pattern}"
}
