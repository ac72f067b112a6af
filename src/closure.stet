// Whether a date is closed to volunteers, as it's saved.

// A form shows the message that follows the `where`.
pub type ClosingReason = Text
  where not it.is_blank() and it.char_count() <= 60, "Enter a reason of up to 60 characters."

// A shift that was left as it was when its date was closed or reopened, since it had begun.
pub data Unchanged { shift_id: Text, reason: ClosingReason? }

// With no reason, the date is open. Its shifts follow it, even ones that are added later, unless
// they're in `unchanged`.
pub data Closure { reason: ClosingReason? = none, unchanged: List<Unchanged> = [] }

// Why this shift is closed, or none if it's open.
pub fn Closure.reason_for(self, shift_id: Str) -> ClosingReason? {
  // The rules and the code both call this, so only these claims would notice a mistake in it.
  claim if @unchanged.all(it => it.shift_id != shift_id) { result == @reason }
  claim if @unchanged.any(it => it.shift_id == shift_id) {
    any it in @unchanged { it.shift_id == shift_id and it.reason == result }
  }

  if @unchanged.first_where(it => it.shift_id == shift_id) is some(shift) { return shift.reason }
  @reason
}
