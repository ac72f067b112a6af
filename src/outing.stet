// An outing, as it's saved: what was first logged, and each correction since.
import ../share/moods { Mood }
import ./dog { Remark }

pub type Reason = Text
  where not it.is_blank() and it.char_count() <= 200, "Say why, in up to 200 characters."

pub data Return { at: Moment, mood: Mood?, note: Remark }

// One telling of an outing. It has no `back` while the dog is still out.
pub data Entry { out_at: Moment, back: Return? = none }
  where @back is not some(end) or @out_at <= end.at

// A correction with no entry strikes the outing out, as one that never happened. Any other
// describes a finished outing.
pub data Correction { by: Text, at: Moment, reason: Reason, entry: Entry? }
  where @entry is not some(corrected) or corrected.back is not none

// Each correction saves the whole outing again, so with no limit, a few thousand would fill a disk.
pub const most_corrections = 20

// Someone saw the dog in its kennel, though nobody had logged it back.
pub data Finding { by: Text, at: Moment }

pub data Outing {
  dog_id: Text,
  walker_id: Text,
  logged_by: Text,
  logged_at: Moment,
  original: Entry,
  corrections: List<Correction> = [],

  // Who logged the dog back. It's none for a walk that was added later, for a dog that was found,
  // and for older outings.
  returned_by: Text? = none,
  found: Finding? = none,
}

pub fn Outing.with_correction(self, correction: Correction) -> Outing {
  Outing { ..self, corrections: @corrections + [correction] }
}

// The entry that counts, which every clock and chart goes by. It's none if it was struck out.
pub fn Outing.standing(self) -> Entry? {
  claim if @corrections.is_empty() {
    result == @original
  } else {
    result == @corrections[@corrections.size - 1].entry
  }

  if @corrections.last() is some(latest) { latest.entry } else { @original }
}

// When it's listed. One that was struck out keeps its first time, so that it stays in the log.
pub fn Outing.began(self) -> Moment { @standing()?.out_at else @original.out_at }

// Whether the dog is still out.
pub fn Outing.is_open(self) -> Bool {
  claim result == (@standing() is some(entry) and entry.back is none)

  @corrections.is_empty() and @original.back is none
}

pub fn Outing.names_only_its_walker(self) -> Bool {
  @logged_by == @walker_id
    and @returned_by is none
    and @found is none
    and @corrections.all(correction => correction.by == @walker_id)
}

// Whoever logs or types a return says how it went, so one with no mood is one that nobody reported.
pub fn Entry.is_end_assumed(self) -> Bool { @back is some(back) and back.mood is none }

pub fn Entry.is_over_by(self, moment: Moment) -> Bool { @back is some(back) and back.at <= moment }

// One outing may begin in the minute that another ends.
pub fn Outing.overlaps(self, entry: Entry) -> Bool {
  // Each began before the other ended. The rules and the code both call this.
  claim result
    == (@standing() is some(own)
      and (own.back is not some(back) or entry.out_at < back.at)
      and (entry.back is not some(end) or own.out_at < end.at))

  @standing() is some(own) and not own.is_over_by(entry.out_at) and not entry.is_over_by(own.out_at)
}
