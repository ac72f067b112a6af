// A lapse is a moment in a finished outing at which its walker couldn't have taken the dog out.
// Someone whose dog is out can always log it back, so the log may have lapses. But nobody may type
// one in, or an old walk could be stretched to wipe the clock of a dog that they may not take.
import ../share/levels { covers, Level }
import ./dog { Handling }
import ./history { History }
import ./outing { Entry }

// Returns a lapse in `entry` that the outing didn't have when it stood as `was`.
pub fn find(
  clearance: History<Level?>,
  handling: History<Handling>,
  entry: Entry,
  was: Entry?,
) -> Moment? {
  claim (result is none) == adds_none(clearance, handling, entry, was)
  claim if result is some(lapse) { is_new_lapse(clearance, handling, entry, was, lapse) }

  back = try entry.back

  // A lapse can only begin where the new time does, or where staff changed something.
  starts: List<Moment> = [entry.out_at, was?.back?.at else entry.out_at]
  turns = starts + clearance.changes.map(it => it.since) + handling.changes.map(it => it.since)
  prove every moment: Moment {
    if is_new_lapse(clearance, handling, entry, was, moment) {
      any turn in turns { is_new_lapse(clearance, handling, entry, was, turn) }
    }
  } by {
    if is_new_lapse(clearance, handling, entry, was, moment) {
      latest = last_turn(turns, moment, entry.out_at)
      clearance.holds_between(latest, moment)
      handling.holds_between(latest, moment)
      prove is_new_lapse(clearance, handling, entry, was, latest)
    }
  }

  turns.first_where(moment => {
    Handling { level, is_resting } = handling.at(moment)
    is_new = was is not some(before) or moment < before.out_at or before.is_over_by(moment)
    is_barred = is_resting or not covers(clearance.at(moment), level)
    entry.out_at <= moment < back.at and is_new and is_barred
  })
}

pub spec fn adds_none(
  clearance: History<Level?>,
  handling: History<Handling>,
  entry: Entry,
  was: Entry?,
) -> Bool {
  every moment: Moment { not is_new_lapse(clearance, handling, entry, was, moment) }
}

spec fn is_new_lapse(
  clearance: History<Level?>,
  handling: History<Handling>,
  entry: Entry,
  was: Entry?,
  moment: Moment,
) -> Bool {
  entry.back is not none
    and has_dog_out(entry, moment)
    and not (was is some(before) and has_dog_out(before, moment))
    and not may_handle(clearance.at(moment), handling.at(moment))
}

spec fn has_dog_out(entry: Entry, moment: Moment) -> Bool {
  entry.out_at <= moment and (entry.back is not some(back) or moment < back.at)
}

pub spec fn may_handle(clearance: Level?, handling: Handling) -> Bool {
  covers(clearance, handling.level) and not handling.is_resting
}

spec fn last_turn(turns: [Moment], by: Moment, first: Moment) -> Moment {
  claim if first <= by { first <= result <= by }
  claim result == first or turns.has(result)
  claim every turn in turns { not (result < turn <= by) }

  max(first, turns.filter(turn => turn <= by).max() else first)
}
