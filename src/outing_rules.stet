// The rules for the log. In each, `previous` is none for a new outing.
import server/saved_state { Tx }
import ../share/levels { covers }
import ./calendar { to_minute }
import ./lapses
import ./outing { Entry, Finding, Outing, most_corrections }
import ./state { State, is_by_staff }

pub fn check_who_logs(before: State, after: State, edit tx: Tx) {
  (is_staff, minute) = (is_by_staff(tx), to_minute(tx.now))

  // The one exception is finding its dog in the kennel.
  only_own_outings = after.outings.all_changes(before.outings, (_, previous, changed) => {
    is_staff
      or changed?.walker_id == tx.user_id
      or (changed is some(outing) and is_finding(previous, outing, tx.user_id, minute))
  })

  kept_own = tx.keeps_rule("only its walker or staff log an outing", only_own_outings)
  proved require kept_own

  may_find = is_staff or before.clearance_of(tx.user_id).latest() is not none
  only_team_finds = after.outings.all_changes(before.outings, (_, previous, changed) => {
    may_find or changed?.found == previous?.found
  })

  kept_finders = tx.keeps_rule("only staff or someone cleared find a dog", only_team_finds)
  proved require kept_finders
}

// Who had the dog out, and when.
pub fn check_walks(before: State, after: State, edit tx: Tx) {
  is_staff = is_by_staff(tx)

  all_cleared = after.outings.all_changes(before.outings, (_, previous, changed) => {
    changed is not some(outing) or is_cleared(after, previous, outing)
  })

  kept_cleared = tx.keeps_rule("a dog only goes out with someone cleared for it", all_cleared)
  proved require kept_cleared

  no_lapses = after.outings.all_changes(before.outings, (_, previous, changed) => {
    changed is not some(outing) or adds_no_lapse(after, previous, outing)
  })

  kept_throughout = tx.keeps_rule("a walker was cleared for all the time that's added", no_lapses)
  proved require kept_throughout

  all_short = after.outings.all_changes(before.outings, (_, previous, changed) => {
    is_staff or changed is not some(outing) or types_no_long_walk(previous, outing)
  })

  kept_short = tx.keeps_rule("only staff type in a walk of over four hours", all_short)
  proved require kept_short

  all_past = after.outings.all_changes(before.outings, (_, previous, changed) => {
    changed is not some(outing) or is_in_the_past(previous, outing, tx.now)
  })

  kept_past = tx.keeps_rule("no outing is in the future", all_past)
  proved require kept_past
}

// What the log keeps of each outing.
pub fn check_entries(before: State, after: State, edit tx: Tx) {
  minute = to_minute(tx.now)

  all_signed = after.outings.all_changes(before.outings, (_, previous, changed) => {
    outing = changed else return true
    previous is not none or is_signed(before, outing, tx.user_id, minute)
  })

  kept_signed = tx.keeps_rule("a new outing says who logged it, and when", all_signed)
  proved require kept_signed

  all_kept = after.outings.all_changes(before.outings, (_, old_outing, changed) => {
    previous = old_outing else return true
    changed is some(outing) and keeps_record(previous, outing, tx.user_id, minute)
  })

  kept_record = tx.keeps_rule("an entry is never erased or rewritten", all_kept)
  proved require kept_record

  // A strike is final, so there's always room for one.
  all_small = after.outings.all_changes(before.outings, (_, _, changed) => {
    outing = changed else return true
    outing.corrections.size <= most_corrections or outing.standing() is none
  })

  kept_small = tx.keeps_rule("an outing can't grow without end", all_small)
  proved require kept_small
}

// ## What they ask of one outing

// A walker has to have been cleared when the dog went out, even if that time is logged later or
// corrected. One who is taking a dog out has to be cleared now as well, whatever the clock says.
pub fn is_cleared(db: State, previous: Outing?, outing: Outing) -> Bool {
  entry = outing.standing() else return true
  if previous?.standing()?.out_at == entry.out_at { return true }
  dog = db.dogs.get(outing.dog_id) else return false
  clearance = db.clearance_of(outing.walker_id)
  (then, now) = (dog.handling.at(entry.out_at), dog.handling.latest())
  was_cleared = covers(clearance.at(entry.out_at), then.level) and not then.is_resting
  is_still_cleared = covers(clearance.latest(), now.level) and not now.is_resting
  was_cleared and (entry.back is not none or is_still_cleared)
}

// Nor may a walk be added, or made longer, so that it covers any later time when they weren't.
pub fn adds_no_lapse(db: State, previous: Outing?, outing: Outing) -> Bool {
  entry = outing.standing() else return true
  dog = db.dogs.get(outing.dog_id) else return true  // `is_cleared` refuses that.
  lapses.find(db.clearance_of(outing.walker_id), dog.handling, entry, previous?.standing()) is none
}

// Times that are typed in, for a new walk or a correction, span at most four hours, unless they lie
// within the finished walk that they replace.
fn types_no_long_walk(previous: Outing?, outing: Outing) -> Bool {
  if previous is not none and outing.corrections.is_empty() { return true }
  entry = outing.standing() else return true
  back = entry.back else return true
  back.at - entry.out_at <= 4h
    or (previous?.standing() is some(was)
      and was.out_at <= entry.out_at
      and was.back is some(end)
      and back.at <= end.at)
}

// A new outing says who really logged it and when, and nobody has found its dog or corrected it
// yet. One in the sample names nobody but its made-up walker.
fn is_signed(before: State, outing: Outing, user_id: Str, minute: Moment) -> Bool {
  is_own = outing.logged_by == user_id
    and outing.logged_at == minute
    and outing.returned_by is none
    and outing.found is none
    and not outing.original.is_end_assumed()
    and outing.corrections.is_empty()
  is_own or (before.is_made_up(outing.walker_id) and outing.names_only_its_walker())
}

// All that can happen to an outing is that the dog is logged back or found, or that a correction is
// added. Each says who really did it and when, and only finding assumes an end. A strike is final.
fn keeps_record(previous: Outing, outing: Outing, user_id: Str, minute: Moment) -> Bool {
  is_logged_back = previous.is_open()
    and outing.original.out_at == previous.original.out_at
    and outing.original.back?.at == max(minute, previous.original.out_at)
    and not outing.original.is_end_assumed()
    and outing == Outing { ..previous, original: outing.original, returned_by: user_id }
  is_corrected = outing.corrections.last() is some(latest)
    and latest.by == user_id
    and latest.at == minute
    and latest.entry?.is_end_assumed() != true
    and previous.standing() is not none
    and outing == Outing { ..previous, corrections: previous.corrections + [latest] }
  is_logged_back or is_corrected or is_finding(previous, outing, user_id, minute)
}

// Finding a dog ends an outing that has been open for two hours, 30 minutes after it began, and
// changes nothing else. The figures are spelled out, so that a slip in the code's own would show.
fn is_finding(previous: Outing?, outing: Outing, user_id: Str, minute: Moment) -> Bool {
  open = previous else return false
  Entry { out_at, back } = outing.original
  open.is_open()
    and out_at == open.original.out_at
    and minute - out_at >= 2h
    and back is some(end)
    and end.at - out_at == 30m
    and end.mood is none
    and end.note.is_empty()
    and outing
      == Outing { ..open, original: outing.original, found: Finding { by: user_id, at: minute } }
}

// If the clock has been set back since a dog went out, it can still be logged back at that minute.
fn is_in_the_past(previous: Outing?, outing: Outing, now: Moment) -> Bool {
  entry = outing.standing() else return true
  latest = max(now, previous?.original.out_at else now)
  (entry.back?.at else entry.out_at) <= latest
}
