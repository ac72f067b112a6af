// The changes that can be made to the log. Each checks first, and refuses in words that the person
// will understand. `State.rules` stands behind them.
import calls
import server/backend { Tx }
import ../share/levels { covers, Level }
import ../share/moods { Mood }
import ../share/overdue { assumed_length, is_overdue }
import ./access
import ./account { name_of }
import ./calendar { to_minute }
import ./clashes
import ./dog { Dog, Handling, Remark }
import ./lapses { may_handle }
import ./outing { Correction, Entry, Finding, Outing, Reason, Return, most_corrections }
import ./roles { Role }
import ./state { State }

// A longer walk probably has a wrong date, and would hide a long wait.
const longest_typed = 4h

// Logs the dog as out with the caller, from now.
pub fn take_out(edit db: State, edit tx: Tx, dog_id: Str) -> Text {
  // The clocks are worked out from the log, so a refusal leaves them all running.
  claim if fails { identical(db, old db) }

  // A person takes out one dog at a time, and is only refused for a reason.
  spec entry = Entry { out_at: to_minute(old tx.now) }
  claim succeeds
    == (has_no_dog_out(old db, old tx.user_id)
      and may_log(old db, old tx.now, dog_id, old tx.user_id, entry))
  claim if succeeds { is_logged(db, result, dog_id, old tx.user_id, entry) }

  (walker_id, now) = (copy tx.user_id, to_minute(tx.now))
  if db.outings.count_by(it => it.open_with, walker_id) > 0 {
    fail calls.invalid("You already have a dog out. Log that one back first.")
  }

  add(edit db, edit tx, dog_id, walker_id, Entry { out_at: now })
}

pub fn add(edit db: State, edit tx: Tx, dog_id: Str, walker_id: Str, original: Entry) -> Text {
  claim succeeds
    == (may_log(old db, old tx.now, dog_id, walker_id, original)
      and may_last(old tx.role, original, none))
  claim if fails {
    identical(db, old db)
  } else {
    is_logged(db, result, dog_id, walker_id, original)
  }

  logged_at = to_minute(tx.now)
  insert(edit db, edit tx, Outing { dog_id, walker_id, logged_by: tx.user_id, logged_at, original })
}

pub fn insert(edit db: State, edit tx: Tx, take outing: Outing) -> Text {
  dog = dog_with(db, outing.dog_id)
  if outing.standing() is some(entry) {
    if entry.back is none {
      check_may_take(dog, db.clearance_of(outing.walker_id).latest())
    }

    check_times(dog, entry, tx.now)
    check_was_cleared(db, dog, outing.walker_id, entry.out_at)
    check_no_lapse(db, dog, outing.walker_id, entry, none)
    check_length(tx, entry, none)
  }

  id = tx.new_id()
  if db.outings.has(id) { panic("a new id is never in use") }
  save(edit db, id, outing)
  id
}

pub fn bring_back(edit db: State, tx: Tx, id: Str, outing: Outing, mood: Mood, note: Remark) {
  // A dog that's out can always be logged back, whatever has happened to it or its walker since.
  claim if clashes.is_free(old db, id, outing.dog_id, outing.original) {
    succeeds == outing.is_open()
  }

  spec back = Return { at: max(to_minute(tx.now), outing.original.out_at), mood, note }
  claim if fails { identical(db, old db) } else { db.outings.row(id)?.standing()?.back == back }

  if not outing.is_open() { fail calls.invalid("That outing has already been ended.") }
  out_at = outing.original.out_at
  original = Entry { out_at, back: Return { at: max(to_minute(tx.now), out_at), mood, note } }
  save(edit db, id, Outing { ..outing, original, returned_by: tx.user_id })
}

// The caller has seen the dog in its kennel.
pub fn mark_found(edit db: State, tx: Tx, id: Str, outing: Outing) {
  // It works from two hours on, whatever has happened to the dog or its walker since.
  claim if clashes.is_free(old db, id, outing.dog_id, outing.original) {
    succeeds == (outing.is_open() and to_minute(tx.now) - outing.original.out_at >= 2h)
  }

  spec assumed = Return { at: outing.original.out_at + 30m, mood: none, note: "" }
  claim if fails { identical(db, old db) } else { db.outings.row(id)?.standing()?.back == assumed }

  if not outing.is_open() { fail calls.invalid("That outing has already been ended.") }
  (out_at, now) = (outing.original.out_at, to_minute(tx.now))
  if not is_overdue(now - out_at) {
    fail calls.invalid("For its first two hours, only its walker or staff can end an outing.")
  }

  original = Entry { out_at, back: Return { at: out_at + assumed_length, mood: none, note: "" } }
  save(edit db, id, Outing { ..outing, original, found: Finding { by: tx.user_id, at: now } })
}

// With no entry, this strikes the outing out.
pub fn correct(edit db: State, tx: Tx, id: Str, outing: Outing, entry: Entry?, reason: Reason) {
  claim succeeds
    == (entry is not some(corrected)
      or (may_move(old db, tx.now, id, outing, corrected)
        and may_last(tx.role, corrected, outing.standing())))
  claim if fails {
    identical(db, old db)
  } else {
    db.outings.row(id) is some(saved) and saved.standing() == entry
  }

  if entry is some(corrected) {
    dog = dog_with(db, outing.dog_id)
    check_times(dog, corrected, tx.now)
    if corrected.out_at != outing.standing()?.out_at {
      check_was_cleared(db, dog, outing.walker_id, corrected.out_at)
    }

    check_no_lapse(db, dog, outing.walker_id, corrected, outing.standing())
    check_length(tx, corrected, outing.standing())
  }

  correction = Correction { by: tx.user_id, at: to_minute(tx.now), reason, entry }
  save(edit db, id, outing.with_correction(correction))
}

fn dog_with(db: State, id: Str) -> Dog {
  db.dogs.get(id) else fail calls.not_found("There's no such dog.")
}

fn check_may_take(dog: Dog, clearance: Level?) {
  (name, Handling { level, is_resting }) = (dog.name, dog.handling.latest())
  if dog.left_at is not none { fail calls.invalid("{name} has left the shelter.") }
  if not covers(clearance, level) {
    fail calls.forbidden("{name} needs a walker who is cleared for {level.label} dogs.")
  }

  if is_resting {
    fail calls.invalid("{name} is on kennel rest, and can't go out.")
  }
}

fn check_times(dog: Dog, entry: Entry, now: Moment) {
  end = entry.back?.at else entry.out_at
  if end > now { fail calls.invalid("That time hasn't come yet.") }
  if entry.out_at < dog.arrived_at { fail calls.invalid("{dog.name} hadn't arrived by then.") }
  if end > (dog.left_at else end) {
    fail calls.invalid("{dog.name} had left the shelter by then.")
  }
}

fn check_was_cleared(db: State, dog: Dog, walker_id: Str, at: Moment) {
  handling = dog.handling.at(at)
  if not covers(db.clearance_of(walker_id).at(at), handling.level) {
    walker = name_of(db, walker_id)
    fail calls.forbidden("{walker} wasn't cleared for {handling.level.label} dogs at that time.")
  }

  if handling.is_resting {
    fail calls.invalid("{dog.name} was on kennel rest at that time.")
  }
}

fn check_no_lapse(db: State, dog: Dog, walker_id: Str, entry: Entry, was: Entry?) {
  lapse = lapses.find(db.clearance_of(walker_id), dog.handling, entry, was) else return
  Handling { level, is_resting } = dog.handling.at(lapse)
  if is_resting {
    fail calls.invalid("{dog.name} was on kennel rest during that time.")
  }

  walker = name_of(db, walker_id)
  fail calls.forbidden("{walker} wasn't cleared for {level.label} dogs during that time.")
}

// A long walk that's already in the log can still be shortened, or given a new mood or note.
fn check_length(tx: Tx, entry: Entry, was: Entry?) {
  back = entry.back else return
  length = back.at - entry.out_at
  if length <= longest_typed or access.may_type_any_length(tx) { return }
  if was is some(before) and before.back is some(end) {
    if before.out_at <= entry.out_at and back.at <= end.at { return }
  }

  shown = "{length / 1h}h {(length / 1m % 60).zero_pad(2)}m"
  fail calls.invalid(
    "That walk would last {shown}, which is over {longest_typed / 1h} hours. Check the dates, or ask staff to enter it."
  )
}

// Every change to the log ends here.
fn save(edit db: State, id: Str, take outing: Outing) {
  if outing.standing() is not none and outing.corrections.size > most_corrections {
    fail calls.invalid(
      "That outing has been corrected {most_corrections} times. Strike it out and add it again."
    )
  }

  if outing.standing() is some(entry)
      and clashes.find(db, id, outing.dog_id, entry) is some(other) {
    (dog, walker) = (dog_with(db, outing.dog_id).name, name_of(db, other.walker_id))
    if other.is_open() { fail calls.invalid("{dog} is already out with {walker}.") }
    fail calls.invalid("{dog} was out with {walker} during that time.")
  }

  db.outings.put(id, outing)
}

// ## What's accepted
// A log that refused everything would keep `State.rules` too. The large definitions are `opaque`,
// since they'd only slow down the proofs in privacy.stet.

spec fn may_log(db: State, now: Moment, dog_id: Str, walker_id: Str, entry: Entry) -> Bool {
  opaque
  dog = db.dogs.row(dog_id) else return false
  clearance = db.clearance_of(walker_id)
  is_within_stay(dog, entry, now)
    and may_handle(clearance.at(entry.out_at), dog.handling.at(entry.out_at))
    and (entry.back is not none or may_handle(clearance.latest(), dog.handling.latest()))
    and lapses.adds_none(clearance, dog.handling, entry, none)
    and every id: Text {
      if db.outings.row(id) is some(other) and other.dog_id == dog_id { not other.overlaps(entry) }
    }
}

// The walker is only judged again for a new start, and for time that the outing didn't have.
spec fn may_move(db: State, now: Moment, id: Str, outing: Outing, entry: Entry) -> Bool {
  opaque
  dog = db.dogs.row(outing.dog_id) else return false
  clearance = db.clearance_of(outing.walker_id)
  outing.corrections.size < most_corrections
    and is_within_stay(dog, entry, now)
    and (outing.standing()?.out_at == entry.out_at
      or may_handle(clearance.at(entry.out_at), dog.handling.at(entry.out_at)))
    and lapses.adds_none(clearance, dog.handling, entry, outing.standing())
    and clashes.is_free(db, id, outing.dog_id, entry)
}

// A volunteer is only refused if the walk is over four hours long and has a moment that's new.
spec fn may_last(role: Int, entry: Entry, was: Entry?) -> Bool {
  opaque
  back = entry.back else return true
  role >= Role.staff.rank() or back.at - entry.out_at <= 4h or every moment: Moment {
    if entry.out_at <= moment < back.at {
      was is some(before) and before.back is some(end) and before.out_at <= moment < end.at
    }
  }
}

spec fn is_within_stay(dog: Dog, entry: Entry, now: Moment) -> Bool {
  dog.arrived_at <= entry.out_at <= now and match entry.back {
    some(back) => back.at <= now and (dog.left_at is not some(left_at) or back.at <= left_at)
    none => dog.left_at is none
  }
}

spec fn has_no_dog_out(db: State, walker_id: Str) -> Bool {
  every id: Text {
    if db.outings.row(id) is some(outing) and outing.walker_id == walker_id { not outing.is_open() }
  }
}

spec fn is_logged(db: State, id: Str, dog_id: Str, walker_id: Str, entry: Entry) -> Bool {
  db.outings.row(id) is some(outing)
    and outing.dog_id == dog_id
    and outing.walker_id == walker_id
    and outing.standing() == entry
}
