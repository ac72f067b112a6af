// Who may see and do what. Queries and mutations get their rows from these functions, and don't
// test the user themselves.
import calls
import time { Date }
import server/backend { Staff, Tx, User }
import server/private_rows
import ./dog { Dog }
import ./history { History }
import ./outing { Outing }
import ./places { Places }
import ./roles { Role }
import ./state { Note, State, UserName }
import ./stay { Stay, Walk }

// Someone who may see the dogs and the log. Only this module can make one, so a query can't skip
// the check.
pub check Viewer { pub readonly id: Text, pub readonly is_staff: Bool }

// Anyone can create an account, so it takes a clearance or a job on the staff to see anything.
pub fn find_viewer(db: State, user: User) -> Viewer? {
  claim (result is none)
    == (user.role < Role.staff.rank() and db.clearance_of(user.id).latest() is none)
  claim if result is some(found) {
    found.id == user.id and found.is_staff == (user.role >= Role.staff.rank())
  }

  is_staff = user.role >= Role.staff.rank()
  if not is_staff and db.clearance_of(user.id).latest() is none { return none }
  Viewer { id: user.id, is_staff }
}

pub fn viewer(db: State, user: User) -> Viewer {
  find_viewer(db, user)
    else fail calls.forbidden("The coordinator hasn't cleared you to walk dogs.")
}

// ## Dogs

pub fn dog(db: State, _: Viewer, id: Str) -> Dog {
  db.dogs.get(id) else fail calls.not_found("There's no such dog.")
}

pub fn stay(db: State, viewer: Viewer, id: Str) -> Stay { stay_of(db, id, dog(db, viewer, id)) }

// The dogs who were in the shelter at any time from `since` on.
pub fn stays(db: State, _: Viewer, since: Moment) -> List<Stay> {
  // No dog that's in the shelter is overlooked.
  claim every id: Text {
    if db.dogs.row(id) is some(saved) and saved.left_at is none {
      any found in result { found.id == id }
    }
  }

  claim every found in result {
    db.dogs.row(found.id) == found.dog and follows_the_log(db, found)
  }

  db.dogs.all()
    .to_list()
    .filter(((_, dog)) => dog.left_at is not some(left_at) or left_at > since)
    .map(((id, dog)) => stay_of(db, id, dog))
}

// The dogs who are in the shelter now, by id.
pub fn dogs_here(db: State, _: Viewer) -> List<(Text, Dog)> {
  db.dogs.all().to_list().filter(((_, dog)) => dog.left_at is none)
}

// Anyone may see the dog that they have out, even if they've since lost their clearance.
pub fn dog_out_with(db: State, user: User) -> Stay? {
  open = db.outings.all_with_key(it => it.open_with, user.id).values()
  dog_id = (try open.first()).dog_id
  stay_of(db, dog_id, try db.dogs.get(dog_id))
}

fn stay_of(db: State, id: Str, take dog: Dog) -> Stay {
  claim result.id == id and result.dog == old dog and follows_the_log(db, result)

  Stay(id, dog, db.outings.all_with_key(it => it.dog, id).to_list())
}

// The stay has each of the dog's outings as it was last corrected, and no other dog's.
spec fn follows_the_log(db: State, found: Stay) -> Bool {
  every id: Text {
    if db.outings.row(id) is some(saved)
        and saved.dog_id == found.id
        and saved.standing() is some(entry) {
      found.walks.has(Walk { id, walker_id: saved.walker_id, entry })
    }
  }
    and every walk in found.walks {
      db.outings.row(walk.id) is some(saved)
        and saved.dog_id == found.id
        and saved.walker_id == walk.walker_id
        and saved.standing() == walk.entry
    }
}

// Every dog that the shelter has had, by id.
pub fn all_dogs(db: State, _: Staff) -> Map<Text, Dog> { db.dogs.all().to_map() }

pub fn dog_to_change(db: State, _: Staff, id: Str) -> Dog {
  db.dogs.get(id) else fail calls.not_found("There's no such dog.")
}

// ## Outings

pub fn outing(db: State, _: Viewer, id: Str) -> Outing {
  db.outings.get(id) else fail calls.not_found("There's no such outing.")
}

pub fn outings_of(db: State, _: Viewer, dog_id: Str) -> List<(Text, Outing)> {
  db.outings.all_with_key(it => it.dog, dog_id).to_list()
}

// The outings that began from `from` until just before `to`, earliest first.
pub fn outings_between(db: State, _: Viewer, from: Moment, to: Moment) -> List<(Text, Outing)> {
  db.outings.all_by(it => it.began).from(from).before(to).to_list()
}

pub fn outing_to_change(db: State, tx: Tx, id: Str) -> Outing {
  outing = db.outings.get(id) else fail calls.not_found("There's no such outing.")
  if not may_change(db, tx.user_id, tx.role >= Role.staff.rank(), outing) {
    fail calls.forbidden("Only staff, or its walker while they're cleared, can change an outing.")
  }

  outing
}

// A walker who loses their clearance can finish the outing that they're on, and no more.
pub fn may_change(db: State, user_id: Str, is_staff: Bool, outing: Outing) -> Bool {
  is_cleared = db.clearance_of(user_id).latest() is not none
  is_staff or (outing.walker_id == user_id and (is_cleared or outing.is_open()))
}

// Staff may enter a day trip or a sleepover.
pub fn may_type_any_length(tx: Tx) -> Bool { tx.role >= Role.staff.rank() }

// The ids and names of those whom the viewer may log an outing for. A past walk goes by the
// clearance of its own time, so that's anyone who has ever had one.
pub fn others_to_log_for(db: State, viewer: Viewer) -> List<(Text, UserName)> {
  if not viewer.is_staff { return [] }
  db.names.all().to_list().filter(((id, _)) => {
    History { first, changes } = db.clearance_of(id)
    id != viewer.id and (first is not none or changes.any(change => change.value is not none))
  })
}

pub fn walker_to_log_for(db: State, tx: Tx, id: Str) -> Text {
  if id != tx.user_id and tx.role < Role.staff.rank() {
    fail calls.forbidden("Only staff can log an outing for someone else.")
  }

  if not db.names.has(id) { fail calls.not_found("There's no such volunteer.") }
  id
}

// ## The rota

// Everyone's places from this date on, by id. A volunteer may only be sent their own, and a count.
pub fn places_from(db: State, _: Viewer, date: Date) -> List<(Text, Places)> {
  db.sign_ups.all().to_list().map(((id, places)) => (copy id, places.since(date.day_number())))
}

pub fn only_for_staff<T>(viewer: Viewer, take details: T) -> T? {
  if viewer.is_staff { details } else { none }
}

// Returns their id. With none asked for, it's the caller's.
pub fn person_to_sign_up(db: State, tx: Tx, _: Viewer, asked_for: Text?) -> Text {
  id = asked_for else tx.user_id
  if id != tx.user_id and tx.role < Role.staff.rank() {
    fail calls.forbidden("Only staff can change someone else's shifts.")
  }

  name = db.names.get(id) else fail calls.not_found("There's no such volunteer.")
  if db.clearance_of(id).latest() is none {
    fail calls.invalid("{name} isn't cleared to walk dogs.")
  }

  if tx.members.get(id)?.disabled == true { fail calls.invalid("{name}'s account is disabled.") }
  id
}

// ## People

// Everyone's name, by id.
pub fn people(db: State, _: Staff) -> Map<Text, UserName> { db.names.all().to_map() }

// Returns their name.
pub fn person(db: State, _: Staff, id: Str) -> Text {
  db.names.get(id) else fail calls.not_found("There's no such volunteer.")
}

// Notes belong to the staff as a whole, and not to whoever wrote them.
pub const notes_owner = "staff"

// This is the only way to look inside a note, as main.stet claims, and it takes a `Staff`.
pub fn notes_about(db: State, _: Staff, person_id: Str) -> List<(Text, Note)> {
  reader = private_rows.read_as(notes_owner)
  rows = db.notes.all().under(person_id).to_list()
  rows.filter_map(((key, stored)) => (copy key.1, copy (try stored.read(reader))))
}
