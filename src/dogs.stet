// The staff's list of dogs.
import calls { Edit, Seen }
import server/backend { Staff, Tx }
import ../share/levels { Level }
import ./access
import ./calendar { to_minute }
import ./dog { Dog, DogName, Handling, Kennel, Remark }
import ./history { History }
import ./state { State }

// What staff can edit.
pub data Details {
  name: DogName,
  kennel: Kennel,
  level: Level = :green,
  is_resting: Bool = false,
  advice: Remark = "",
}

pub data Profile { key id: Text, details: Details, has_left: Bool }

pub fn Profile.new(id: Str, saved: Dog) -> Profile {
  Handling { level, is_resting } = saved.handling.latest()
  Dog { name, kennel, advice, .. } = saved
  details = Details { name, kennel, level, is_resting, advice }
  Profile { id, details, has_left: saved.left_at is not none }
}

export query list(staff: Staff, db: State) -> List<Profile> {
  access.all_dogs(db, staff).map((id, saved) => Profile(id, saved))
}

// The dog's waiting clock starts now.
export mutation add(_: Staff, edit db: State, edit tx: Tx, details: Details) -> Text {
  Details { name, kennel, level, is_resting, advice } = details
  handling = History { first: Handling { level, is_resting } }
  id = tx.new_id()
  db.dogs.insert(id, Dog { name, kennel, advice, handling, arrived_at: to_minute(tx.now) })
  id
}

export mutation update(
  staff: Staff,
  edit db: State,
  edit tx: Tx,
  id: Text,
  change: Edit<Details>,
) -> Details {
  var saved = access.dog_to_change(db, staff, id)
  details = change.over(Profile(id, saved).details)
  (saved.name, saved.kennel, saved.advice) = (details.name, details.kennel, details.advice)
  handling = Handling { level: details.level, is_resting: details.is_resting }
  saved.handling.set(handling, to_minute(tx.now), tx.user_id)
  db.dogs.put(id, saved)
  details
}

// For a dog that's been adopted or moved. Taking this back treats the dog as never having left.
export mutation set_left(
  staff: Staff,
  edit db: State,
  edit tx: Tx,
  seen: Seen<Profile>,
  has_left: Bool,
) {
  id = seen.value.id
  var saved = access.dog_to_change(db, staff, id)
  seen.check_unchanged(Profile(id, saved))
  if has_left and db.outings.all_with_key(it => it.dog, id).values().any(it => it.is_open()) {
    fail calls.invalid("{saved.name} is out on a walk. Log that back first.")
  }

  saved.left_at = if has_left { saved.left_at else to_minute(tx.now) } else { none }
  db.dogs.put(id, saved)
}
