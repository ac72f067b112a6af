// Who may see and do what. Queries and mutations get their rows from these functions, and don't
// test the user themselves.
import calls
import server/backend { Staff }
import ./dog { Dog }
import ./state { State }

// ## Dogs

// Every dog that the shelter has had, by id.
pub fn all_dogs(db: State, _: Staff) -> Map<Text, Dog> { db.dogs.all().to_map() }

pub fn dog_to_change(db: State, _: Staff, id: Str) -> Dog {
  db.dogs.get(id) else fail calls.not_found("There's no such dog.")
}
