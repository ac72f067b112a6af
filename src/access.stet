// Who may see and do what. Queries and mutations get their rows from these functions, and don't
// test the user themselves.
import calls
import server/backend { Staff }
import ./dog { Dog }
import ./state { State, UserName }

// ## Dogs

// Every dog that the shelter has had, by id.
pub fn all_dogs(db: State, _: Staff) -> Map<Text, Dog> { db.dogs.all().to_map() }

pub fn dog_to_change(db: State, _: Staff, id: Str) -> Dog {
  db.dogs.get(id) else fail calls.not_found("There's no such dog.")
}

// ## People

// Everyone's name, by id.
pub fn people(db: State, _: Staff) -> Map<Text, UserName> { db.names.all().to_map() }

// Returns their name.
pub fn person(db: State, _: Staff, id: Str) -> Text {
  db.names.get(id) else fail calls.not_found("There's no such volunteer.")
}
