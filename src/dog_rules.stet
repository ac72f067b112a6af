// The rules for the list of dogs.
import server/saved_state { Tx }
import ./calendar { to_minute }
import ./dog { Dog }
import ./state { State, is_by_staff }

// Past walks and shifts are judged by a dog's level and rest, so even staff can only change those
// from this minute on.
pub fn check_dogs(before: State, after: State, edit tx: Tx) {
  (is_staff, minute) = (is_by_staff(tx), to_minute(tx.now))

  only_staff_edit_dogs = after.dogs.all_changes(before.dogs, (_, _, _) => is_staff)
  kept_dogs = tx.keeps_rule("only staff change a dog's details", only_staff_edit_dogs)
  proved require kept_dogs

  dogs_follow = after.dogs.all_changes(before.dogs, (id, previous, changed) => {
    before.is_made_up(id) or keeps_dog(previous, changed, tx.user_id, minute)
  })

  kept_past_dogs = tx.keeps_rule("a dog's past is never rewritten", dogs_follow)
  proved require kept_past_dogs
}

// Taking back "adopted or moved" is the one change that reaches into a dog's past.
fn keeps_dog(previous: Dog?, changed: Dog?, by: Str, minute: Moment) -> Bool {
  dog = changed else return false
  was = previous else return dog.arrived_at == minute
  dog.arrived_at == was.arrived_at
    and dog.handling.follows(was.handling, by, minute)
    and (dog.left_at is none or dog.left_at == (was.left_at else minute))
}
