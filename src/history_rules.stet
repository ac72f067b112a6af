// What `State.rules` asks of each clearance or dog that's added, changed or removed. Past walks and
// shifts are judged by these, so even staff can only change them from `minute` on.
import ./dog { Dog }
import ./state { State }

// A clearance goes when an invitation is withdrawn, if no walk depends on it.
pub fn keeps_clearance(before: State, after: State, id: Str, by: Str, minute: Moment) -> Bool {
  history = after.clearances.get(id) else return not after.has_outings(id)
  history.follows(before.clearance_of(id), by, minute)
}

// Taking back "adopted or moved" is the one change that reaches into a dog's past.
pub fn keeps_dog(previous: Dog?, changed: Dog?, by: Str, minute: Moment) -> Bool {
  dog = changed else return false
  was = previous else return dog.arrived_at == minute
  dog.arrived_at == was.arrived_at
    and dog.handling.follows(was.handling, by, minute)
    and (dog.left_at is none or dog.left_at == (was.left_at else minute))
}

// The sample's dogs and walkers come with a made-up past. They can only be loaded into a shelter
// that has no dogs, and no real dog or account has such an id.
pub fn is_made_up(before: State, id: Str) -> Bool {
  before.dogs.size() == 0 and id.starts_with("sample-")
}
