// A dog is out with one person at a time, so no two of its outings may overlap.
import ./outing { Entry, Outing }
import ./state { State }

// Returns one of the dog's outings, other than `id`, that overlaps the entry.
pub fn find(db: State, id: Str, dog_id: Str, entry: Entry) -> Outing? {
  claim (result is none) == is_free(db, id, dog_id, entry)

  for other_id in db.outings.all_with_key(it => it.dog, dog_id).keys() {
    if other_id != id and db.outings.get(other_id) is some(other) and other.overlaps(entry) {
      return other
    }
  }

  none
}

pub spec fn is_free(db: State, id: Str, dog_id: Str, entry: Entry) -> Bool {
  every other_id: Text {
    if other_id != id and db.outings.row(other_id) is some(other) and other.dog_id == dog_id {
      not other.overlaps(entry)
    }
  }
}

// Whether this outing overlaps none of the dog's others.
pub fn fits(db: State, id: Str, outing: Outing) -> Bool {
  claim result == (outing.standing() is not some(entry) or is_free(db, id, outing.dog_id, entry))

  standing = outing.standing() else return true
  find(db, id, outing.dog_id, standing) is none
}

// Whether each outing that's new or different since `before` overlaps none of the dog's others.
pub spec fn changes_are_free(before: State, after: State) -> Bool {
  every id: Text {
    if after.outings.row(id) is some(outing) and outing.standing() is some(entry) {
      identical(before.outings.row(id), some(outing)) or is_free(after, id, outing.dog_id, entry)
    }
  }
}

// The same rule from the dog's side, with no use of `overlaps`: there's no moment at which two
// outings both have it out.
pub spec fn no_dog_is_out_twice(db: State) -> Bool {
  every id: Text, other_id: Text, moment: Moment {
    if id != other_id
        and db.outings.row(id) is some(one)
        and db.outings.row(other_id) is some(other) {
      not (one.dog_id == other.dog_id and is_out_at(one, moment) and is_out_at(other, moment))
    }
  }
}

spec fn is_out_at(outing: Outing, moment: Moment) -> Bool {
  outing.standing() is some(entry)
    and entry.out_at <= moment
    and (entry.back is not some(back) or moment < back.at)
}

pub proof fn holds_in_a_new_shelter() { claim no_dog_is_out_twice(State {}) }
