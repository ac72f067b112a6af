// A dog's time at the shelter, by the corrected log. Clocks and charts are worked out from this
// each time, and never saved, so they can't fall behind a correction.
import ../share/levels { covers, Level }
import ./dog { Dog }
import ./outing { Entry, Outing }

// An outing that stands, as it was last corrected.
pub data Walk { id: Text, walker_id: Text, entry: Entry }

pub type Stay { pub readonly id: Text, pub readonly dog: Dog, pub readonly walks: List<Walk> }
  claim every i in 0..@walks.size, j in i..@walks.size {
    @walks[i].entry.out_at <= @walks[j].entry.out_at
  }

pub fn Stay.new(id: Str, take dog: Dog, outings: [(Text, Outing)]) -> Stay {
  claim result.id == id and result.dog == old dog

  // Every outing counts as it was last corrected, unless it was struck out, and nothing else does.
  claim every (outing_id, outing) in outings {
    if outing.standing() is some(entry) {
      result.walks.has(Walk { id: outing_id, walker_id: outing.walker_id, entry })
    }
  }

  claim every walk in result.walks {
    any (outing_id, outing) in outings {
      walk.id == outing_id
        and walk.walker_id == outing.walker_id
        and outing.standing() == walk.entry
    }
  }

  var walks = outings.filter_map(((outing_id, outing)) => {
    Walk { id: outing_id, walker_id: outing.walker_id, entry: try outing.standing() }
  })

  // Two can begin in the same minute, if the first also ends in it.
  walks.sort_by(walk => (walk.entry.out_at, not walk.entry.is_over_by(walk.entry.out_at)))
  Stay { id, dog, walks }
}

pub fn Stay.open_walk(self) -> read Walk? { @walks.first_where(walk => walk.entry.back is none) }

// When the dog's waiting clock started. It's none while the dog is out, and once it has left.
pub fn Stay.waiting_since(self) -> Moment? {
  claim (result is none)
    == (@dog.left_at is not none or @walks.any(walk => walk.entry.back is none))
  claim if result is some(since) {
    since >= @dog.arrived_at
      and every walk in @walks { walk.entry.back is some(back) and back.at <= since }
      and (since == @dog.arrived_at or any walk in @walks { walk.entry.back?.at == since })
  }

  if @dog.left_at is not none { return none }
  var latest = @dog.arrived_at
  for walk in @walks { latest = max(latest, (try walk.entry.back).at) }
  latest
}

// Whether someone with this clearance could take the dog out now.
pub fn Stay.is_available_to(self, clearance: Level?) -> Bool {
  claim result
    == (@dog.left_at is none
      and every walk in @walks { walk.entry.back is not none }
      and not @dog.handling.latest().is_resting
      and covers(clearance, @dog.handling.latest().level))

  handling = @dog.handling.latest()
  @waiting_since() is not none and covers(clearance, handling.level) and not handling.is_resting
}

// Returns the position of the dog to offer someone: the one that has waited longest, of those that
// they could take.
pub fn offer(stays: [Stay], clearance: Level?) -> Int? {
  claim (result is none) == every stay in stays { not stay.is_available_to(clearance) }
  claim if result is some(at) {
    0 <= at < stays.size
      and stays[at].is_available_to(clearance)
      and stays[at].waiting_since() is some(offered_since)
      and every stay in stays {
        if stay.is_available_to(clearance) and stay.waiting_since() is some(since) {
          offered_since <= since
        }
      }
  }

  // Of dogs who have waited equally long, it's the one that was added first, wherever it's listed.
  claim if result is some(at) {
    every stay in stays {
      not (stay.is_available_to(clearance) and is_ahead(stay, stays[at]))
    }
  }

  // Nobody is sent to an empty kennel, or to a dog that's too much for them.
  claim if result is some(at) {
    stays[at].dog.left_at is none
      and every walk in stays[at].walks { walk.entry.back is not none }
      and clearance is some(highest)
      and stays[at].dog.handling.latest().level.rank <= highest.rank
  }

  var best: Int? = none
  for i, stay in stays {
    if not stay.is_available_to(clearance) { continue }
    if best is not some(at) or stay.place() < stays[at].place() { best = i }
  }

  best
}

// Puts the dog that has waited longest first, and those who aren't waiting last.
pub fn queue(take stays: List<Stay>) -> List<Stay> {
  claim is_permutation(result, old stays)
  claim every j in 0..result.size, i in 0..j { not is_ahead(result[j], result[i]) }

  stays.sort_by(stay => stay.place())
  stays
}

// The lowest place is at the head of the queue.
fn Stay.place(self) -> (Bool, Moment, Moment, Str) {
  since = @waiting_since()
  (since is none, since else @dog.arrived_at, @dog.arrived_at, @id[..])
}

// Whether `one` is waiting, and is owed a walk before `other`.
spec fn is_ahead(one: Stay, other: Stay) -> Bool {
  match (one.waiting_since(), other.waiting_since()) {
    (some(own), some(others)) => own < others or (own == others and was_added_first(one, other))
    (own, _) => own is not none
  }
}

// Arrivals are kept to the minute, and within one, a later id sorts after an earlier one.
spec fn was_added_first(one: Stay, other: Stay) -> Bool {
  one.dog.arrived_at < other.dog.arrived_at
    or (one.dog.arrived_at == other.dog.arrived_at and one.id < other.id)
}
