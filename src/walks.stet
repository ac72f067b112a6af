// What a volunteer does on their phone: taking a dog out, and logging it back.
import server/backend { Now, Tx, User }
import ../share/levels { Level }
import ../share/moods { Mood }
import ./access
import ./cards { Card, clock_of }
import ./dog { Remark }
import ./logbook
import ./state { State }
import ./stay { Stay, offer, queue }
import ./calendar { Calendar }

// The lists are in order of waiting, longest first.
pub data Board {
  clearance: Level?,
  out_with_me: Card?,
  offered: Card? = none,
  also_available: List<Card> = [],
  unavailable: List<Card> = [],
}

// A newcomer's board has no dogs.
export query board(user: User, db: State, now: Now) -> Board {
  (calendar, clearance) = (db.calendar(now), db.clearance_of(user.id).latest())
  out_with_me = access.dog_out_with(db, user).map(it => Card(db, calendar, it))
  viewer = access.find_viewer(db, user) else return Board { clearance, out_with_me }
  stays = access.stays(db, viewer, calendar.now)
  Board { ..lay_out(db, calendar, stays, clearance), out_with_me }
}

fn lay_out(db: State, calendar: Calendar, take stays: List<Stay>, clearance: Level?) -> Board {
  claim if result.offered is some(card) {
    any stay in old stays { stay.id == card.id and stay.is_available_to(clearance) }
  } else {
    every stay in old stays { not stay.is_available_to(clearance) }
  }

  // These go by the clocks that the cards show.
  claim is_longest_first(result.also_available) and is_longest_first(result.unavailable)
  claim every card in result.also_available {
    result.offered is some(first) and not is_longer(card.wait(), first.wait())
  }

  var mine = Board { clearance, out_with_me: none }
  if offer(stays, clearance) is some(at) { mine.offered = Card(db, calendar, stays.remove(at)) }
  others = queue(stays)
  for done, stay in others {
    // Both lists stay in order, since no dog still to come has waited longer than one in them.
    invariant is_longest_first(mine.also_available) and is_longest_first(mine.unavailable)
    invariant every later in done..others.size {
      every card in mine.also_available {
        not is_longer(clock_of(calendar, others[later]), card.wait())
      }
        and every card in mine.unavailable {
          not is_longer(clock_of(calendar, others[later]), card.wait())
        }
    }

    edit list = if stay.is_available_to(clearance) { mine.also_available } else { mine.unavailable }
    list.push(Card(db, calendar, stay))
  }

  mine
}

spec fn is_longest_first(listed: [Card]) -> Bool {
  every j in 0..listed.size, i in 0..j { not is_longer(listed[j].wait(), listed[i].wait()) }
}

// A dog that isn't waiting has no clock, and comes last.
spec fn is_longer(wait: Duration?, other: Duration?) -> Bool {
  wait is some(own) and (other is not some(others) or own > others)
}

// Returns the outing's id.
export mutation take_out(user: User, edit db: State, edit tx: Tx, dog_id: Text) -> Text {
  _ = access.viewer(db, user)
  logbook.take_out(edit db, edit tx, dog_id)
}

export mutation bring_back(edit db: State, edit tx: Tx, id: Text, mood: Mood, note: Remark) {
  outing = access.outing_to_change(db, tx, id)
  logbook.bring_back(edit db, tx, id, outing, mood, note)
}

// Anyone who may see the dogs may say that one is back in its kennel, whoever took it out.
export mutation mark_found(user: User, edit db: State, edit tx: Tx, id: Text) {
  outing = access.outing(db, access.viewer(db, user), id)
  logbook.mark_found(edit db, tx, id, outing)
}
