// What a volunteer does on their phone: taking a dog out, and logging it back.
import server/backend { Now, Tx, User }
import ../share/levels { Level }
import ../share/moods { Mood }
import ./access
import ./cards { Card }
import ./dog { Remark }
import ./logbook
import ./state { State }
import ./stay { offer }

// The lists are in order of waiting, longest first.
pub data Board {
  clearance: Level?,
  out_with_me: Card?,
  offered: Card? = none,
  also_available: List<Card> = [],
  unavailable: List<Card> = [],
}

// A newcomer's board has no dogs.
export query board(user: User, db: State, now: Now) -> Board {
  (calendar, clearance) = (db.calendar(now), db.clearance_of(user.id).latest())
  out_with_me = access.dog_out_with(db, user).map(it => Card(db, calendar, it))
  var mine = Board { clearance, out_with_me }
  viewer = access.find_viewer(db, user) else return mine

  var stays = access.stays(db, viewer, calendar.now)
  stays.sort_by(it => (it.waiting_since() is none, it.waiting_since() else now))
  offered = offer(stays, clearance)
  for i, stay in stays {
    card = Card(db, calendar, stay)
    if i == offered {
      mine.offered = card
    } else if stay.is_available_to(clearance) {
      mine.also_available.push(card)
    } else {
      mine.unavailable.push(card)
    }
  }

  mine
}

// Returns the outing's id.
export mutation take_out(user: User, edit db: State, edit tx: Tx, dog_id: Text) -> Text {
  _ = access.viewer(db, user)
  logbook.take_out(edit db, edit tx, dog_id)
}

export mutation bring_back(edit db: State, edit tx: Tx, id: Text, mood: Mood, note: Remark) {
  outing = access.outing_to_change(db, tx, id)
  logbook.bring_back(edit db, tx.now, id, outing, mood, note)
}
