// What a volunteer does on their phone: taking a dog out, and logging it back.
import server/backend { Tx, User }
import ../share/moods { Mood }
import ./access
import ./dog { Remark }
import ./logbook
import ./state { State }

// Returns the outing's id.
export mutation take_out(user: User, edit db: State, edit tx: Tx, dog_id: Text) -> Text {
  _ = access.viewer(db, user)
  logbook.take_out(edit db, edit tx, dog_id)
}

// Someone whose clearance was taken away during a walk can still log the dog back.
export mutation bring_back(edit db: State, edit tx: Tx, id: Text, mood: Mood, note: Remark) {
  outing = access.outing_to_change(db, tx, id)
  logbook.bring_back(edit db, tx.now, id, outing, mood, note)
}
