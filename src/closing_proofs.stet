// Proves that closing a date makes no difference to how long a dog has waited, or who may take it
// out. Closing and reopening only change the closed dates and the sign-ups, so these compare the
// shelter as it is with one that has any others. Nothing calls this code.
import time { Date }
import server/backend { Now, Tx, User }
import server/store
import ./alike { read_alike, write_alike }
import ./closure { Closure }
import ./dog_file
import ./places { Places }
import ./state { State }
import ./walks
import ./week

// The tables that closing or reopening a date can change.
pub type ClosingTables { closures: store.Table<Date, Closure>, sign_ups: store.Table<Text, Places> }

fn ClosingTables.put_in(self, edit db: State) {
  db.closures = copy @closures
  db.sign_ups = copy @sign_ups
}

pub type Clocks = board | week(Date?) | dog(Text)

// Each screen that shows a waiting clock or an offer is the same.
pub fn closing_changes_no_clock(
  db: State,
  other: ClosingTables,
  user: User,
  now: Now,
  asked: Clocks,
) -> ProofOnly<Bool> fails nothing {
  claim result

  match asked {
    :board => read_alike(db, it => other.put_in(edit it), it => walks.board(user, it, now))
    :week(date) =>
      read_alike(db, it => other.put_in(edit it), it => week.ending(user, it, now, date))
    :dog(id) => read_alike(db, it => other.put_in(edit it), it => dog_file.get(user, it, now, id))
  }
}

// Taking a dog out has the same reply or refusal, and saves the same in every other table.
pub fn closing_changes_no_take_out(
  db: State,
  other: ClosingTables,
  user: User,
  tx: Tx,
  id: Text,
) -> ProofOnly<Bool> fails nothing {
  claim result

  write_alike(
    db,
    tx,
    it => other.put_in(edit it),
    (state, change) => walks.take_out(user, edit state, edit change, id),
  )
}
