// Proves that closing a date makes no difference to how long a dog has waited, or who may take it
// out. Closing and reopening only change the closed dates and the sign-ups, so these compare the
// shelter as it is with one that has any others. Nothing calls this code.
import time { Date }
import server/backend { Now, Tx, User }
import server/store
import ./closure { Closure }
import ./dog_file
import ./places { Places }
import ./privacy { outcome, run }
import ./state { State }
import ./walks
import ./week

pub type Rota { closures: store.Table<Date, Closure>, sign_ups: store.Table<Text, Places> }

fn with_rota(take db: State, rota: Rota) -> State {
  db.closures = copy rota.closures
  db.sign_ups = copy rota.sign_ups
  db
}

pub type Clocks = board | week(Date?) | dog(Text)

// Each screen that shows a waiting clock or an offer is the same.
pub fn closing_changes_no_clock(
  db: State,
  other: Rota,
  user: User,
  now: Now,
  asked: Clocks,
) -> ProofOnly<Bool> fails nothing {
  claim result

  match asked {
    :board => read_alike(db, other, it => walks.board(user, it, now))
    :week(date) => read_alike(db, other, it => week.ending(user, it, now, date))
    :dog(id) => read_alike(db, other, it => dog_file.get(user, it, now, id))
  }
}

// Taking a dog out has the same reply or refusal, and leaves the same log.
pub fn closing_changes_no_take_out(
  db: State,
  other: Rota,
  user: User,
  tx: Tx,
  id: Text,
) -> ProofOnly<Bool> fails nothing {
  claim result

  write_alike(db, other, tx, (state, change) => walks.take_out(user, edit state, edit change, id))
}

fn read_alike<T: Owned, E: Owned>(
  db: State,
  other: Rota,
  ask: fn(State) -> T fails E,
) -> ProofOnly<Bool> {
  changed = with_rota(copy db, other)
  (first, second) = (outcome(() => ask(db)), outcome(() => ask(changed)))
  proof_only(identical(first, second))
}

fn write_alike<T: Owned, E: Owned>(
  db: State,
  other: Rota,
  tx: Tx,
  ask: fn(edit State, edit Tx) -> T fails E,
) -> ProofOnly<Bool> {
  first = run(copy db, copy tx, ask)
  second = run(with_rota(copy db, other), copy tx, ask)
  proof_only(
    identical((first.0, with_rota(first.1, other)), (second.0, with_rota(second.1, other)))
  )
}
