// For proving that some part of the shelter makes no difference to a call. Each of these makes the
// call twice: to the shelter as it is, and after `swap` has replaced that part with anything else.
import server/backend { Tx }
import ./state { State }

// Whether a query has the same reply, or the same refusal.
pub fn read_alike<T: Owned, E: Owned>(
  db: State,
  swap: fn(edit State),
  ask: fn(State) -> T fails E,
) -> ProofOnly<Bool> {
  other = swapped(copy db, swap)
  (first, second) = (outcome(() => ask(db)), outcome(() => ask(other)))
  proof_only(identical(first, second))
}

// Whether a mutation has the same reply or refusal, and leaves the same shelter as if the swap had
// come after it. So it copies nothing out of that part.
pub fn write_alike<T: Owned, E: Owned>(
  db: State,
  tx: Tx,
  swap: fn(edit State),
  ask: fn(edit State, edit Tx) -> T fails E,
) -> ProofOnly<Bool> {
  (first, first_db) = dry_run(copy db, copy tx, ask)
  (second, second_db) = dry_run(swapped(copy db, swap), copy tx, ask)
  swapped_after = swapped(first_db, swap)
  proof_only(identical((first, swapped_after), (second, second_db)))
}

fn swapped(take db: State, swap: fn(edit State)) -> State {
  swap(edit db)
  db
}

type Outcome<T, E> = replied(T) | refused(E)

fn outcome<T: Owned, E: Owned>(ask: fn() -> T fails E) -> Outcome<T, E> {
  :replied(ask() catch refusal { return :refused(refusal) })
}

// Returns how the mutation ended, and all that's saved afterward.
fn dry_run<T: Owned, E: Owned>(
  take db: State,
  take tx: Tx,
  ask: fn(edit State, edit Tx) -> T fails E,
) -> (Outcome<T, E>, State) {
  // allow(lost-edit): This is a dry run.
  ending = outcome(() => ask(edit db, edit tx))
  (ending, db)
}
