// Saves the sample shelter. sample_cast.stet has its dogs and people, and sample_weeks.stet invents
// their walks and their rota.
import server/backend { Tx }
import ../share/levels { Level }
import ./cancellations
import ./clashes
import ./dog { Dog, Handling }
import ./history { History }
import ./logbook
import ./notes
import ./outing_rules
import ./places { Begun }
import ./rota_rules { keeps_closed_shifts_empty }
import ./sample_cast { SampleDog, SampleWalker }
import ./sample_weeks { Regulars }
import ./state { State }

// This is for a shelter with no dogs. Its outings go through the same checks as real ones.
pub fn load(edit db: State, edit tx: Tx) {
  calendar = db.calendar(tx.now)
  add_walkers(edit db, edit tx)
  for dog in SampleDog.all { add_dog(edit db, dog, calendar.now) }
  spec start = db
  for outing in sample_weeks.outings(calendar) {
    invariant clashes.changes_are_free(start, db)
    invariant if clashes.no_dog_is_out_twice(start) { clashes.no_dog_is_out_twice(db) }
    invariant changes_are_cleared(start, db)

    _ = logbook.insert(edit db, edit tx, outing)
  }

  add_rota(edit db, sample_weeks.regulars(db, calendar.today()), db.begun(tx.now))
}

// They have no account, so nobody can sign in as them.
fn add_walkers(edit db: State, edit tx: Tx) {
  claim identical(db, State {
    ..old db,
    names: db.names,
    clearances: db.clearances,
    notes: db.notes,
  })

  claim every id: Text {
    (identical(db.names.row(id), old db.names.row(id)) or db.names.row(id) is not none)
      and (identical(db.clearances.row(id), old db.clearances.row(id))
        or (id.starts_with("sample-") and db.clearance_of(id).latest() is not none))
  }

  for walker in SampleWalker.all {
    id = sample_weeks.walker_id(walker)
    db.names.put(id, walker.full_name)
    db.clearances.put(id, History<Level?> { first: walker.level })
    if walker.staff_note() is some(text) { notes.write(edit db, edit tx, id, text) }
  }
}

fn add_dog(edit db: State, dog: SampleDog, now: Moment) {
  db.dogs.put(sample_weeks.dog_id(dog), Dog {
    name: dog.title,
    kennel: dog.kennel,
    advice: dog.advice(),
    handling: History { first: Handling { level: dog.level } },
    arrived_at: sample_weeks.arrival(dog, now),
  })
}

// Whether each outing that's new since `before` had a walker who was cleared for all of it.
spec fn changes_are_cleared(before: State, after: State) -> Bool {
  every id: Text {
    if after.outings.row(id) is some(outing) and before.outings.row(id) is none {
      outing_rules.is_cleared(after, none, outing)
        and outing_rules.adds_no_lapse(after, none, outing)
    } else {
      identical(before.outings.row(id), after.outings.row(id))
    }
  }
}

fn add_rota(edit db: State, week: [Regulars], begun: Begun) {
  claim identical(db, State { ..old db, sign_ups: db.sign_ups })
  claim only_books_ahead(old db, db, begun)
  claim keeps_closed_shifts_empty(old db, db)

  closed = cancellations.closed_ahead(db, begun)
  spec start = db
  for walker in SampleWalker.all {
    invariant only_books_ahead(start, db, begun)
    invariant keeps_closed_shifts_empty(start, db)

    id = sample_weeks.walker_id(walker)
    if db.clearance_of(id).latest() is none { panic("the sample's walkers are all cleared") }
    booked = sample_weeks.sign_up(db.places_of(id), walker, week, begun)
    db.sign_ups.put(id, booked.dropping_all(closed))
  }
}

// Whether the only new places are those of people who are cleared, on shifts that haven't begun.
spec fn only_books_ahead(before: State, after: State, begun: Begun) -> Bool {
  every id: Text {
    after.places_of(id).has_same_past(before.places_of(id), begun)
      and (identical(after.sign_ups.row(id), before.sign_ups.row(id))
        or before.clearance_of(id).latest() is not none)
  }
}
