// What staff do once, to get the shelter ready.
import calls
import tzdata
import server/backend { Staff, Tx }
import ../share/levels { Level }
import ./cancellations
import ./clashes
import ./closures
import ./dog { Dog, Handling }
import ./history { History }
import ./logbook
import ./notes
import ./outing_rules
import ./places { Begun }
import ./rota_rules { keeps_closed_shifts_empty, keeps_rota_in_step }
import ./sample_cast { SampleDog, SampleWalker }
import ./sample_weeks { Regulars }
import ./state { State }
import ./timetable

pub data Setup { time_zone: Text?, has_dogs: Bool }

export query current(_: Staff, db: State) -> Setup {
  Setup { time_zone: db.time_zone, has_dogs: db.dogs.size() > 0 }
}

export query time_zones(_: Staff) -> List<Text> { tzdata.names() }

export mutation set_time_zone(_: Staff, edit db: State, edit tx: Tx, name: Text) {
  if tzdata.load(name) is none {
    fail calls.invalid("Choose a time zone from the list.", field: "name")
  }

  move_clock(edit db, tx, name)
}

// If this puts the clock back, the shifts that have begun still count as begun. A brand-new
// shelter's clock really does go back, so whatever was saved by UTC's has to go back with it.
fn move_clock(edit db: State, tx: Tx, zone_name: Str) {
  claim identical(db, State {
    ..old db,
    time_zone: db.time_zone,
    clock_reached: db.clock_reached,
    timetable: db.timetable,
    closures: db.closures,
  })

  claim keeps_rota_in_step(old db, db, tx.now) and keeps_closed_shifts_empty(old db, db)

  if db.is_brand_new() {
    db.time_zone = zone_name
    timetable.bring_forward(edit db, db.first_unbegun_date(tx.now), tx.user_id)
    closures.release_unbegun(edit db, db.begun(tx.now))
  } else {
    db.clock_reached = db.furthest_clock(tx.now)
    db.time_zone = zone_name
  }
}

// The sample's outings go through the same checks as real ones. If no time zone has been chosen,
// the shelter takes the device's, so that the walks fall in its daytime.
export mutation load_sample(_: Staff, edit db: State, edit tx: Tx, device_zone: Text?) {
  // `State.rules` asks for these too, but they're quicker to prove here.
  claim if succeeds { keeps_rota_in_step(old db, db, tx.now) }
  claim if succeeds { keeps_closed_shifts_empty(old db, db) }

  if db.dogs.size() > 0 {
    fail calls.invalid("The sample is only for a shelter that has no dogs.")
  }

  if db.time_zone is none and device_zone is some(name) and tzdata.load(name) is not none {
    move_clock(edit db, tx, name)
  }

  calendar = db.calendar(tx.now)
  add_sample_walkers(edit db, edit tx)
  for dog in SampleDog.all { add_sample_dog(edit db, dog, calendar.now) }
  spec start = db
  for outing in sample_weeks.outings(calendar) {
    invariant clashes.changes_are_free(start, db)
    invariant if clashes.no_dog_is_out_twice(start) { clashes.no_dog_is_out_twice(db) }
    invariant changes_are_cleared(start, db)

    _ = logbook.insert(edit db, edit tx, outing)
  }

  add_sample_rota(edit db, sample_weeks.regulars(db, calendar.today()), db.begun(tx.now))
}

fn add_sample_rota(edit db: State, week: [Regulars], begun: Begun) {
  claim identical(db, State { ..old db, sign_ups: db.sign_ups })
  claim only_books_ahead(old db, db, begun)
  claim keeps_closed_shifts_empty(old db, db)

  closed = cancellations.closed_ahead(db, begun)
  spec start = db
  for walker in SampleWalker.all {
    invariant only_books_ahead(start, db, begun)
    invariant keeps_closed_shifts_empty(start, db)

    id = sample_weeks.walker_id(walker)
    if db.clearance_of(id).latest() is none { panic("the sample's walkers are all cleared") }
    booked = sample_weeks.sign_up(db.places_of(id), walker, week, begun)
    db.sign_ups.put(id, booked.dropping_all(closed))
  }
}

// Whether the only new places are those of people who are cleared, on shifts that haven't begun.
spec fn only_books_ahead(before: State, after: State, begun: Begun) -> Bool {
  every id: Text {
    after.places_of(id).has_same_past(before.places_of(id), begun)
      and (identical(after.sign_ups.row(id), before.sign_ups.row(id))
        or before.clearance_of(id).latest() is not none)
  }
}

// Whether each outing that's new since `before` had a walker who was cleared for all of it.
spec fn changes_are_cleared(before: State, after: State) -> Bool {
  every id: Text {
    if after.outings.row(id) is some(outing) and before.outings.row(id) is none {
      outing_rules.is_cleared(after, none, outing)
        and outing_rules.adds_no_lapse(after, none, outing)
    } else {
      identical(before.outings.row(id), after.outings.row(id))
    }
  }
}

// They have no account, so nobody can sign in as them.
fn add_sample_walkers(edit db: State, edit tx: Tx) {
  claim identical(db, State {
    ..old db,
    names: db.names,
    clearances: db.clearances,
    notes: db.notes,
  })

  claim every id: Text {
    (identical(db.names.row(id), old db.names.row(id)) or db.names.row(id) is not none)
      and (identical(db.clearances.row(id), old db.clearances.row(id))
        or (id.starts_with("sample-") and db.clearance_of(id).latest() is not none))
  }

  for walker in SampleWalker.all {
    id = sample_weeks.walker_id(walker)
    db.names.put(id, walker.full_name)
    db.clearances.put(id, History<Level?> { first: walker.level })
    if walker.staff_note() is some(text) { notes.write(edit db, edit tx, id, text) }
  }
}

fn add_sample_dog(edit db: State, dog: SampleDog, now: Moment) {
  db.dogs.put(sample_weeks.dog_id(dog), Dog {
    name: dog.title,
    kennel: dog.kennel,
    advice: dog.advice(),
    handling: History { first: Handling { level: dog.level } },
    arrived_at: sample_weeks.arrival(dog, now),
  })
}
