// What staff do once, to get the shelter ready.
import calls
import tzdata
import server/backend { Staff, Tx }
import ../share/levels { Level }
import ./clashes
import ./dog { Dog, Handling }
import ./history { History }
import ./logbook
import ./notes
import ./outing_rules
import ./places { Begun }
import ./rota_rules { keeps_closed_shifts_empty }
import ./sample_cast { SampleDog, SampleWalker }
import ./sample_weeks { Regulars }
import ./sign_ups
import ./state { State }

pub data Setup { time_zone: Text?, has_dogs: Bool }

export query current(_: Staff, db: State) -> Setup {
  Setup { time_zone: db.time_zone, has_dogs: db.dogs.size() > 0 }
}

export query time_zones(_: Staff) -> List<Text> { tzdata.names() }

export mutation set_time_zone(_: Staff, edit db: State, edit tx: Tx, name: Text) {
  if tzdata.load(name) is none {
    fail calls.invalid("Choose a time zone from the list.", field: "name")
  }

  move_clock(edit db, tx.now, name)
}

// If this puts the clock back, the shifts that have begun still count as begun.
fn move_clock(edit db: State, now: Moment, zone_name: Str) {
  if not db.is_brand_new() { db.clock_reached = db.clock(now) }
  db.time_zone = zone_name
}

// The sample's outings go through the same checks as real ones. If no time zone has been chosen,
// the shelter takes the device's, so that the walks fall in its daytime.
export mutation load_sample(_: Staff, edit db: State, edit tx: Tx, device_zone: Text?) {
  if db.dogs.size() > 0 {
    fail calls.invalid("The sample is only for a shelter that has no dogs.")
  }

  if db.time_zone is none and device_zone is some(name) and tzdata.load(name) is not none {
    move_clock(edit db, tx.now, name)
  }

  calendar = db.calendar(tx.now)
  for walker in SampleWalker.all { add_sample_walker(edit db, edit tx, walker) }
  for dog in SampleDog.all { add_sample_dog(edit db, dog, calendar.now) }
  spec start = db
  for outing in sample_weeks.outings(calendar) {
    invariant clashes.changes_are_free(start, db)
    invariant if clashes.no_dog_is_out_twice(start) { clashes.no_dog_is_out_twice(db) }
    invariant changes_are_cleared(start, db)

    _ = logbook.insert(edit db, edit tx, outing)
  }

  add_sample_rota(edit db, sample_weeks.regulars(db, calendar.today()), db.begun(tx.now))
}

fn add_sample_rota(edit db: State, week: [Regulars], begun: Begun) {
  claim identical(db, State { ..old db, sign_ups: db.sign_ups })
  claim only_books_ahead(old db, db, begun)
  claim keeps_closed_shifts_empty(old db, db)

  closed = sign_ups.closed_ahead(db, begun)
  spec start = db
  for walker in SampleWalker.all {
    invariant only_books_ahead(start, db, begun)
    invariant keeps_closed_shifts_empty(start, db)

    id = sample_weeks.walker_id(walker)
    if db.clearance_of(id).latest() is none { panic("the sample's walkers are all cleared") }
    booked = sample_weeks.sign_up(db.places_of(id), walker, week, begun)
    db.sign_ups.put(id, booked.dropping_all(closed))
  }
}

// Whether the only new places are those of people who are cleared, on shifts that haven't begun.
spec fn only_books_ahead(before: State, after: State, begun: Begun) -> Bool {
  every id: Text {
    after.places_of(id).has_same_past(before.places_of(id), begun)
      and (identical(after.sign_ups.row(id), before.sign_ups.row(id))
        or before.clearance_of(id).latest() is not none)
  }
}

// Whether each outing that's new since `before` had a walker who was cleared for all of it.
spec fn changes_are_cleared(before: State, after: State) -> Bool {
  every id: Text {
    if after.outings.row(id) is some(outing) and before.outings.row(id) is none {
      outing_rules.is_cleared(after, none, outing)
        and outing_rules.adds_no_lapse(after, none, outing)
    } else {
      identical(before.outings.row(id), after.outings.row(id))
    }
  }
}

// They have no account, so nobody can sign in as them.
fn add_sample_walker(edit db: State, edit tx: Tx, walker: SampleWalker) {
  id = sample_weeks.walker_id(walker)
  db.names.put(id, walker.full_name)
  db.clearances.put(id, History<Level?> { first: walker.level })
  if walker.staff_note() is some(text) { notes.write(edit db, edit tx, id, text) }
}

fn add_sample_dog(edit db: State, dog: SampleDog, now: Moment) {
  db.dogs.put(sample_weeks.dog_id(dog), Dog {
    name: dog.title,
    kennel: dog.kennel,
    advice: dog.advice(),
    handling: History { first: Handling { level: dog.level } },
    arrived_at: sample_weeks.arrival(dog, now),
  })
}
