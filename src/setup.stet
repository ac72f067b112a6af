// What staff can ask for on the Setup screen.
import calls
import tzdata
import server/backend { Staff, Tx }
import ./first_zone
import ./rota_rules { keeps_closed_shifts_empty, keeps_rota_in_step }
import ./sample
import ./state { State }

pub data Setup { time_zone: Text?, has_dogs: Bool }

export query current(_: Staff, db: State) -> Setup {
  Setup { time_zone: db.time_zone, has_dogs: db.dogs.size() > 0 }
}

export query time_zones(_: Staff) -> List<Text> { tzdata.names() }

export mutation set_time_zone(_: Staff, edit db: State, edit tx: Tx, name: Text) {
  if tzdata.load(name) is none {
    fail calls.invalid("Choose a time zone from the list.", field: "name")
  }

  change_zone(edit db, tx, name)
}

fn change_zone(edit db: State, tx: Tx, zone_name: Str) {
  claim identical(db, State {
    ..old db,
    time_zone: db.time_zone,
    clock_reached: db.clock_reached,
    timetable: db.timetable,
    closures: db.closures,
  })

  claim keeps_rota_in_step(old db, db, tx.now) and keeps_closed_shifts_empty(old db, db)

  if db.is_brand_new() {
    first_zone.adopt(edit db, tx, zone_name)
  } else {
    // If this puts the clock back, the shifts that have begun still count as begun.
    db.clock_reached = db.furthest_clock(tx.now)
    db.time_zone = zone_name
  }
}

// If no time zone has been chosen, the shelter takes the device's, so that the sample's walks fall
// in its daytime.
export mutation load_sample(_: Staff, edit db: State, edit tx: Tx, device_zone: Text?) {
  // `State.rules` asks for these too, but they're quicker to prove here.
  claim if succeeds { keeps_rota_in_step(old db, db, tx.now) }
  claim if succeeds { keeps_closed_shifts_empty(old db, db) }

  if db.dogs.size() > 0 {
    fail calls.invalid("The sample is only for a shelter that has no dogs.")
  }

  if db.time_zone is none and device_zone is some(name) and tzdata.load(name) is not none {
    change_zone(edit db, tx, name)
  }

  sample.load(edit db, edit tx)
}
