// What staff do once, to get the shelter ready.
import calls
import tzdata
import server/backend { Staff }
import ./state { State }

pub data Setup { time_zone: Text? }

export query current(_: Staff, db: State) -> Setup { Setup { time_zone: db.time_zone } }

export query time_zones(_: Staff) -> List<Text> { tzdata.names() }

export mutation set_time_zone(_: Staff, edit db: State, name: Text) {
  if tzdata.load(name) is none {
    fail calls.invalid("Choose a time zone from the list.", field: "name")
  }

  db.time_zone = name
}
