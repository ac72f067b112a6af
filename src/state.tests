// These tests break each rule in `State.rules` on purpose. The mutations never do, so nothing else
// would notice if a rule were weakened or removed.
import ../share/levels { Level }
import ./dog { Handling }
import ./history { History }

const noon = Moment.epoch() + 12h

fn dog_at(level: Level) -> Dog {
  handling = History { first: Handling { level } }
  Dog { name: "Rex", kennel: "A1", advice: "", handling, arrived_at: Moment.epoch() }
}

fn shelter() -> State {
  var db = State {}
  db.dogs.insert("rex", dog_at(:amber))
  db
}

// Returns the name of the rule that this edit breaks, if any. Only Sam is staff.
fn broken_by(user_id: Str, make_edit: fn(edit State)) -> Text? {
  before = shelter()
  role = if user_id == "sam" { Role.staff } else { Role.member }
  var after = copy before, tx = saved_state.fake_tx(user_id, noon, role.rank())
  make_edit(edit after)
  saved_state.run_rules(before, after, edit tx)
  tx.broken_rule.map(rule => "{rule.text()}")
}

test "only staff can set someone else's name" {
  expect broken_by(each("ann", "sam"), db => db.names.put("ann", "Ann")) is none
  expect broken_by("bo", db => db.names.put("ann", "Ann"))
    == "only staff can set someone else's name"
}

test "only staff change a dog's details" {
  expect broken_by("sam", db => db.dogs.put("rex", dog_at(:green))) is none
  expect broken_by("ann", db => db.dogs.put(each("rex", "new"), dog_at(:green)))
    == "only staff change a dog's details"
}

test "only staff change a clearance" {
  red = History<Level?> { first: :red }
  expect broken_by("sam", db => db.clearances.put("ann", red)) is none
  expect broken_by("ann", db => db.clearances.put(each("ann", "bo"), red))
    == "only staff change a clearance"
}
