// These tests break each rule in `State.rules` on purpose. The mutations never do, so nothing else
// would notice if a rule were weakened or removed.
import ../share/levels { Level }
import ./dog { Handling }
import ./outing { Correction, Return }
import ./history { History }

const noon = Moment.epoch() + 12h

fn dog_at(level: Level) -> Dog {
  handling = History { first: Handling { level } }
  Dog { name: "Rex", kennel: "A1", advice: "", handling, arrived_at: Moment.epoch() }
}

fn walk(from: Duration, to: Duration) -> Entry {
  Entry {
    out_at: Moment.epoch() + from,
    back: Return { at: Moment.epoch() + to, mood: :fine, note: "" },
  }
}

fn outing_by(walker_id: Str, original: Entry) -> Outing {
  Outing { dog_id: "rex", walker_id, logged_by: walker_id, logged_at: noon, original }
}

fn correct(edit db: State, by: Str, entry: Entry?) {
  correction = Correction { by, at: noon, reason: "A slip", entry }
  _ = db.outings.update("first", outing => outing.corrections.push(correction))
}

// Rex is Amber. Ann has been cleared for that since 8:00, Bo is cleared for Green, and Cy for Red.
// Ann had Rex out from 9:00 to 10:00.
fn shelter() -> State {
  var db = State {}, anns = History<Level?> { first: :green }
  anns.set(:amber, Moment.epoch() + 8h, "sam")
  db.clearances.insert("ann", anns)
  db.clearances.insert("bo", History<Level?> { first: :green })
  db.clearances.insert("cy", History<Level?> { first: :red })
  db.dogs.insert("rex", dog_at(:amber))
  db.outings.insert("first", outing_by("ann", walk(9h, 10h)))
  db
}

// Returns the name of the rule that this edit breaks, if any. Only Sam is staff.
fn broken_by(user_id: Str, make_edit: fn(edit State)) -> Text? {
  before = shelter()
  role = if user_id == "sam" { Role.staff } else { Role.member }
  var after = copy before, tx = saved_state.fake_tx(user_id, noon, role.rank())
  make_edit(edit after)
  saved_state.run_rules(before, after, edit tx)
  tx.broken_rule.map(rule => "{rule.text()}")
}

test "only staff can set someone else's name" {
  expect broken_by(each("ann", "sam"), db => db.names.put("ann", "Ann")) is none
  expect broken_by("bo", db => db.names.put("ann", "Ann"))
    == "only staff can set someone else's name"
}

test "only staff change a dog's details" {
  expect broken_by("sam", db => db.dogs.put("rex", dog_at(:green))) is none
  expect broken_by("ann", db => db.dogs.put(each("rex", "new"), dog_at(:green)))
    == "only staff change a dog's details"
}

test "only staff change a clearance" {
  red = History<Level?> { first: :red }
  expect broken_by("sam", db => db.clearances.put("ann", red)) is none
  expect broken_by("ann", db => db.clearances.put(each("ann", "bo"), red))
    == "only staff change a clearance"
}

test "only staff write or delete a note" {
  note = Private("staff", Note { text: "Splendid.", by: "ann", at: noon })
  expect broken_by("sam", db => db.notes.put(("ann", "1"), note)) is none
  expect broken_by("ann", db => db.notes.put(("ann", "1"), note))
    == "only staff write or delete a note"
}

test "only staff change the time zone" {
  expect broken_by("sam", db => db.time_zone = "Asia/Tokyo") is none
  expect broken_by("ann", db => db.time_zone = "Asia/Tokyo") == "only staff change the time zone"
}

test "only its walker or staff log an outing" {
  rule = "only its walker or staff log an outing"
  anns = outing_by("ann", Entry { out_at: noon })
  expect broken_by(each("ann", "sam"), db => db.outings.put("new", anns)) is none
  expect broken_by("cy", db => db.outings.put("new", anns)) == rule
  expect broken_by("cy", db => correct(edit db, "cy", none)) == rule
}

test "a dog only goes out with someone cleared for it" {
  rule = "a dog only goes out with someone cleared for it"
  uncleared = outing_by(each("bo", "sam"), Entry { out_at: noon })
  expect broken_by("sam", db => db.outings.put("new", uncleared)) == rule
  expect broken_by("ann", db => correct(edit db, "ann", walk(8h, 10h))) is none
  expect broken_by("ann", db => correct(edit db, "ann", walk(479m, 10h))) == rule

  resting = Handling { level: :amber, is_resting: true }
  cys = outing_by("cy", Entry { out_at: noon - each(0s, 1h) })
  expect broken_by("sam", db => {
    _ = db.dogs.update("rex", dog => dog.handling.set(resting, noon, "sam"))
    db.outings.put("new", cys)
  }) == rule
}

test "an entry is never erased or rewritten" {
  rule = "an entry is never erased or rewritten"
  expect broken_by("sam", db => correct(edit db, "sam", none)) is none
  expect broken_by("sam", db => correct(edit db, "ann", none)) == rule
  expect broken_by("sam", db => db.outings.remove("first")) == rule
  expect broken_by("sam", db => db.outings.put("first", outing_by("ann", walk(9h, 11h)))) == rule
  expect broken_by("sam", db => db.outings.put("first", outing_by("cy", walk(9h, 10h)))) == rule
}

test "no outing is in the future" {
  expect broken_by("ann", db => correct(edit db, "ann", walk(9h, 12h))) is none
  expect broken_by("ann", db => correct(edit db, "ann", walk(9h, 721m)))
    == "no outing is in the future"
}

test "a dog is out with one person at a time" {
  clear = each(walk(8h, 9h), walk(10h, 11h), Entry { out_at: Moment.epoch() + 10h })
  expect broken_by("cy", db => db.outings.put("new", outing_by("cy", clear))) is none
  clashing =
    each(walk(8h, 541m), walk(599m, 11h), walk(550m, 560m), Entry { out_at: Moment.epoch() })
  expect broken_by("cy", db => db.outings.put("new", outing_by("cy", clashing)))
    == "a dog is out with one person at a time"
}
