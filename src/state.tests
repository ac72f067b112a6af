// These tests break each rule in `State.rules` on purpose. The mutations never do, so nothing else
// would notice if a rule were weakened or removed.
import ../share/levels { Level }
import ./closure { Unchanged }
import ./dog { Handling }
import ./outing { Correction, Entry, Finding, Return }
import ./history { History }
import ./places { Run }
import ./shift { DayPlan }

const noon = Moment.epoch() + 12h

fn dog_at(level: Level) -> Dog {
  handling = History { first: Handling { level } }
  Dog { name: "Rex", kennel: "A1", advice: "", handling, arrived_at: Moment.epoch() }
}

fn walk(from: Duration, to: Duration) -> Entry {
  Entry {
    out_at: Moment.epoch() + from,
    back: Return { at: Moment.epoch() + to, mood: :fine, note: "" },
  }
}

fn outing_by(walker_id: Str, original: Entry) -> Outing {
  Outing { dog_id: "rex", walker_id, logged_by: walker_id, logged_at: noon, original }
}

fn correct(edit db: State, by: Str, entry: Entry?, at: Moment = noon) {
  correction = Correction { by, at, reason: "A slip", entry }
  _ = db.outings.update("first", outing => outing.corrections.push(correction))
}

fn clear(edit db: State, id: Str, level: Level?, since: Moment = noon, by: Str = "sam") {
  var history = db.clearance_of(id)
  history.set(level, since, by)
  db.clearances.put(id, history)
}

fn change_rex(edit db: State, make_edit: fn(edit Dog)) {
  _ = db.dogs.update("rex", dog => make_edit(edit dog))
}

// Rex is Amber. Ann has been cleared for that since 8:00, Bo is cleared for Green, and Cy for Red.
// Ann had Rex out from 9:00 to 10:00.
fn shelter() -> State {
  var db = State {}, anns = History<Level?> { first: :green }
  anns.set(:amber, Moment.epoch() + 8h, "sam")
  db.clearances.insert("ann", anns)
  db.clearances.insert("bo", History<Level?> { first: :green })
  db.clearances.insert("cy", History<Level?> { first: :red })
  for id in ["ann", "bo"] { db.names.insert(id, "A volunteer") }
  db.dogs.insert("rex", dog_at(:amber))
  db.outings.insert("first", outing_by("ann", walk(9h, 10h)))
  db
}

// Returns the name of the rule that this edit breaks, if any. Only Sam is staff.
fn broken_by(user_id: Str, make_edit: fn(edit State)) -> Text? {
  broken_in(shelter(), user_id, make_edit)
}

fn broken_in(before: State, user_id: Str, make_edit: fn(edit State), now: Moment = noon) -> Text? {
  role = if user_id == "sam" { Role.staff } else { Role.member }
  var after = copy before, tx = saved_state.fake_tx(user_id, now, role.rank())
  make_edit(edit after)
  saved_state.run_rules(before, after, edit tx)
  tx.broken_rule.map(rule => "{rule.text()}")
}

// ## People

test "only staff can set someone else's name" {
  expect broken_by(each("ann", "sam"), db => db.names.put("ann", "Ann")) is none
  expect broken_by("bo", db => db.names.put("ann", "Ann"))
    == "only staff can set someone else's name"
}

test "only staff change a clearance" {
  red = History<Level?> { first: :red }
  expect broken_by("sam", db => clear(edit db, each("ann", "new"), :red)) is none
  expect broken_by("ann", db => db.clearances.put(each("ann", "bo"), red))
    == "only staff change a clearance"
}

test "a clearance's past is never rewritten" {
  rule = "a clearance's past is never rewritten"
  (id, red) = (each("ann", "bo", "new"), History<Level?> { first: :red })
  expect broken_by("sam", db => db.clearances.put(id, red)) == rule
  expect broken_by("sam", db => clear(edit db, id, :red, since: noon + each(-1m, 1m))) == rule
  expect broken_by("sam", db => clear(edit db, id, :red, by: "cy")) == rule
  expect broken_by("sam", db => _ = db.clearances.update("ann", it => it.changes.clear())) == rule
}

test "someone is only forgotten if they have no outings" {
  expect broken_by("sam", db => db.clearances.remove("bo")) is none
  expect broken_by("sam", db => db.names.remove("bo")) is none
  expect broken_by("sam", db => db.clearances.remove("ann"))
    == "a clearance's past is never rewritten"
  expect broken_by("sam", db => db.names.remove("ann")) == "a walker in the log keeps their name"
}

test "only staff write or delete a note" {
  note = Private("staff", Note { text: "Splendid.", by: "ann", at: noon })
  expect broken_by("sam", db => db.notes.put(("ann", "1"), note)) is none
  expect broken_by("ann", db => db.notes.put(("ann", "1"), note))
    == "only staff write or delete a note"
}

// ## Dogs

test "only staff change a dog's details" {
  green = Handling { level: :green }
  expect broken_by("sam", db => change_rex(edit db, rex => rex.handling.set(green, noon, "sam")))
    is none
  expect broken_by("ann", db => db.dogs.put(each("rex", "new"), dog_at(:green)))
    == "only staff change a dog's details"
}

test "a dog's past is never rewritten" {
  (rule, green) = ("a dog's past is never rewritten", Handling { level: :green })
  expect broken_by("sam", db => db.dogs.put(each("rex", "new"), dog_at(:green))) == rule
  expect broken_by("sam", db => db.dogs.put("new", Dog { ..dog_at(:green), arrived_at: noon }))
    is none
  expect broken_by("sam", db => db.dogs.remove("rex")) == rule
  expect broken_by("sam", db => change_rex(edit db, rex => rex.arrived_at = noon)) == rule
  (since, by) = each((noon - 1m, "sam"), (noon + 1m, "sam"), (noon, "cy"))
  expect broken_by("sam", db => change_rex(edit db, rex => rex.handling.set(green, since, by)))
    == rule
}

test "a dog leaves when it's marked as gone, which can be taken back but not moved" {
  rule = "a dog's past is never rewritten"
  expect broken_by("sam", db => change_rex(edit db, rex => rex.left_at = noon)) is none
  expect broken_by("sam", db => change_rex(edit db, rex => rex.left_at = noon - 1m)) == rule
  var gone = shelter()
  change_rex(edit gone, rex => rex.left_at = noon - 1h)
  expect broken_in(gone, "sam", db => change_rex(edit db, rex => rex.left_at = none)) is none
  expect broken_in(gone, "sam", db => change_rex(edit db, rex => rex.left_at = noon)) == rule
}

test "only the sample has a made-up past, and only in a shelter with no dogs" {
  red = History<Level?> { first: :red }
  (before, id) = (each(State {}, shelter()), each("sample-zed", "zed"))
  is_allowed = before.dogs.size() == 0 and id == "sample-zed"
  expect (broken_in(before, "sam", db => db.clearances.put(id, red)) is none) == is_allowed
  expect (broken_in(before, "sam", db => db.dogs.put(id, dog_at(:red))) is none) == is_allowed
}

// ## The log

test "only its walker or staff log an outing" {
  rule = "only its walker or staff log an outing"
  anns = outing_by("ann", Entry { out_at: noon })
  by = each("ann", "sam")
  expect broken_by(by, db => db.outings.put("new", Outing { ..anns, logged_by: by })) is none
  expect broken_by("cy", db => db.outings.put("new", anns)) == rule
  expect broken_by("cy", db => correct(edit db, "cy", none)) == rule
}

test "a dog only goes out with someone cleared for it" {
  rule = "a dog only goes out with someone cleared for it"
  uncleared = outing_by(each("bo", "sam"), Entry { out_at: noon })
  expect broken_by("sam", db => db.outings.put("new", uncleared)) == rule
  expect broken_by("ann", db => correct(edit db, "ann", walk(8h, 10h))) is none
  expect broken_by("ann", db => correct(edit db, "ann", walk(479m, 10h))) == rule

  resting = Handling { level: :amber, is_resting: true }
  cys = outing_by("cy", Entry { out_at: noon - each(0s, 1h) })
  expect broken_by("sam", db => {
    _ = db.dogs.update("rex", dog => dog.handling.set(resting, noon, "sam"))
    db.outings.put("new", cys)
  }) == rule
}

test "a walker was cleared for all the time that's added" {
  rule = "a walker was cleared for all the time that's added"
  (since, until) = (Moment.epoch() + 10h, Moment.epoch() + 11h)
  var before = shelter()
  if each(true, false) {
    clear(edit before, "ann", :green, since)
    clear(edit before, "ann", :amber, until)
  } else {
    change_rex(edit before, rex => {
      rex.handling.set(Handling { level: :amber, is_resting: true }, since, "sam")
      rex.handling.set(Handling { level: :amber }, until, "sam")
    })
  }

  expect broken_in(before, "ann", db => correct(edit db, "ann", walk(8h, 10h))) is none
  expect broken_in(before, "ann", db => correct(edit db, "ann", walk(9h, each(601m, 12h)))) == rule

  correct(edit before, "ann", none)
  expect broken_in(before, "ann", db => db.outings.put("new", outing_by("ann", walk(9h, 12h))))
    == rule
}

test "an entry is never erased or rewritten" {
  rule = "an entry is never erased or rewritten"
  expect broken_by("sam", db => correct(edit db, "sam", none)) is none
  expect broken_by("sam", db => correct(edit db, "ann", none)) == rule
  expect broken_by("sam", db => db.outings.remove("first")) == rule
  expect broken_by("sam", db => db.outings.put("first", outing_by("ann", walk(9h, 11h)))) == rule
  expect broken_by("sam", db => db.outings.put("first", outing_by("cy", walk(9h, 10h)))) == rule
}

test "a correction has its real time, can't be replaced, and can't undo a strike" {
  rule = "an entry is never erased or rewritten"
  expect broken_by("ann", db => correct(edit db, "ann", none, at: noon + each(-1m, 1m))) == rule

  var corrected = shelter()
  correct(edit corrected, "ann", walk(9h, 11h))
  expect broken_in(corrected, "sam", db => correct(edit db, "sam", walk(9h, 10h))) is none
  is_replaced = each(true, false)
  expect broken_in(corrected, "sam", db => {
    _ = db.outings.update("first", outing => outing.corrections.clear())
    if is_replaced { correct(edit db, "sam", none) }
  }) == rule

  correct(edit corrected, "ann", none)
  expect broken_in(corrected, "sam", db => correct(edit db, "sam", walk(9h, 10h))) == rule
}

test "an outing can't grow without end" {
  var before = shelter()
  count = each(19, 20, 30)
  for _ in 0..count { correct(edit before, "ann", walk(9h, 11h)) }
  expect broken_in(before, "sam", db => correct(edit db, "sam", walk(9h, 10h)))
    == if count < 20 { none } else { some("an outing can't grow without end") }
  expect broken_in(before, "sam", db => correct(edit db, "sam", none)) is none
}

test "a return says who logged it and when, and can't change how the dog went out" {
  var out = shelter()
  out.outings.put("open", outing_by("cy", Entry { out_at: noon - 1h }))
  by = each("cy", "sam")
  ended = Outing { ..outing_by("cy", walk(11h, 12h)), returned_by: by }
  expect broken_in(out, by, db => db.outings.put("open", ended)) is none
  forged = each(
    Outing { ..ended, original: walk(10h, 12h) },
    Outing { ..ended, original: walk(11h, 719m) },
    Outing { ..ended, logged_by: "ann" },
    Outing { ..ended, returned_by: "ann" },
    Outing { ..ended, returned_by: none },
  )
  expect broken_in(out, by, db => db.outings.put("open", forged))
    == "an entry is never erased or rewritten"
}

// Cy took Rex out at `out`, and never logged him back.
fn forgotten_since(out: Duration) -> State {
  var db = shelter()
  db.outings.put("open", outing_by("cy", Entry { out_at: Moment.epoch() + out }))
  db
}

fn assumed(from: Duration, to: Duration, note: Str = "") -> Entry {
  Entry { ..walk(from, to), back: Return { at: Moment.epoch() + to, mood: none, note } }
}

fn found_by(by: Str, original: Entry) -> Outing {
  Outing { ..outing_by("cy", original), found: Finding { by, at: noon } }
}

test "finding a dog says who did and when, and only ends its outing after 30 minutes" {
  (by, rule) = each(
    ("bo", "only its walker or staff log an outing"),
    ("cy", "an entry is never erased or rewritten"),
    ("sam", "an entry is never erased or rewritten"),
  )

  (out, found) = (forgotten_since(10h), found_by(by, assumed(10h, 630m)))
  expect broken_in(out, by, db => db.outings.put("open", found)) is none
  var ended = copy out
  ended.outings.put("open", outing_by("cy", walk(10h, 11h)))
  (before, forged) = each(
    (forgotten_since(601m), found_by(by, assumed(601m, 631m))),
    (ended, found),
    (out, found_by("ann", assumed(10h, 630m))),
    (out, found_by(by, assumed(10h, 631m))),
    (out, found_by(by, assumed(8h, 510m))),
    (out, found_by(by, assumed(10h, 630m, note: "Muddy."))),
    (out, found_by(by, walk(10h, 630m))),
    (out, Outing { ..found, found: Finding { by, at: noon - 1m } }),
    (out, Outing { ..found, found: none }),
    (out, Outing { ..found, returned_by: "cy" }),
  )
  expect broken_in(before, by, db => db.outings.put("open", forged)) == rule
}

test "only staff or someone cleared find a dog" {
  var out = forgotten_since(10h)
  clear(edit out, "cy", none)
  by = each("cy", "newcomer")
  expect broken_in(out, by, db => db.outings.put("open", found_by(by, assumed(10h, 630m))))
    == "only staff or someone cleared find a dog"
}

test "no end is assumed in a new walk, a return or a correction" {
  rule = "an entry is never erased or rewritten"
  cys = outing_by("cy", assumed(10h, 12h))
  expect broken_by("cy", db => db.outings.put("new", cys))
    == "a new outing says who logged it, and when"
  ended = Outing { ..cys, returned_by: "cy" }
  expect broken_in(forgotten_since(10h), "cy", db => db.outings.put("open", ended)) == rule
  expect broken_by("ann", db => correct(edit db, "ann", assumed(9h, 10h))) == rule
}

test "only staff type in a walk of over four hours" {
  (by, rule) =
    each<(Str, Str?)>(("cy", "only staff type in a walk of over four hours"), ("sam", none))
  missed = Outing { ..outing_by("cy", walk(1h, 5h)), logged_by: by }
  expect broken_by(by, db => db.outings.put("new", missed)) is none
  longer = Outing { ..missed, original: walk(1h, 301m) }
  expect broken_by(by, db => db.outings.put("new", longer)) == rule

  // A dog can be logged back after any time.
  var before = shelter()
  before.outings.put("first", outing_by("cy", Entry { out_at: Moment.epoch() + 2h }))
  ended = Outing { ..outing_by("cy", walk(2h, 12h)), returned_by: by }
  expect broken_in(before, by, db => db.outings.put("first", ended)) is none
  expect broken_in(before, by, db => correct(edit db, by, walk(2h, 12h))) == rule

  before.outings.put("first", outing_by("cy", walk(2h, 8h)))
  for entry in [walk(2h, 8h), walk(121m, 479m), walk(7h, 11h)] {
    expect broken_in(before, by, db => correct(edit db, by, entry)) is none
  }

  for entry in [walk(2h, 481m), walk(119m, 7h), walk(7h, 661m)] {
    expect broken_in(before, by, db => correct(edit db, by, entry)) == rule
  }
}

fn strike_by(by: Str) -> Correction { Correction { by, at: noon, reason: "A slip", entry: none } }

test "a new outing says who logged it, and when" {
  by = each("ann", "sam")
  honest = Outing { ..outing_by("ann", walk(10h, 11h)), logged_by: by }
  expect broken_by(by, db => db.outings.put("new", honest)) is none
  forged = each(
    Outing { ..honest, logged_by: if by == "sam" { "ann" } else { "sam" } },
    Outing { ..honest, logged_at: noon - 2h },
    Outing { ..honest, returned_by: "cy" },
    Outing { ..honest, found: Finding { by: "cy", at: noon } },
    Outing { ..honest, corrections: [strike_by("cy")] },
  )
  expect broken_by(by, db => db.outings.put("new", forged))
    == "a new outing says who logged it, and when"
}

fn add_sample_cast(edit db: State) {
  db.clearances.put("sample-zed", History<Level?> { first: :red })
  db.dogs.put("sample-pip", dog_at(:green))
}

test "the sample's outings name no real person, and only go into a shelter with no dogs" {
  rule = "a new outing says who logged it, and when"
  zeds = outing_by("sample-zed", walk(10h, 11h))
  var loaded = State {}
  add_sample_cast(edit loaded)
  (before, outing, broken) = each<(State, Outing, Str?)>(
    (State {}, zeds, none),
    (loaded, zeds, rule),
    (State {}, Outing { ..zeds, logged_by: "ann" }, rule),
    (State {}, Outing { ..zeds, returned_by: "ann" }, rule),
    (State {}, Outing { ..zeds, found: Finding { by: "ann", at: noon } }, rule),
    (State {}, Outing { ..zeds, corrections: [strike_by("ann")] }, rule),
  )
  expect broken_in(before, "sam", db => {
    add_sample_cast(edit db)
    db.outings.put("new", Outing { ..outing, dog_id: "sample-pip" })
  }) == broken
}

test "no outing is in the future" {
  expect broken_by("ann", db => correct(edit db, "ann", walk(9h, 12h))) is none
  expect broken_by("ann", db => correct(edit db, "ann", walk(9h, 721m)))
    == "no outing is in the future"
}

test "a dog is out with one person at a time" {
  clear = each(walk(8h, 9h), walk(10h, 11h), Entry { out_at: Moment.epoch() + 10h })
  expect broken_by("cy", db => db.outings.put("new", outing_by("cy", clear))) is none
  clashing =
    each(walk(8h, 541m), walk(599m, 11h), walk(550m, 560m), Entry { out_at: Moment.epoch() })
  expect broken_by("cy", db => db.outings.put("new", outing_by("cy", clashing)))
    == "a dog is out with one person at a time"
}

// ## The time zone and the timetable
// It's noon on Thursday, January 1, 1970.

test "only staff change the time zone" {
  expect broken_by("sam", db => {
    db.clock_reached = db.furthest_clock(noon)
    db.time_zone = "Asia/Tokyo"
  }) is none

  expect broken_by("ann", db => db.time_zone = "Asia/Tokyo") == "only staff change the time zone"
}

test "a new time zone reopens no shift" {
  rule = "a new time zone reopens no shift"
  expect broken_in(State {}, "sam", db => db.time_zone = "America/Lima") is none
  expect broken_by("sam", db => db.time_zone = "America/Lima") == rule
  var moved = shelter()
  moved.clock_reached = moved.furthest_clock(noon)
  expect broken_in(moved, "sam", db => db.clock_reached = none) == rule
}

fn close_thursdays(edit db: State, since: Duration, by: Str = "sam") {
  var history = db.plans_of(4)
  history.set(DayPlan { shifts: [] }, Moment.epoch() + since, by)
  db.timetable.put(4, history)
}

test "only staff change the timetable" {
  expect broken_by("sam", db => close_thursdays(edit db, 24h)) is none
  expect broken_by("ann", db => close_thursdays(edit db, 24h, by: "ann"))
    == "only staff change the timetable"
}

test "the timetable only changes from tomorrow" {
  rule = "the timetable only changes from tomorrow"
  expect broken_by("sam", db => close_thursdays(edit db, each(0h, 13h, 48h))) == rule
  expect broken_by("sam", db => close_thursdays(edit db, 24h, by: "ann")) == rule
  var closed = shelter()
  close_thursdays(edit closed, 0h)
  expect broken_in(closed, "sam", db => db.timetable.remove(4)) == rule
}

test "only a brand-new shelter's first zone brings tomorrow forward" {
  // It's still Wednesday in Pago Pago for another hour.
  now = noon - 2h
  (before, broken) =
    each<(State, Str?)>((State {}, none), (shelter(), "the timetable only changes from tomorrow"))
  expect broken_in(before, "sam", db => {
    if not db.is_brand_new() { db.clock_reached = db.furthest_clock(now) }
    db.time_zone = "Pacific/Pago_Pago"
    close_thursdays(edit db, 0h)
  }, now: now) == broken
}

// ## Sign-ups and closed dates

fn sign_up(edit db: State, id: Str, shift_id: Str, from: Int) {
  db.sign_ups.put(id, db.places_of(id).adding(Run { shift_id, from, until: none }))
}

fn drop_out(edit db: State, id: Str, shift_id: Str, from: Int) {
  db.sign_ups.put(id, db.places_of(id).dropping(Run { shift_id, from, until: from + 7 }))
}

// Bo has been on Thursday's Afternoon and Evening since last week.
fn with_regular() -> State {
  var db = shelter()
  for shift_id in ["4-afternoon", "4-evening"] { sign_up(edit db, "bo", shift_id, -7) }
  db
}

test "only staff change someone else's sign-ups" {
  rule = "only staff change someone else's sign-ups"
  expect broken_by(each("bo", "sam"), db => sign_up(edit db, "bo", "4-evening", 0)) is none
  expect broken_by("ann", db => sign_up(edit db, "bo", "4-evening", 0)) == rule
  expect broken_in(with_regular(), "ann", db => drop_out(edit db, "bo", "4-evening", 0)) == rule
}

test "a shift that has begun keeps its sign-ups" {
  rule = "a shift that has begun keeps its sign-ups"
  (shift_id, day, broken) = each<(Str, Int, Str?)>(
    ("4-evening", 0, none),
    ("4-afternoon", 7, none),
    ("4-afternoon", 0, rule),
    ("4-evening", -7, rule),
  )
  expect broken_by("sam", db => sign_up(edit db, "bo", shift_id, day)) == broken
  expect broken_in(with_regular(), "sam", db => drop_out(edit db, "bo", shift_id, day)) == broken
  expect broken_in(with_regular(), "sam", db => db.sign_ups.remove("bo")) == rule
}

test "only someone cleared has a place on a shift that hasn't begun" {
  expect broken_by(each("new", "sam"), db => sign_up(edit db, "new", "4-evening", 0))
    == "only someone cleared is signed up"
  expect broken_in(with_regular(), "sam", db => clear(edit db, "bo", none))
    == "losing all clearance cancels sign-ups"
  expect broken_in(with_regular(), "sam", db => {
    clear(edit db, "bo", none)
    db.sign_ups.put("bo", db.places_of("bo").settled(db.begun(noon)))
  }) is none
}

test "someone on the rota keeps their name" {
  expect broken_in(with_regular(), "sam", db => db.names.remove("bo"))
    == "someone on the rota keeps their name"
}

fn close(edit db: State, day: time.DayNumber, unchanged: List<Unchanged> = []) {
  db.closures.put(Date.from_day_number(day), Closure { reason: "Snow", unchanged })
}

test "only staff close or reopen a date" {
  (by, broken) = each<(Str, Str?)>(("sam", none), ("ann", "only staff close or reopen a date"))
  expect broken_by(by, db => close(edit db, 7)) == broken
  var closed = shelter()
  close(edit closed, 7)
  expect broken_in(closed, by, db => db.closures.put(Date.from_day_number(7), Closure {})) == broken
  expect broken_in(closed, by, db => db.closures.clear()) == broken
}

test "nobody has a place on a closed shift" {
  rule = "nobody has a place on a closed shift"
  expect broken_in(with_regular(), "sam", db => close(edit db, each(0, 7))) == rule
  expect broken_in(with_regular(), "sam", db => close(edit db, 1)) is none
  expect broken_in(with_regular(), "sam", db => {
    close(edit db, 0, unchanged: [Unchanged { shift_id: "4-afternoon", reason: none }])
    drop_out(edit db, "bo", "4-evening", 0)
  }) is none

  var closed = shelter()
  close(edit closed, 7)
  expect broken_in(closed, "bo", db => sign_up(edit db, "bo", "4-evening", each(0, 7))) == rule
  expect broken_in(closed, "bo", db => sign_up(edit db, "bo", "4-evening", 14)) is none
}

test "a shift that has people on it can't be moved to a closed date" {
  var before = with_regular()
  close(edit before, 1)
  expect broken_in(before, "sam", db => {
    var fridays = db.plans_of(5)
    fridays.set(usual_plan(4), Moment.epoch() + 24h, "sam")
    db.timetable.put(5, fridays)
  }) == "nobody has a place on a closed shift"
}
