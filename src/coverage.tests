import calls { Edit, Seen }
import test_tabs { css }
import server/scenarios { TestClient, wait }
import ./account { signed_in }
import ./calendar { to_minute }
import ./corrections { Telling, Version }
import ./dog { Dog, Handling }
import ./dogs
import ./helpers {
  Shelter, add_dog, add_walk, between, clear, cleared, close_day, correct_walk, drop_out,
  edit_shift, listed, march_date, profile_of, remove_shift, reopen_day, set_handling, shift_of,
  sign_up, slot_named, volunteer_named, wait_until, waited, walk_live,
}
import ./history { History }
import ./main { play }
import ./outing { Entry, Outing }
import ./setup
import ./timetable
import ./volunteers
import ./walks

data Fortnight { admin: TestClient, dogs: Map<Text, Text>, cys_walk: Text }

// It's 13:00 on Tuesday, March 16. Rex is Red and Mo is Amber, as are Cy and Bo, and Pip and Ann
// are Green. Cy has walked Pip in every shift but these, so a qualified walker was there:
// - Tuesday evenings: only Ann came on the 2nd, and only Bo on the 9th.
// - Friday morning, the 5th: nobody came.
// `cys_walk` is the one on the afternoon of the 9th.
fn fortnight() -> Fortnight {
  setting_up = signed_in("admin")
  var dogs = Map<Text, Text>(), cys_walk = ""
  cast: [(Str, Str, Level)] = [("Rex", "cy", :red), ("Mo", "bo", :amber), ("Pip", "ann", :green)]
  for (dog, walker, level) in cast {
    dogs[dog] = add_dog(setting_up, dog, level)
    _ = cleared(setting_up, walker, level)
  }

  wait(15 * 24h + 4h)
  admin = signed_in("admin")
  id_of = Map.of(admin.send(Server.volunteers.list()), it => (Text(it.name), copy it.id))
  for day in 1..=16 {
    for hour in [10, 13, 17] {
      if [(2, 17), (9, 17), (5, 10), (16, 13), (16, 17)].has((day, hour)) { continue }
      id = add_walk(admin, dogs["Pip"], between(day, "{hour}:00", "{hour}:30"), id_of["cy"])
      if (day, hour) == (9, 13) { cys_walk = id }
    }
  }

  _ = add_walk(admin, dogs["Pip"], between(2, "16:00", "16:30"), id_of["ann"])
  _ = add_walk(admin, dogs["Pip"], between(9, "17:00", "17:30"), id_of["bo"])
  Fortnight { admin, dogs, cys_walk }
}

fn gaps(admin: TestClient) -> List<Text> {
  admin.send(Server.coverage.slots()).flat_map(slot => {
    slot.sittings
      .filter(it => not it.stranded.is_empty())
      .map(
        it => Text(
          "{it.date.day} {slot.name.lower_ascii()}: {it.stranded.map(dog => copy dog.name).join(" ")}"
        )
      )
  })
}

const fortnights_gaps: List<Text> = ["2 evening: Rex Mo", "9 evening: Rex", "5 morning: Rex Mo"]

test "a dog is stranded when nobody on the shift was cleared for it" with scenarios {
  play(() => {
    Fortnight { admin, dogs, .. } = fortnight()
    expect gaps(admin) == fortnights_gaps

    // Today's changes don't rewrite the past.
    clear(admin, "ann", :red)
    set_handling(admin, dogs["Pip"], :red)
    set_handling(admin, dogs["Rex"], :green, is_resting: true)
    expect gaps(admin) == fortnights_gaps
    expect signed_in("ann").send(Server.coverage.slots()) fails e and e.kind is :forbidden
  })
}

test "a correction moves a walker to another shift" with scenarios {
  play(() => {
    Fortnight { admin, cys_walk, .. } = fortnight()
    correct_walk(admin, cys_walk, between(9, "16:00", "16:30"))
    expect gaps(admin) == ["9 afternoon: Rex Mo", "2 evening: Rex Mo", "5 morning: Rex Mo"]
  })
}

test "a dog who is resting, or is still out from the last shift, isn't stranded" with scenarios {
  play(() => {
    admin = signed_in("admin")
    clear(admin, "Admin", :red)
    (rex, mo, _) =
      (add_dog(admin, "Rex", :red), add_dog(admin, "Mo", :red), add_dog(admin, "Bea", :red))
    set_handling(admin, mo, :red, is_resting: true)
    _ = admin.send(Server.walks.take_out(rex))
    wait(7h)
    expect gaps(admin) == ["1 afternoon: Bea"]
  })
}

test "a dog who left during a shift isn't counted for it" with scenarios {
  play(() => {
    admin = signed_in("admin")
    rex = add_dog(admin, "Rex", :red)
    wait(8h)
    admin.send(Server.dogs.set_left(Seen.of(profile_of(admin, rex)), true))
    wait(8h)
    expect gaps(admin) == ["1 afternoon: Rex"]
  })
}

// Scenes start at 9:00, so this is the first shift that their dogs are there for.
fn first_afternoon(admin: TestClient) -> SittingReport {
  copy (admin.send(Server.coverage.slots())[1].sittings.last() else panic("it has four"))
}

test "rest excuses a shift only if it covers the shift's first or last minute" with scenarios {
  // These are from 9:00, so the afternoon runs from 3h until 7h.
  (from, to, is_stranded) =
    each((2h, 3h, true), (2h, 181m, false), (181m, 419m, true), (419m, 7h, false), (7h, 8h, true))

  play(() => {
    admin = signed_in("admin")
    rex = add_dog(admin, "Rex", :red)
    wait(from)
    set_handling(admin, rex, :red, is_resting: true)
    wait(to - from)
    set_handling(admin, rex, :red)
    wait(9h - to)
    SittingReport { stranded, has_difficult_dogs, .. } = first_afternoon(admin)
    expect (stranded.size == 1) == is_stranded and has_difficult_dogs == is_stranded
  })
}

test "a walker whose clearance changes between walks counts with the higher one" with scenarios {
  (first, second) = each((Level.green, Level.red), (Level.red, Level.green))
  play(() => {
    admin = signed_in("admin")
    (_, pip, _) = (add_dog(admin, "Rex", :red), add_dog(admin, "Pip"), cleared(admin, "ann", first))
    wait(5h)
    clear(admin, "ann", second)
    wait(2h)
    _ = add_walk(admin, pip, between(1, "13:00", "13:30"), volunteer_named(admin, "ann").id)
    expect first_afternoon(admin).walkers.map(walker => walker.clearance) == [some(first)]
    _ = add_walk(admin, pip, between(1, "15:00", "15:30"), volunteer_named(admin, "ann").id)
    expect first_afternoon(admin).walkers.map(walker => walker.clearance) == [some(Level.red)]
    expect gaps(admin).is_empty()
  })
}

test "a walker who is lowered just after going out counts as they were" with scenarios {
  is_lowered_first = each(false, true)
  play(() => {
    Shelter { admin, ann, rex, pip, .. } = Shelter()
    _ = add_dog(admin, "Zed", :red)  // He stays in, so only a Red walker covers the shift.
    wait_until(2, "12:59")
    if is_lowered_first { clear(admin, "ann", :green) }
    wait_until(2, "13:00")
    outing = ann.send(Server.walks.take_out(if is_lowered_first { pip } else { rex }))
    wait(30s)
    clear(admin, "ann", :green)
    wait_until(2, "13:20")
    ann.send(Server.walks.bring_back(outing, :fine, ""))
    wait_until(2, "16:00")

    afternoon = copy (admin.send(Server.coverage.slots())[4].sittings.last() else never)
    shown = afternoon.walkers.map(walker => walker.clearance)
    stranded = afternoon.stranded.map(dog => copy dog.name)
    if is_lowered_first {
      expect shown == [some(Level.green)] and stranded == ["Rex", "Fern", "Zed"]
    } else {
      expect shown == [some(Level.red)] and stranded.is_empty()
    }
  })
}

type Second = Int where 0 <= it < 240

// The log has no seconds, so this knows which came first, and the report doesn't.
test "one change of clearance never gets a shift blamed when its walker was really qualified" (
  changed: Second,
  went_out: Second,
  first: Level?,
  second: Level?,
  level: Level,
) {
  noon = Moment.epoch() + 12h
  (since, out_at) = (to_minute(noon + 1s * changed), to_minute(noon + 1s * went_out))
  var db = State {}, anns = History { first }
  anns.set(second, since, "sam")
  db.clearances.put("ann", anns)
  handling = History { first: Handling { level } }
  rex = Dog { name: "Rex", kennel: "A1", advice: "", handling, arrived_at: Moment.epoch() }
  original = Entry { out_at }
  walk = Outing { dog_id: "out", walker_id: "ann", logged_by: "ann", logged_at: out_at, original }
  stays = [Stay("out", rex, [("1", walk)]), Stay("in", rex, [])]
  hours = Hours { from: 720, to: 960 }
  report =
    report_on_open(db, stays, Sitting { date: time.date(noon), hours, from: noon, to: noon + 4h })

  real = if went_out < changed { first } else { second }
  if covers(real, level) { expect report.stranded.is_empty() }
  if since != out_at { expect report.walkers[0].clearance == real }
}

test "a dog whose level changes during a shift is judged by its level at the end" with scenarios {
  play(() => {
    admin = signed_in("admin")
    (rex, pip) = (add_dog(admin, "Rex", :red), add_dog(admin, "Pip"))
    wait(5h)
    set_handling(admin, rex, :green)
    set_handling(admin, pip, :amber)
    wait(2h)
    expect first_afternoon(admin).stranded == [StrandedDog { id: pip, name: "Pip", level: :amber }]
  })
}

test "a dog who was out and back in a shift's first minute didn't stay in" with scenarios {
  play(() => {
    admin = signed_in("admin")
    (mo, bea) = (add_dog(admin, "Mo", :amber), add_dog(admin, "Bea", :amber))
    _ = cleared(admin, "bo", :amber)
    wait(5h)
    for id in [mo, bea] { set_handling(admin, id, :red) }
    wait(2h)
    _ = add_walk(admin, mo, between(1, "12:00", "12:00"), volunteer_named(admin, "bo").id)
    _ = add_walk(admin, bea, between(1, "11:30", "12:00"), volunteer_named(admin, "bo").id)
    expect gaps(admin) == ["1 afternoon: Bea"]
  })
}

test "the report has the last four of each shift that have finished" with scenarios {
  play(() => {
    wait(3h)
    shown = signed_in("admin").send(Server.coverage.slots())
    expect shown.size == 21 and shown.all(slot => slot.sittings.size == 4)
    expect shown[..4].map(slot => slot.sittings.map(it => it.date.day))
      == [[8, 15, 22, 1], [1, 8, 15, 22], [1, 8, 15, 22], [2, 9, 16, 23]]
  })
}

test "of shifts that fail equally often, the one that strands most dogs comes first"
    with scenarios, test_tabs {
  play(() => {
    admin = signed_in("admin")
    _ = add_dog(admin, "Rex", :red)
    wait(6h)
    _ = add_dog(admin, "Mo", :amber)
    wait(9h)
    tab = admin.open_tab("/shifts")
    expect tab.texts(css("h1, .detail h2"))
      == ["No shift has left difficult dogs without a qualified walker twice", "Monday evenings"]
  })
}

test "the report names the worst shift, and shows who was there" with scenarios, test_tabs {
  play(() => {
    tab = fortnight().admin.open_tab("/shifts")

    // There have been 15 days of three shifts and this morning, less the morning that the dogs
    // came.
    expect tab.texts(css(".lede h1, .lede h1 + p")) == [
      "Tuesday evenings keep leaving difficult dogs without a qualified walker",
      "In 3 of the last 45 shifts, an Amber or Red dog stayed in because nobody there was cleared for it.",
    ]
    expect tab.texts(css(".count")) == ["2 of 2", "1 of 2"]
    expect ["unqualified", "nobody", "covered"].map(mark => tab.count(css(".grid .mark-{mark}")))
      == [2, 1, 42]
    expect tab.texts(css(".sitting a")) == ["Tue, Mar 9", "Tue, Mar 2"]
    expect tab.texts(css(".sitting .level")) == ["bo", "Rex", "ann", "Rex", "Mo"]

    tab.click("Friday mornings: 1 of 2")
    expect tab.texts(css(".sitting .muted")) == ["Covered", "Nobody walked"]
  })
}

test "a qualified walker covers a shift, even if they take an easy dog" with scenarios, test_tabs {
  play(() => {
    Shelter { admin, ann, pip, .. } = Shelter()
    wait_until(1, "12:00")
    _ = walk_live(ann, pip, 30m)
    wait_until(1, "16:00")
    expect admin.open_tab("/shifts").texts(css("h1"))
      == ["Every shift had a qualified walker for the difficult dogs"]
  })
}

test "the report names two shifts that are equally bad" with scenarios, test_tabs {
  play(() => {
    admin = Shelter().admin
    wait_until(9, "00:00")
    expect admin.open_tab("/shifts").texts(css(".lede h1, .lede h1 + p")) == [
      "Monday afternoons and Monday evenings keep leaving difficult dogs without a qualified walker",
      "In 23 of the last 23 shifts, an Amber or Red dog stayed in because nobody there was cleared for it. It has happened more than once on 2 of the week's shifts.",
    ]
  })
}

test "the report says when it has nothing to go on" with scenarios, test_tabs {
  play(() => {
    expect signed_in("admin")
      .open_tab("/shifts")
      .is_visible("No shift has had a difficult dog to walk yet")
  })
}

// ## The shelter's own shifts

test "time outside a shift is never a gap, and dogs can still be walked then" with scenarios {
  play(() => {
    Shelter { admin, ann, bo, rex, pip, .. } = Shelter()
    for weekday in 1..=7 { remove_shift(admin, weekday, "Evening") }
    expect admin.send(Server.coverage.slots()).size == 21
    for day in 1..=7 {
      wait_until(day, "10:00")
      _ = walk_live(ann, rex, 20m)
      wait_until(day, "14:00")
      _ = walk_live(ann, rex, 20m)
      if day == 3 {
        wait_until(day, "18:00")
        _ = walk_live(bo, pip, 20m)
        expect waited(bo, pip) == 0s
      }
    }

    wait_until(8, "09:00")
    shown = admin.send(Server.coverage.slots())
    expect shown.size == 14
      and shown.all(slot => slot.name != "Evening" and slot.sittings.size == 4)
    expect gaps(admin).is_empty()
  })
}

test "each date is judged by the hours that its shift had then" with scenarios, test_tabs {
  play(() => {
    Shelter { admin, ann, rex, .. } = Shelter()
    edit_shift(admin, listed(admin, 2, "Morning"), shift_of("Morning", "09:00", "12:00"))
    wait_until(2, "10:00")
    _ = walk_live(ann, rex, 20m)
    wait_until(3, "09:00")
    edit_shift(admin, listed(admin, 2, "Morning"), shift_of("Early", "07:00", "08:00"))
    wait_until(9, "10:00")
    _ = walk_live(ann, rex, 20m)
    wait_until(9, "13:00")

    tab = admin.open_tab("/shifts")
    tab.click("Tuesday Early shifts: 1 of 2")
    expect tab.texts(css(".when > *:not(.mark)")) == [
      "Tue, Mar 9", "7:00 AM to 8:00 AM", "Nobody walked",
      "Tue, Mar 2", "9:00 AM to noon", "Covered",
    ]
    expect tab.texts(css(".stranded .level")) == ["Rex", "Fern"]
  })
}

test "a change to today's shift leaves today as it was" with scenarios {
  play(() => {
    admin = Shelter().admin
    edit_shift(admin, listed(admin, 1, "Afternoon"), shift_of("Lunch", "12:00", "13:00"))
    wait_until(1, "16:00")
    expect gaps(admin) == ["1 afternoon: Rex Fern"]
    wait_until(8, "13:00")
    expect slot_named(admin, 1, "Lunch").sittings.map(it => (Int(it.date.day), Int(it.hours.to)))
      == [(15, 960), (22, 960), (1, 960), (8, 780)]
  })
}

test "a shift that the clocks skip is no gap" with scenarios {
  play(() => {
    admin = Shelter().admin
    admin.send(Server.setup.set_time_zone("America/New_York"))
    edit_shift(admin, listed(admin, 7, "Morning"), shift_of("Night", "02:00", "02:45"))
    wait_until(15, "09:00")
    expect gaps(admin).filter(gap => gap.contains("night")) == ["7 night: Rex Fern"]
  })
}

test "the report works with one shift, or none" with scenarios, test_tabs {
  play(() => {
    admin = Shelter().admin
    for shift in admin.send(Server.timetable.current()).shifts[1..] {
      admin.send(Server.timetable.remove(Seen.of(shift)))
    }

    wait_until(15, "12:00")
    tab = admin.open_tab("/shifts")
    expect tab.texts(css("h1"))
      == ["Monday mornings keep leaving difficult dogs without a qualified walker"]
    expect tab.count(css(".closed")) == 6
    remove_shift(admin, 1, "Morning")
    wait_until(16, "00:00")
    tab.reload()
    expect tab.texts(css("h1")) == ["There are no shifts in today's timetable"]
  })
}

// ## The rota

// One of Tuesday's shifts in March, in words.
fn account_of(staff: TestClient, day: Int, name: Str = "Afternoon") -> Text {
  sittings = slot_named(staff, 2, name).sittings
  found = sittings.first_where(it => it.date == march_date(day)) else panic("not listed")
  (walkers, absent) = (names_of(found.walkers), names_of(found.absent))
  dogs = found.stranded.map(dog => copy dog.name).join(" ")
  remedy = if found.was_qualified_absent { ", remind" } else { "" }
  "walked [{walkers}], absent [{absent}], stranded [{dogs}]{remedy}"
}

fn names_of(people: [Walker]) -> Text { people.map(person => copy person.name).join(" ") }

test "the report keeps who had signed up, after they drop later dates" with scenarios {
  play(() => {
    Shelter { admin, ann, .. } = Shelter()
    sign_up(ann, 2, "Afternoon", :onward)
    drop_out(ann, 9, "Afternoon")
    wait_until(10, "09:00")
    drop_out(ann, 23, "Afternoon", :onward)
    wait_until(17, "09:00")
    expect account_of(admin, each(2, 16)) == "walked [], absent [ann], stranded [Rex Fern], remind"
    expect account_of(admin, 9) == "walked [], absent [], stranded [Rex Fern]"
  })
}

test "someone who signed up and didn't walk is listed, by the log as it's corrected"
    with scenarios, test_tabs {
  play(() => {
    Shelter { admin, ann, bo, cy, rex, pip, .. } = Shelter()
    for walker in [ann, cy] { sign_up(walker, 2, "Afternoon") }
    wait_until(2, "11:59")
    drop_out(cy, 2, "Afternoon")
    wait_until(2, "13:00")
    _ = walk_live(bo, pip, 20m)
    wait_until(2, "16:00")
    missed = "walked [bo], absent [ann], stranded [Rex Fern], remind"
    expect account_of(admin, 2) == missed

    tab = admin.open_tab("/shifts")
    tab.click("Tuesday afternoons: 1 of 1")
    expect tab.texts(css(".walkers .level, .absent .level, .remedy"))
      == ["bo", "ann", "Remind: someone qualified had signed up."]
    tab.click("Tuesday mornings: 1 of 1")
    expect tab.texts(css(".absent, .remedy")) == ["Recruit: nobody qualified had signed up."]

    id = add_walk(ann, rex, between(2, "14:00", "14:20"))
    expect account_of(admin, 2) == "walked [ann bo], absent [], stranded []"
    correct_walk(ann, id, between(2, "10:59", "12:20"))
    expect account_of(admin, 2) == "walked [bo], absent [ann], stranded [Fern], remind"
    version = Version { id, is_open: false, corrections: 1 }
    ann.send(Server.corrections.strike(Seen.of(version), "Wrong day"))
    expect account_of(admin, 2) == missed
  })
}

test "someone on the rota counts if they went out up to an hour early, and were still out"
    with scenarios {
  (has_signed_up, out, length, expected) = each<(Bool, Str, Duration, Str)>(
    (true, "11:00", 2h, "walked [ann], absent [], stranded []"),
    (true, "11:59", 2m, "walked [ann], absent [], stranded []"),
    (true, "10:59", 121m, "walked [], absent [ann], stranded [Fern], remind"),
    (true, "11:30", 30m, "walked [], absent [ann], stranded [Rex Fern], remind"),
    (false, "11:00", 2h, "walked [], absent [], stranded [Fern]"),
  )

  play(() => {
    Shelter { admin, ann, rex, .. } = Shelter()
    if has_signed_up { sign_up(ann, 2, "Afternoon") }
    wait_until(2, out)
    _ = walk_live(ann, rex, length)
    wait_until(2, "16:00")
    expect account_of(admin, 2) == expected
    expect account_of(admin, 2, "Morning") == "walked [ann], absent [], stranded []"
  })
}

test "an early walker counts with that walk's clearance, and an absent one with the start's"
    with scenarios {
  (does_walk, first, second, expected) = each<(Bool, Level, Level, Str)>(
    (true, :amber, :red, "walked [bo], absent [], stranded [Rex]"),
    (true, :red, :green, "walked [bo], absent [], stranded []"),
    (false, :red, :green, "walked [], absent [bo], stranded [Rex Fern]"),
    (false, :green, :amber, "walked [], absent [bo], stranded [Rex Fern], remind"),
  )

  play(() => {
    Shelter { admin, bo, pip, .. } = Shelter()
    clear(admin, "bo", first)
    sign_up(bo, 2, "Afternoon")
    wait_until(2, "11:30")
    if does_walk { _ = bo.send(Server.walks.take_out(pip)) }
    wait_until(2, "11:59")
    clear(admin, "bo", second)
    wait_until(2, "12:01")
    clear(admin, "bo", first)
    wait_until(2, "16:00")
    expect account_of(admin, 2) == expected
  })
}

test "someone who is absent is listed even if there's no difficult dog" with scenarios, test_tabs {
  play(() => {
    admin = signed_in("admin")
    sign_up(cleared(admin, "ann", :green), 1, "Afternoon")
    wait_until(1, "16:00")
    tab = admin.open_tab("/shifts")
    tab.click("Monday afternoons: 0 of 0")
    expect tab.texts(css(".sitting .muted, .absent .level, .remedy"))
      == ["No difficult dogs", "ann"]
  })
}

// ## Closed dates

test "a closed shift keeps its place in the report, and is left out of its totals"
    with scenarios, test_tabs {
  play(() => {
    Shelter { admin, ann, bo, rex, pip, .. } = Shelter()
    sign_up(ann, 2, "Afternoon", :onward)
    close_day(admin, 9, "Holiday")
    wait_until(2, "13:00")
    _ = walk_live(ann, rex, 20m)
    wait_until(9, "13:00")
    if each(false, true) { _ = walk_live(bo, pip, 20m) }
    wait_until(16, "13:00")
    _ = walk_live(ann, rex, 20m)
    wait_until(23, "17:00")
    expect account_of(admin, 9) == "walked [], absent [], stranded []"
    expect account_of(admin, 23) == "walked [], absent [ann], stranded [Rex Fern], remind"

    tab = admin.open_tab("/shifts")
    tab.click("Tuesday afternoons: 1 of 3")
    expect tab.texts(css("[aria-pressed=true] .count")) == ["1 of 3"]
    expect tab.texts(css(".sitting :is(a, .muted, .level)")) == [
      "Tue, Mar 23", "Nobody walked", "ann", "Rex", "Fern",
      "Tue, Mar 16", "Covered", "ann",
      "Tue, Mar 9", "Closed: Holiday",
      "Tue, Mar 2", "Covered", "ann",
    ]

    // There have been 22 days of three shifts and two today, less the morning that the dogs came
    // and the three that were closed. Ann covered two.
    expect tab.count(css(".grid .mark-closed")) == 3
    expect tab.has_text(css(".lede"), "In 62 of the last 64 shifts")
  })
}

test "closing or reopening today doesn't hide who had signed up, or make a gap of a closed shift"
    with scenarios {
  play(() => {
    Shelter { admin, ann, .. } = Shelter()
    for name in ["Afternoon", "Evening"] { sign_up(ann, 2, name) }
    wait_until(2, "13:00")
    close_day(admin, 2)
    wait_until(2, "15:00")
    reopen_day(admin, 2)
    wait_until(3, "00:00")
    expect ["Morning", "Afternoon", "Evening"].map(name => account_of(admin, 2, name)) == [
      "walked [], absent [], stranded []",
      "walked [], absent [ann], stranded [Rex Fern], remind",
      "walked [], absent [], stranded [Rex Fern]",
    ]
  })
}

test "the report says when every shift with a difficult dog was closed" with scenarios, test_tabs {
  play(() => {
    admin = Shelter().admin
    close_day(admin, 1)
    wait_until(2, "09:00")
    expect admin.open_tab("/shifts").texts(css("h1"))
      == ["No open shift has had a difficult dog to walk yet"]
  })
}
