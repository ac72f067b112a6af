import tasks
import test_tabs { css }
import time
import server/scenarios { TestClient, wait }
import ../share/levels { Level }
import ./account { joined, signed_in }
import ./dogs
import ./helpers {
  OneWalk, add_dog, add_walk, after_one_walk, between, clear, correct_walk, march, profile_of,
  set_handling, volunteer_named,
}
import ./main { play }
import ./walks
import ./people
import ./log
import ./setup

// The walk as Ann first logged it.
fn as_logged() -> Telling { between(1, "10:00", "10:30") }

// Returns "Saved", or else why it was refused.
fn answer_to<T>(attempt: fn() -> T fails calls.CallError) -> Text {
  _ = attempt() catch refusal { return refusal.message }
  "Saved"
}

fn offered_wait(walker: TestClient) -> Duration? {
  :waiting(length) = (try walker.send(Server.walks.board()).offered).status else return none
  length
}

test "the clock follows a correction, a missed walk and a strike" with scenarios {
  play(() => {
    OneWalk { admin, ann, bo, rex, outing } = after_one_walk()
    expect offered_wait(bo) == 270m
    expect correct_walk(ann, outing, between(1, "11:00", "13:00")) succeeds
    expect offered_wait(bo) == 2h

    // This one is logged last, but isn't the latest.
    expect add_walk(bo, rex, between(1, "09:15", "09:45")) succeeds
    expect offered_wait(bo) == 2h
    seen = Version { id: outing, is_open: false, corrections: 1 }
    admin.send(Server.corrections.strike(Seen.of(seen), "Wrong dog"))
    expect offered_wait(bo) == 315m
    expect correct_walk(ann, outing, between(1, "10:00", "11:00"), was: as_logged()) fails e
      and e.message == "That outing has been struck out."
  })
}

test "impossible times are refused, and leave the clock alone" with scenarios {
  play(() => {
    OneWalk { ann, bo, rex, outing, .. } = after_one_walk()
    expect add_walk(bo, rex, between(1, "12:00", "12:30")) succeeds
    expect correct_walk(ann, outing, between(1, "10:00", "12:01")) fails e
      and e.message == "Rex was out with bo during that time."
    expect add_walk(ann, rex, between(1, "12:10", "12:20")) fails e
      and e.message == "Rex was out with bo during that time."
    expect correct_walk(ann, outing, between(1, "14:00", "15:01")) fails e
      and e.message == "That time hasn't come yet."
    expect correct_walk(ann, outing, between(1, "08:59", "10:30")) fails e
      and e.message == "Rex hadn't arrived by then."
    expect correct_walk(ann, outing, between(1, "10:00", "09:59")) fails e
      and e.message == "A dog can't come back before it goes out."
    expect correct_walk(ann, outing, between(1, "10:00", "10:30")) fails e
      and e.message == "Nothing has been changed."
    expect offered_wait(bo) == 150m
    expect correct_walk(ann, outing, between(1, "10:00", "12:00")) succeeds
  })
}

test "a past walk goes by the clearance and the level of its own time" with scenarios {
  play(() => {
    OneWalk { admin, ann, rex, .. } = after_one_walk()
    set_handling(admin, rex, :red)
    wait(1h)
    clear(admin, "ann", :red)
    wait(1h)
    expect add_walk(ann, rex, between(1, "15:10", "15:30")) fails e
      and e.message == "ann wasn't cleared for Red dogs at that time."
    expect add_walk(ann, rex, between(1, "14:10", "14:30")) succeeds
    expect add_walk(ann, rex, between(1, "16:00", "16:30")) succeeds
  })
}

test "a walk isn't stretched over a time when its walker couldn't take the dog" with scenarios {
  (clearance, level, is_resting, refusal) = each<(Level, Level, Bool, Str)>(
    (:amber, :red, false, "ann wasn't cleared for Red dogs during that time."),
    (:green, :amber, false, "ann wasn't cleared for Amber dogs during that time."),
    (:red, :green, true, "Rex was on kennel rest during that time."),
  )

  play(() => {
    OneWalk { admin, ann, rex, outing, .. } = after_one_walk()
    clear(admin, "ann", clearance)
    set_handling(admin, rex, level, is_resting)
    wait(2h)

    // It's over by now, so neither end of the walk would give it away.
    set_handling(admin, rex, :green)
    wait(1h)
    expect correct_walk(ann, outing, between(1, "10:00", "18:00")) fails e and e.message == refusal
    expect correct_walk(admin, outing, between(1, "10:00", "15:01")) fails e
      and e.message == refusal
    expect add_walk(ann, rex, between(1, "14:59", "18:00")) fails e and e.message == refusal
    expect offered_wait(ann) == 450m
    expect correct_walk(ann, outing, between(1, "11:00", "15:00")) succeeds
  })
}

test "a walk that was under way when its dog was put on rest can be put right" with scenarios {
  play(() => {
    OneWalk { admin, ann, rex, .. } = after_one_walk()
    outing = ann.send(Server.walks.take_out(rex))
    wait(10m)
    set_handling(admin, rex, :green, is_resting: true)
    wait(170m)
    ann.send(Server.walks.bring_back(outing, :fine, ""))
    change = Edit.of(between(1, "15:00", "18:00"), between(1, "14:55", "15:30"))
    expect ann.send(Server.corrections.correct(outing, change, "I forgot"))
      == between(1, "14:55", "15:30")
  })
}

test "only staff put someone else's outings right" with scenarios {
  play(() => {
    OneWalk { admin, ann, bo, rex, outing } = after_one_walk()
    (ann_id, noon) = (volunteer_named(admin, "ann").id, between(1, "12:00", "12:30"))
    striking = Server.corrections.strike(Seen.of(Version { id: outing, is_open: false }), "No")
    expect correct_walk(bo, outing, noon) fails e and e.message.starts_with("Only staff")
    expect bo.send(striking) fails e and e.kind is :forbidden
    expect add_walk(bo, rex, noon, ann_id) fails e
      and e.message == "Only staff can log an outing for someone else."
    expect add_walk(admin, rex, noon, ann_id) succeeds

    clear(admin, "ann", none)
    expect ann.send(striking) fails e and e.kind is :forbidden
    expect correct_walk(admin, outing, between(1, "10:00", "10:45")) succeeds
  })
}

test "an outing can be corrected twenty times, and after that only struck out" with scenarios {
  play(() => {
    OneWalk { admin, ann, rex, outing, .. } = after_one_walk()
    var was = between(1, "10:00", "10:30")
    for count in 1..=20 {
      change = Edit.of(was, Telling { ..was, note: "Take {count}" })
      was = ann.send(Server.corrections.correct(outing, change, "A slip"))
    }

    right = between(1, "10:00", "10:45")
    for person in [copy ann, admin] {
      expect person.send(Server.corrections.correct(outing, Edit.of(was, right), "A slip")) fails e
        and e.message == "That outing has been corrected 20 times. Strike it out and add it again."
    }

    seen = Version { id: outing, is_open: false, corrections: 20 }
    ann.send(Server.corrections.strike(Seen.of(seen), "Starting again"))
    expect add_walk(ann, rex, right) succeeds
    expect offered_wait(ann) == 255m
  })
}

test "a screen that's behind can't overwrite or strike a newer correction" with scenarios {
  play(() => {
    OneWalk { admin, ann, outing, .. } = after_one_walk()
    expect correct_walk(admin, outing, between(1, "10:00", "10:45")) succeeds
    expect correct_walk(ann, outing, between(1, "10:00", "10:20"), was: as_logged()) fails e
      and e.code == "changed_elsewhere"
    striking = Server.corrections.strike(Seen.of(Version { id: outing, is_open: false }), "No")
    expect ann.send(striking) fails e and e.code == "changed_elsewhere"
    expect offered_wait(ann) == 255m
  })
}

test "of two corrections and a missed walk that race for one hour, one is saved" with scenarios {
  play(() => {
    OneWalk { admin, ann, bo, rex, outing } = after_one_walk()
    simulate(only: [], () => {
      replies = tasks.map_index(3, i => answer_to(() => match i {
        0 => correct_walk(ann, outing, between(1, "12:00", "12:20"), was: as_logged())
        1 => correct_walk(admin, outing, between(1, "12:00", "12:40"), was: as_logged())
        else => _ = add_walk(bo, rex, between(1, "12:10", "13:00"))
      }))

      expect replies.count(reply => reply == "Saved") == 1
      winner = replies.find_where(reply => reply == "Saved") else never
      expect offered_wait(bo) == [160m, 140m, 120m][winner]
    })
  })
}

test "the form offers just the dogs and walkers that a recent walk can be added for"
    with scenarios {
  (has_left, clearance, days) = (each(false, true), each<Level?>(:green, none), each(0, 28))
  play(() => {
    OneWalk { admin: earlier, rex, .. } = after_one_walk()
    _ = joined("mal")
    earlier.send(Server.dogs.set_left(Seen.of(profile_of(earlier, rex)), has_left))
    clear(earlier, "bo", clearance)
    wait(24h * days)

    admin = signed_in("admin")
    Choices { dogs, other_walkers, .. } = admin.send(Server.corrections.choices())
    for (name, clock) in [("ann", "11:00"), ("bo", "12:00"), ("mal", "13:00")] {
      id = volunteer_named(admin, name).id
      is_offered = dogs.any(it => it.id == rex) and other_walkers.any(it => it.id == id)
      expect is_offered
        == (answer_to(() => add_walk(admin, rex, between(1, clock, clock), id)) == "Saved")
    }
  })
}

test "an invitation can't be withdrawn once the log names that person" with scenarios {
  play(() => {
    OneWalk { admin, rex, .. } = after_one_walk()
    admin.send(Server.people.invite("cy", "cy@example.com", :member))
    clear(admin, "cy", :green)
    cy = volunteer_named(admin, "cy").id
    expect add_walk(admin, rex, between(1, "15:00", "15:00"), cy) succeeds
    expect admin.send(Server.people.withdraw(cy)) fails e
      and e.message.contains("outings in the log")
  })
}

// ## The night that the clocks go back

fn sydney(clock: Str) -> LocalTime {
  LocalTime { ..march(1, clock), date: time.Date.of(2027, 4, 4) else never }
}

test "a walk in the hour that comes twice can be corrected, or added" with scenarios {
  play(() => {
    setting_up = signed_in("admin")
    setting_up.send(Server.setup.set_time_zone("Australia/Sydney"))
    clear(setting_up, "Admin", :green)
    (rex, mo) = (add_dog(setting_up, "Rex"), add_dog(setting_up, "Mo"))

    // At 3:00 on April 4, which is 16:00 on the 3rd in UTC, it's 2:00 again.
    wait(33 * 24h + 7h + 15m)
    admin = signed_in("admin")
    outing = admin.send(Server.walks.take_out(rex))
    wait(30m)
    admin.send(Server.walks.bring_back(outing, :fine, ""))
    was = Telling { out: sydney("02:15"), back: sydney("02:45") }
    change = Edit.of(was, Telling { ..was, out: sydney("02:10") })
    _ = admin.send(Server.corrections.correct(outing, change, "We left earlier"))
    expect admin.send(Server.log.record(outing)).standing?.length == 35m

    expect add_walk(admin, mo, Telling { out: sydney("02:50"), back: sydney("02:10") }) succeeds
    expect offered_wait(admin) == 35m
  })
}

type Minutes = Int where 0 <= it < 60
type Offset = Int where -150 <= it <= 150

// The clocks go back, and then forward, in a zone on each side of UTC.
fn near_a_change(offset: Offset) -> (Text, Moment) {
  (zone, change) = each(
    ("America/New_York", "2027-11-07T06:00:00Z"),
    ("Australia/Sydney", "2027-04-03T16:00:00Z"),
    ("America/New_York", "2027-03-14T07:00:00Z"),
    ("Australia/Sydney", "2027-10-02T16:00:00Z"),
  )

  (Text(zone), (time.parse(change) else never) + 1m * offset)
}

fn lasting(out_at: Moment, minutes: Int) -> Entry {
  Entry { out_at, back: Return { at: out_at + 1m * minutes, mood: :fine, note: "" } }
}

fn typed_in(calendar: Calendar, real: Entry, saved: Entry? = none) -> Entry {
  entry_of(calendar, telling_of(calendar, real) else never, saved)
}

test "a walk of under an hour that has just ended is read as it happened" (
  offset: Offset,
  length: Minutes,
) {
  (zone, out_at) = near_a_change(offset)
  real = lasting(out_at, length)
  expect typed_in(Calendar(zone, out_at + 1m * length), real) == real
}

test "correcting one end of a walk to within an hour of the other moves just that end" (
  offset: Offset,
  length: Minutes,
  error: Minutes,
) {
  (zone, out_at) = near_a_change(offset)
  (calendar, real) = (Calendar(zone, out_at + 24h), lasting(out_at, length))
  for saved in [lasting(out_at, error), lasting(out_at + 1m * (length - error), error)] {
    expect typed_in(calendar, real, saved) == real
  }
}

test "times that are left as they were don't move, however long the walk" (
  offset: Offset,
  length: u8,
) {
  (zone, out_at) = near_a_change(offset)
  saved = lasting(out_at, length)
  expect typed_in(Calendar(zone, out_at + 24h), saved, saved) == saved
}

// ## Through the page

test "a walker corrects their outing, after a mistake that's explained" with scenarios, test_tabs {
  play(() => {
    OneWalk { ann, bo, outing, .. } = after_one_walk()
    expect not bo.open_tab("/log/{outing}").is_visible("Correct")
    tab = ann.open_tab("/log/{outing}")
    tab.click("Correct")
    tab.type("Came back", "2027-03-01T16:00")
    tab.type("Reason", "We stayed out longer")
    tab.click("Save correction")
    expect tab.is_visible("That time hasn't come yet.")
    tab.type("Came back", "2027-03-01T11:00")
    tab.click("Save correction")
    expect tab.is_visible("Reason: We stayed out longer") and offered_wait(bo) == 4h

    tab.click("Strike out")
    tab.type("Reason", "It was another dog")
    tab.click("Strike it out")
    expect tab.count(css("li del")) == 2 and offered_wait(bo) == 6h
    expect not tab.is_visible("Correct")
  })
}

test "a tap by mistake is taken back, and the clock carries on" with scenarios, test_tabs {
  play(() => {
    tab = after_one_walk().bo.open_tab("/walk")
    tab.click("Take Rex out")
    tab.click("We didn't go out after all")
    tab.click("Strike it out")
    expect tab.texts(css(".clock")) == ["4h 30m in the kennel"]
  })
}

test "someone who forgot to log a dog back is led on to correct the time"
    with scenarios, test_tabs {
  play(() => {
    OneWalk { bo, rex, .. } = after_one_walk()
    outing = bo.send(Server.walks.take_out(rex))
    wait(3h)
    tab = bo.open_tab("/walk")
    expect tab.is_visible("Did Rex come back earlier? Log it now, and then correct the time.")
    tab.click("Great")
    tab.click("Log Rex back")
    expect tab.address() == "/log/{outing}" and tab.is_visible("Correct")
  })
}

test "someone with no clearance left isn't led to a correction that they can't make"
    with scenarios, test_tabs {
  play(() => {
    OneWalk { admin, bo, rex, .. } = after_one_walk()
    _ = bo.send(Server.walks.take_out(rex))
    clear(admin, "bo", none)
    wait(3h)
    tab = bo.open_tab("/walk")
    advice = tab.texts(css(".alert"))
    tab.click("Great")
    tab.click("Log Rex back")
    expect tab.address() == "/walk"
    expect advice == ["Did Rex come back earlier? Log it now, and ask staff to correct the time."]
  })
}

test "a return leads on to a correction just when it's late and the server would take one"
    with scenarios, test_tabs {
  (name, clearance, length) = (each("bo", "Admin"), each<Level?>(:green, none), each(119m, 2h))
  play(() => {
    OneWalk { admin, bo, rex, .. } = after_one_walk()
    walker = if name == "bo" { bo } else { copy admin }
    clear(admin, name, :green)
    outing = walker.send(Server.walks.take_out(rex))
    clear(admin, name, clearance)
    wait(length)
    tab = walker.open_tab("/walk")
    is_promised = tab.has_text(css("body"), "and then correct the time")
    tab.click("Fine")
    tab.click("Log Rex back")

    was = admin.send(Server.log.record(outing)).standing?.telling else never
    fixing =
      Server.corrections.correct(outing, Edit.of(was, between(1, "15:00", "15:30")), "I forgot")
    should_lead_on = length >= 2h and walker.post_call(fixing).status() == 200
    expect is_promised == should_lead_on and tab.is_visible("Correct") == should_lead_on
    expect tab.address() == if should_lead_on { "/log/{outing}" } else { "/walk" }
  })
}

test "staff add a walk that a volunteer forgot to log" with scenarios, test_tabs {
  play(() => {
    OneWalk { admin, bo, .. } = after_one_walk()
    expect bo.send(Server.corrections.choices()).other_walkers.is_empty()
    tab = admin.open_tab("/log")
    tab.click("Add a missed walk")
    tab.type("Which dog", "Rex (A1)")
    tab.type("Who walked", "bo")
    tab.type("Came back", "2027-03-01T14:50")
    tab.click("Add to the log")
    expect tab.texts(css("td"))[..7]
      == ["2:30 PM – 2:50 PM", "Rex", "bo", "20m", "Fine", "", "Added later"]
    expect offered_wait(bo) == 10m
  })
}

test "a missed walk can be added after the dog has left and its walker has stopped"
    with scenarios, test_tabs {
  play(() => {
    OneWalk { admin, rex, .. } = after_one_walk()
    admin.send(Server.dogs.set_left(Seen.of(profile_of(admin, rex)), true))
    clear(admin, "bo", none)
    tab = admin.open_tab("/log")
    tab.click("Add a missed walk")
    tab.type("Which dog", "Rex (A1, has left)")
    tab.type("Who walked", "bo")
    tab.click("Add to the log")
    expect tab.texts(css("td"))[..3] == ["2:30 PM – 3:00 PM", "Rex", "bo"]
  })
}
