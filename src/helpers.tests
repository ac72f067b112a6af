// The helpers and shelters that scenes share. One that only a single file uses stays in that file.
// The starter's are where its guide says: `play` in main.tests, `signed_in` and `joined` in
// account.tests, and `invited` in people.tests.
import calls { Edit, Seen }
import time { Date, TimeOfDay }
import zone { LocalTime }
import server/scenarios { TestClient, wait }
import ../share/levels { Level }
import ../share/moods { Mood }
import ../share/shifts { ShiftName }
import ./account { joined, signed_in }
import ./closure { ClosingReason }
import ./closures { Closed, Closing }
import ./corrections { Telling, Version }
import ./coverage { Slot }
import ./dog { DogName }
import ./dog_file
import ./dogs
import ./log
import ./rota { RotaSitting }
import ./sign_ups { Reach }
import ./timetable { Listed }
import ./volunteers { Volunteer }
import ./walks

// ## Time
// A scene starts at 9:00 UTC on Monday, March 1, 2027, so a `day` is one of that month's.

pub fn march_date(day: Int) -> Date { Date.of(2027, 3, day) else panic("no such day") }

pub fn march(day: Int, clock: Str) -> LocalTime {
  LocalTime { date: march_date(day), time: TimeOfDay.parse(clock) else panic("no such time") }
}

// Waits for the start of that minute, in UTC.
pub fn wait_until(day: Int, clock: Str) {
  LocalTime { date, time } = march(day, clock)
  wait(date.at(time) - Clock.now())
}

// ## People

pub fn volunteer_named(staff: TestClient, name: Str) -> Volunteer {
  everyone = staff.send(Server.volunteers.list())
  copy (everyone.first_where(it => it.name == name) else panic("not listed"))
}

pub fn clear(staff: TestClient, name: Str, clearance: Level?) {
  staff.send(Server.volunteers.set_clearance(Seen.of(volunteer_named(staff, name)), clearance))
}

// Has someone join, and clears them.
pub fn cleared(staff: TestClient, name: Str, level: Level) -> TestClient {
  newcomer = joined(name)
  clear(staff, name, level)
  newcomer
}

// ## Dogs

// Returns the new dog's id.
pub fn add_dog(staff: TestClient, name: DogName, level: Level = :green) -> Text {
  staff.send(Server.dogs.add(dogs.Details { name, kennel: "A1", level }))
}

pub fn profile_of(staff: TestClient, id: Str) -> dogs.Profile {
  copy (staff.send(Server.dogs.list()).first_where(it => it.id == id) else panic("not listed"))
}

pub fn set_handling(staff: TestClient, id: Str, level: Level, is_resting: Bool = false) {
  was = profile_of(staff, id).details
  _ = staff.send(Server.dogs.update(id, Edit.of(was, dogs.Details { ..was, level, is_resting })))
}

// The clock on the dog's card. It's none while the dog is out.
pub fn waited(viewer: TestClient, dog_id: Str) -> Duration? {
  :waiting(length) = viewer.send(Server.dog_file.get(dog_id)).dog.status else return none
  length
}

// ## Outings

// A walk that went fine, as someone would type it.
pub fn between(day: Int, out: Str, back: Str) -> Telling {
  Telling { out: march(day, out), back: march(day, back) }
}

// Takes the dog out now, and logs it back after `length`. Returns the outing's id.
pub fn walk_live(
  walker: TestClient,
  dog_id: Str,
  length: Duration,
  mood: Mood = :fine,
  note: Str = "",
) -> Text {
  outing = walker.send(Server.walks.take_out(dog_id))
  wait(length)
  walker.send(Server.walks.bring_back(outing, mood, note))
  outing
}

// Adds a missed walk, which is the user's own unless it has a `walker_id`. Returns its id.
pub fn add_walk(user: TestClient, dog_id: Str, telling: Telling, walker_id: Text? = none) -> Text {
  user.send(Server.corrections.add_missed(dog_id, walker_id, telling))
}

// `was` is what the user's screen shows. Only pass it for a screen that's behind the log.
pub fn correct_walk(user: TestClient, id: Str, telling: Telling, was: Telling? = none) {
  shown = was else user.send(Server.log.record(id)).standing?.telling else panic("it isn't over")
  _ = user.send(Server.corrections.correct(id, Edit.of(shown, telling), "Wrong time"))
}

// Uses each call that changes an outing, in an order that a generated test wouldn't find by itself.
pub fn log_outings(walker: TestClient, dog_id: Str) {
  first = walker.send(Server.walks.take_out(dog_id))
  some(:out(trip)) = walker.send(Server.walks.board()).out_with_me?.status else panic("it's out")
  walker.send(Server.walks.bring_back(first, :fine, ""))
  walker.send(Server.corrections.strike(Seen.of(Version { id: first, is_open: false }), "A slip"))
  instant = Telling { out: trip.since, back: trip.since }
  second = walker.send(Server.corrections.add_missed(dog_id, none, instant))
  change = Edit.of(instant, Telling { ..instant, mood: :great })
  _ = walker.send(Server.corrections.correct(second, change, "A slip"))
}

// ## The timetable

pub fn shift_of(name: ShiftName, start: Str, end: Str) -> timetable.Details {
  timetable.Details {
    name,
    start: TimeOfDay.parse(start) else panic("no such time"),
    end: TimeOfDay.parse(end) else panic("no such time"),
  }
}

pub fn listed(staff: TestClient, weekday: Int, name: Str) -> Listed {
  shifts = staff.send(Server.timetable.current()).shifts
  copy (shifts.first_where(it => it.weekday == weekday and it.details.name == name)
    else panic("not listed"))
}

pub fn edit_shift(user: TestClient, shift: Listed, details: timetable.Details) {
  _ = user.send(Server.timetable.update(shift.weekday, shift.id, Edit.of(shift.details, details)))
}

pub fn remove_shift(staff: TestClient, weekday: Int, name: Str) {
  staff.send(Server.timetable.remove(Seen.of(listed(staff, weekday, name))))
}

// ## The rota and the report

// That shift on that day in March, as this person's rota has it.
pub fn sitting_of(user: TestClient, day: Int, name: Str) -> RotaSitting {
  sittings = user.send(Server.rota.days()).flat_map(it => copy it.sittings)
  copy (sittings.first_where(it => it.date == march_date(day) and it.name == name)
    else panic("not on the rota"))
}

// Everyone on the staff's rota, as in "2 Afternoon: ann cy".
pub fn whole_rota(staff: TestClient) -> List<Text> {
  staff.send(Server.rota.days()).flat_map(day => {
    day.sittings.filter(it => it.head_count > 0).map(it => {
      names = (it.for_staff else panic("they aren't staff")).coming.map(person => copy person.name)
      Text("{it.date.day} {it.name}: {names.join(" ")}")
    })
  })
}

pub fn uncovered(staff: TestClient, day: Int = 2, name: Str = "Afternoon") -> List<Text> {
  (sitting_of(staff, day, name).for_staff else never).uncovered.map(dog => copy dog.name)
}

pub fn sign_up(user: TestClient, day: Int, name: Str, reach: Reach = :once, whom: Text? = none) {
  user.send(Server.sign_ups.add(sitting_of(user, day, name).shift_id, march_date(day), reach, whom))
}

pub fn drop_out(user: TestClient, day: Int, name: Str, reach: Reach = :once, whom: Text? = none) {
  shift_id = copy sitting_of(user, day, name).shift_id
  user.send(Server.sign_ups.drop(shift_id, march_date(day), reach, whom))
}

pub fn slot_named(staff: TestClient, weekday: Int, name: Str) -> Slot {
  shown = staff.send(Server.coverage.slots())
  copy (shown.first_where(it => it.weekday == weekday and it.name == name) else panic("not listed"))
}

// ## Closed dates

// What staff are told before they close that day in March.
pub fn preview_of(staff: TestClient, day: Int) -> Closing {
  staff.send(Server.closures.preview(march_date(day)))
}

pub fn close_day(staff: TestClient, day: Int, reason: ClosingReason = "Snow") {
  staff.send(Server.closures.close(Seen.of(preview_of(staff, day)), reason))
}

pub fn reopen_day(staff: TestClient, day: Int, reason: Text = "Snow") {
  staff.send(Server.closures.reopen(Seen.of(Closed { date: march_date(day), reason })))
}

// Why that day is closed, and then why each of its shifts is. It's "" if open.
pub fn reasons(user: TestClient, day: Int) -> List<Text> {
  days = user.send(Server.rota.days())
  found = days.first_where(it => it.date == march_date(day)) else panic("not on the rota")
  [Text(found.closed_for else "")] + found.sittings.map(it => Text(it.closed_for else ""))
}

// ## Shelters to start from

// Ann and Cy are cleared for Red, and Bo for Green. Rex is Red, Fern is Amber, and Pip is Green.
pub data Shelter {
  admin: TestClient,
  ann: TestClient,
  bo: TestClient,
  cy: TestClient,
  rex: Text,
  fern: Text,
  pip: Text,
}

// They all arrive as the scene starts, at 9:00 on Monday, March 1.
pub fn Shelter.new() -> Shelter {
  admin = signed_in("admin")
  Shelter {
    ann: cleared(admin, "ann", :red),
    bo: cleared(admin, "bo", :green),
    cy: cleared(admin, "cy", :red),
    rex: add_dog(admin, "Rex", :red),
    fern: add_dog(admin, "Fern", :amber),
    pip: add_dog(admin, "Pip"),
    admin,
  }
}

pub data OneWalk { admin: TestClient, ann: TestClient, bo: TestClient, rex: Text, outing: Text }

// It's 15:00. Rex arrived at 9:00, and was out with Ann from 10:00 to 10:30, which is `outing`.
pub fn after_one_walk() -> OneWalk {
  admin = signed_in("admin")
  (ann, bo) = (cleared(admin, "ann", :green), cleared(admin, "bo", :green))
  rex = add_dog(admin, "Rex")
  wait(1h)
  outing = walk_live(ann, rex, 30m)
  wait(270m)
  OneWalk { admin, ann, bo, rex, outing }
}

pub data SecondWeek { admin: TestClient, dogs: Map<Text, Text>, rexs_walk: Text }

// It's 12:00 on Tuesday, March 9, so this week began on Wednesday the 3rd. Four dogs came at 9:00
// on the 1st, and their stretches in this week are these many hours long:
// - Pip (Green): 98, from before the week, then 47, 23, 1 and 19
// - Mo (Amber): 146, then 48
// - Rex (Red): 94.5, then 71
// - Bea (Green): 75, 47, 47 and 3
pub fn second_week() -> SecondWeek {
  setting_up = signed_in("admin")
  var ids = Map<Text, Text>()
  clear(setting_up, "Admin", :red)
  arrivals: [(Str, Level)] = [("Pip", :green), ("Mo", :amber), ("Rex", :red), ("Bea", :green)]
  for (name, level) in arrivals { ids[name] = add_dog(setting_up, name, level) }
  wait(195h)

  admin = signed_in("admin")
  for day in [5, 7, 8] {
    _ = add_walk(admin, ids["Pip"], between(day, "11:00", "12:00"))
  }

  _ = add_walk(admin, ids["Pip"], between(8, "13:00", "17:00"))
  _ = add_walk(admin, ids["Mo"], between(7, "11:00", "12:00"))
  _ = add_walk(admin, ids["Rex"], between(2, "13:00", "13:30"))
  rexs_walk = add_walk(admin, ids["Rex"], between(6, "12:00", "13:00"))
  _ = add_walk(admin, ids["Bea"], between(2, "04:00", "05:00"))
  for day in [5, 7, 9] {
    _ = add_walk(admin, ids["Bea"], between(day, "08:00", "09:00"))
  }

  SecondWeek { admin, dogs: ids, rexs_walk }
}
