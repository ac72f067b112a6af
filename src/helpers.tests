// A small shelter that several files' scenes start from.
import calls { Edit }
import time { Date, TimeOfDay }
import zone { LocalTime }
import server/scenarios { TestClient, wait }
import ../share/moods { Mood }
import ./account { signed_in }
import ./corrections { Telling }
import ./dog_file
import ./dogs { add_dog }
import ./log
import ./volunteers { cleared }
import ./walks

// Ann and Cy are cleared for Red, and Bo for Green. Rex is Red, Fern is Amber, and Pip is Green.
pub data Shelter {
  admin: TestClient,
  ann: TestClient,
  bo: TestClient,
  cy: TestClient,
  rex: Text,
  fern: Text,
  pip: Text,
}

// They all arrive as the scene starts, at 9:00 on Monday, March 1.
pub fn Shelter.new() -> Shelter {
  admin = signed_in("admin")
  Shelter {
    ann: cleared(admin, "ann", :red),
    bo: cleared(admin, "bo", :green),
    cy: cleared(admin, "cy", :red),
    rex: add_dog(admin, "Rex", :red),
    fern: add_dog(admin, "Fern", :amber),
    pip: add_dog(admin, "Pip"),
    admin,
  }
}

// ## Time
// A scene starts at 9:00 UTC on Monday, March 1, 2027, so a `day` is one of that month's.

pub fn march_date(day: Int) -> Date { Date.of(2027, 3, day) else panic("no such day") }

pub fn march(day: Int, clock: Str) -> LocalTime {
  LocalTime { date: march_date(day), time: TimeOfDay.parse(clock) else panic("no such time") }
}

// Waits for the start of that minute, in UTC.
pub fn wait_until(day: Int, clock: Str) {
  LocalTime { date, time } = march(day, clock)
  wait(date.at(time) - Clock.now())
}

// ## Outings

// A walk that went fine, as someone would type it.
pub fn between(day: Int, out: Str, back: Str) -> Telling {
  Telling { out: march(day, out), back: march(day, back) }
}

// Takes the dog out now, and logs it back after `length`. Returns the outing's id.
pub fn walk_live(
  walker: TestClient,
  dog_id: Str,
  length: Duration,
  mood: Mood = :fine,
  note: Str = "",
) -> Text {
  outing = walker.send(Server.walks.take_out(dog_id))
  wait(length)
  walker.send(Server.walks.bring_back(outing, mood, note))
  outing
}

// Adds a missed walk, which is the user's own unless it has a `walker_id`. Returns its id.
pub fn add_walk(user: TestClient, dog_id: Str, telling: Telling, walker_id: Text? = none) -> Text {
  user.send(Server.corrections.add_missed(dog_id, walker_id, telling))
}

// `was` is what the user's screen shows. Only pass it for a screen that's behind the log.
pub fn correct_walk(user: TestClient, id: Str, telling: Telling, was: Telling? = none) {
  shown = was else user.send(Server.log.record(id)).standing?.telling else panic("it isn't over")
  _ = user.send(Server.corrections.correct(id, Edit.of(shown, telling), "Wrong time"))
}

// The clock on the dog's card. It's none while the dog is out.
pub fn waited(viewer: TestClient, dog_id: Str) -> Duration? {
  :waiting(length) = viewer.send(Server.dog_file.get(dog_id)).dog.status else return none
  length
}
