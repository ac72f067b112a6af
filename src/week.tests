import server/scenarios { TestClient, wait }
import ../share/levels { Level }
import ./account { joined, signed_in }
import ./calendar { Calendar }
import ./corrections { Telling, march }
import ./dogs { add_dog }
import ./main { play }
import ./volunteers { clear }

pub data Shelter { admin: TestClient, dogs: Map<Text, Text>, rexs_walk: Text }

pub fn add_walk(walker: TestClient, dog_id: Str, day: Int, out: Str, back: Str) -> Text {
  telling = Telling { out: march(day, out), back: march(day, back) }
  walker.send(Server.corrections.add_missed(dog_id, none, telling))
}

// It's 12:00 on Tuesday, March 9, so this week began on Wednesday the 3rd. Four dogs came at 9:00
// on the 1st, and their stretches in this week are these many hours long:
// - Pip (Green): 98, from before the week, then 47, 23, 1 and 19
// - Mo (Amber): 146, then 48
// - Rex (Red): 94.5, then 71
// - Bea (Green): 75, 47, 47 and 3
pub fn second_week() -> Shelter {
  setting_up = signed_in("admin")
  var dogs = Map<Text, Text>()
  clear(setting_up, "Admin", :red)
  arrivals: [(Str, Level)] = [("Pip", :green), ("Mo", :amber), ("Rex", :red), ("Bea", :green)]
  for (name, level) in arrivals { dogs[name] = add_dog(setting_up, name, level) }
  wait(195h)

  admin = signed_in("admin")
  for day in [5, 7, 8] { _ = add_walk(admin, dogs["Pip"], day, "11:00", "12:00") }
  _ = add_walk(admin, dogs["Pip"], 8, "13:00", "17:00")
  _ = add_walk(admin, dogs["Mo"], 7, "11:00", "12:00")
  _ = add_walk(admin, dogs["Rex"], 2, "13:00", "13:30")
  rexs_walk = add_walk(admin, dogs["Rex"], 6, "12:00", "13:00")
  _ = add_walk(admin, dogs["Bea"], 2, "04:00", "05:00")
  for day in [5, 7, 9] { _ = add_walk(admin, dogs["Bea"], day, "08:00", "09:00") }
  Shelter { admin, dogs, rexs_walk }
}

fn hours_of(line: Line) -> List<Int> { line.band.pieces.map(piece => piece.length / 1h) }

test "each band has the dog's stretches, and the three worst are marked" with scenarios {
  play(() => {
    week = second_week().admin.send(Server.week.ending(none))
    expect week.lines.map(line => line.dog.name) == ["Rex", "Mo", "Pip", "Bea"]
    expect week.lines.map(hours_of) == [[94, 71], [146, 48], [98, 47, 23, 1, 19], [75, 47, 47, 3]]
    expect week.lines.map(line => line.is_annotated) == [true, true, true, false]

    rex = week.lines[0].band
    expect rex.pieces.map(piece => (piece.from, piece.to)) == [(0, 84 * 60), (85 * 60, 156 * 60)]
    expect rex.cuts.map(cut => (cut.from, cut.to)) == [(84 * 60, 85 * 60)]
    expect rex.pieces.map(piece => piece.ended) == [march(6, "12:00"), none]
  })
}

test "an earlier week ends at its own last midnight" with scenarios {
  play(() => {
    admin = second_week().admin
    _ = add_dog(admin, "New")
    week = admin.send(Server.week.ending(Date.of(2027, 3, 2)))
    expect week.axis.now is none and week.lines.map(hours_of) == [[39], [39], [28, 10], [19, 19]]
    expect joined("mal").send(Server.week.ending(none)) fails e and e.kind is :forbidden
  })
}

test "the day that the clocks go forward is an hour shorter" {
  calendar = Calendar("America/New_York", time.parse("2027-03-15T16:00:00Z") else never)
  axis = Axis(calendar, Window(calendar, calendar.today()))
  expect axis.days.map(day => (day.to - day.from) / 60) == [24, 24, 24, 24, 24, 23, 24]
  expect axis.minutes == 167 * 60 and axis.now == 155 * 60
}
