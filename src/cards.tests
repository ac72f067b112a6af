// Whoever has a dog out is shown what its last walker said.
import calls { Edit, Seen }
import test_tabs { BrowserTab, css }
import server/scenarios { TestClient, wait }
import ./corrections { Telling, Version }
import ./dogs
import ./helpers {
  Shelter, add_dog, add_walk, between, cleared, correct_walk, march, profile_of, wait_until,
  walk_live,
}
import ./main { play }
import ./walks

const own_note = "Note for the next walker"

fn last_said(tab: BrowserTab) -> List<Text> { tab.texts(css(".is-out .last")) }

// Whether it's all on a phone's screen, between the bars at the top and the bottom.
fn is_in_sight(tab: BrowserTab, selector: Str) -> Bool {
  (box, top, bottom) = (
    tab.bounding_box(css(selector)),
    tab.bounding_box(css(".shell > header")),
    tab.bounding_box(css(".shell nav")),
  )

  max(top.y + top.height, 0.0) <= box.y and box.y + box.height <= bottom.y
}

test "someone who takes a dog from Also waiting is shown its last outing"
    with scenarios, test_tabs {
  set_time_limit(2m)
  play(() => {
    Shelter { ann, bo, cy, rex, .. } = Shelter()
    _ = walk_live(cy, rex, 20m, :hard, "Bit me. Use the muzzle.")
    wait_until(1, "15:00")
    tab = ann.open_tab("/walk")
    tab.resize(390, 660)
    expect tab.texts(css("h1")) == ["Fern"]
    tab.click("Take Rex out")
    expect last_said(tab)
      == ["Hard going Last out with cy, Mon, Mar 1, 9:20 AM. “Bit me. Use the muzzle.”"]
    expect is_in_sight(tab, ".last") and tab.value(own_note) == ""

    bos = bo.open_tab("/walk")
    bos.click("Take Pip out")
    expect bos.is_visible("Out with you") and bos.count(css(".last")) == 0
  })
}

test "the last outing follows a correction and a strike, and what's typed stays"
    with scenarios, test_tabs {
  play(() => {
    Shelter { admin, ann, cy, rex, .. } = Shelter()
    _ = walk_live(cy, rex, 20m, :fine, "Likes the ball")
    wait_until(1, "10:00")
    second = walk_live(cy, rex, 20m, :nervous, "Shy of bikes")
    wait_until(1, "11:00")
    tab = ann.open_tab("/walk")
    tab.click("Take Rex out")
    tab.type(own_note, "Pulled a bit")
    expect last_said(tab) == ["Nervous Last out with cy, Mon, Mar 1, 10:20 AM. “Shy of bikes”"]

    was = Telling { ..between(1, "10:00", "10:20"), mood: :nervous, note: "Shy of bikes" }
    change = Edit.of(was, Telling { ..was, note: "Shy of buses" })
    _ = cy.send(Server.corrections.correct(second, change, "A slip"))
    wait(5s)
    expect last_said(tab) == ["Nervous Last out with cy, Mon, Mar 1, 10:20 AM. “Shy of buses”"]

    seen = Seen.of(Version { id: second, is_open: false, corrections: 1 })
    admin.send(Server.corrections.strike(seen, "Wrong dog"))
    wait(5s)
    expect last_said(tab) == ["Fine Last out with cy, Mon, Mar 1, 9:20 AM. “Likes the ball”"]
    expect tab.value(own_note) == "Pulled a bit"
  })
}

// ## However the dog was chosen, and whatever its past

type Way = offered | also_waiting | other_device

// Ann takes Rex out, and this returns her screen. She's offered him once the others have been out.
fn take_rex(shelter: Shelter, way: Way, prepare: fn(BrowserTab)) -> BrowserTab {
  Shelter { ann, cy, rex, .. } = shelter
  wait(1m)
  while way is :offered and ann.send(Server.walks.board()).offered is some(dog) and dog.id != rex {
    _ = walk_live(cy, dog.id, 0s)
  }

  tab = ann.open_tab("/walk")
  prepare(tab)
  if way is :other_device {
    _ = ann.send(Server.walks.take_out(rex))
    wait(5s)
  } else {
    tab.click("Take Rex out")
  }

  tab
}

type Logging = live(Mood) | later(Mood) | found
type Fate = stands | struck_out | moved_back(Mood)
type Past = List<(Logging, Fate)> where it.size <= 4

// That hour and minute of Tuesday, or of Monday if the hour is negative.
fn tuesday(hour: Int, minute: Int = 0) -> LocalTime {
  march(if hour < 0 { 1 } else { 2 }, "{hour.floor_mod(24).zero_pad(2)}:{minute.zero_pad(2)}")
}

// What's shown of a half-hour walk that began at that hour.
fn saying(hour: Int, mood: Mood?, note: Str) -> Text {
  day = if hour < 0 { "Mon, Mar 1" } else { "Tue, Mar 2" }
  when = "{day}, {hour.floor_mod(12)}:30 {if hour < 0 { "PM" } else { "AM" }}"
  how = mood else return "Last out with cy, {when} (end assumed)."
  "{how.label} Last out with cy, {when}. “{note}”"
}

test "the walker is shown the latest outing that stands, as it was last corrected" (
  past: Past,
  way: Way,
) with scenarios, test_tabs {
  set_time_limit(2m)
  play(() => {
    shelter = Shelter()
    Shelter { cy, rex, .. } = shelter

    // Cy's walks begin at 1:00, 4:00 and so on. `said` has each one's hour, and what's shown of it.
    var ids = Map<Int, Text>(), said = Map<Int, (Int, Text)>()
    for i, (logging, _) in past {
      hour = 3 * i + 1
      wait_until(2, "{hour.zero_pad(2)}:00")
      if logging is :later(_) { continue }
      ids[i] = cy.send(Server.walks.take_out(rex))
      if logging is :live(mood) {
        wait(30m)
        cy.send(Server.walks.bring_back(ids[i], mood, "Note {i}"))
        said[i] = (hour, saying(hour, mood, "Note {i}"))
      } else {
        wait(2h)
        cy.send(Server.walks.mark_found(ids[i]))
        said[i] = (hour, saying(hour, none, ""))
      }
    }

    wait_until(2, "13:00")
    tab = take_rex(shelter, way, _ => {})
    for i, (logging, fate) in past {
      expect last_said(tab) == latest_of(said)
      if logging is :later(mood) {
        (hour, note) = (3 * i + 1, "Note {i}")
        missed = Telling { out: tuesday(hour), back: tuesday(hour, 30), mood, note }
        ids[i] = add_walk(cy, rex, missed)
        said[i] = (hour, saying(hour, mood, note))
      }

      if fate is :struck_out {
        cy.send(Server.corrections.strike(Seen.of(Version { id: ids[i], is_open: false }), "No"))
        _ = said.swap_remove(i)
      } else if fate is :moved_back(mood) {
        (hour, note) = (-1 - i, "Corrected {i}")
        moved = Telling { out: tuesday(hour), back: tuesday(hour, 30), mood, note }
        correct_walk(cy, ids[i], moved)
        said[i] = (hour, saying(hour, mood, note))
      }

      wait(5s)
    }

    expect tab.is_visible("Out with you") and last_said(tab) == latest_of(said)
  })
}

fn latest_of(said: Map<Int, (Int, Text)>) -> List<Text> {
  (_, text) = said.values().max() else return []
  [text]
}

test "the longest note is in sight on a phone, however much else the screen has"
    with scenarios, test_tabs {
  set_time_limit(2m)
  way = each(Way.offered, Way.also_waiting, Way.other_device)
  play(() => {
    shelter = Shelter()
    Shelter { admin, cy, rex, .. } = shelter
    longest = "He pulls hard, so hold on. ".repeat(19).first_bytes(500)
    was = profile_of(admin, rex).details
    _ = admin.send(Server.dogs.update(rex, Edit.of(was, dogs.Details { ..was, advice: longest })))
    for i in 0..12 { _ = add_dog(admin, "Dog {i}") }

    // Three dogs haven't been logged back, and each has a warning.
    for name in ["di", "ed", "flo"] {
      _ = cleared(admin, name, :green).send(Server.walks.take_out(add_dog(admin, "With {name}")))
    }

    _ = walk_live(cy, rex, 20m, :hard, longest)
    wait(2h)
    tab = take_rex(shelter, way, phone => {
      phone.resize(390, 660)
      phone.scroll_by(css("main"), 0.0, 5_000.0)
    })

    expect tab.has_text(css(".is-out .last"), longest) and is_in_sight(tab, ".last")
    expect tab.count(css(".alert")) == 3
    tab.reload()
    expect is_in_sight(tab, ".last")
  })
}
