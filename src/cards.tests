// Whoever has a dog out is shown what its last walker said.
import calls { Edit, Seen }
import test_tabs { BrowserTab, css }
import server/scenarios { TestClient, wait }
import ./cast { Shelter, wait_until }
import ./corrections { Telling, Version, monday }
import ./main { play }
import ./walks

const own_note = "Note for the next walker"

// Logs a walk that begins now and lasts 20 minutes, and returns its id.
fn walk_and_say(walker: TestClient, dog_id: Str, mood: Mood, note: Str) -> Text {
  outing = walker.send(Server.walks.take_out(dog_id))
  wait(20m)
  walker.send(Server.walks.bring_back(outing, mood, note))
  outing
}

fn last_said(tab: BrowserTab) -> List<Text> { tab.texts(css(".is-out .last")) }

// Whether it's all on a phone's screen, between the bars at the top and the bottom.
fn is_in_sight(tab: BrowserTab, selector: Str) -> Bool {
  (box, top, bottom) = (
    tab.bounding_box(css(selector)),
    tab.bounding_box(css(".shell > header")),
    tab.bounding_box(css(".shell nav")),
  )

  max(top.y + top.height, 0.0) <= box.y and box.y + box.height <= bottom.y
}

test "someone who takes a dog from Also waiting is shown its last outing"
    with scenarios, test_tabs {
  set_time_limit(2m)
  play(() => {
    Shelter { ann, bo, cy, rex, .. } = Shelter()
    _ = walk_and_say(cy, rex, :hard, "Bit me. Use the muzzle.")
    wait_until(1, "15:00")
    tab = ann.open_tab("/walk")
    tab.resize(390, 660)
    expect tab.texts(css("h1")) == ["Fern"]
    tab.click("Take Rex out")
    expect last_said(tab)
      == ["Hard going Last out with cy, Mon, Mar 1, 9:20 AM. “Bit me. Use the muzzle.”"]
    expect is_in_sight(tab, ".last") and tab.value(own_note) == ""

    bos = bo.open_tab("/walk")
    bos.click("Take Pip out")
    expect bos.is_visible("Out with you") and bos.count(css(".last")) == 0
  })
}

test "the last outing follows a correction and a strike, and what's typed stays"
    with scenarios, test_tabs {
  play(() => {
    Shelter { admin, ann, cy, rex, .. } = Shelter()
    _ = walk_and_say(cy, rex, :fine, "Likes the ball")
    wait_until(1, "10:00")
    second = walk_and_say(cy, rex, :nervous, "Shy of bikes")
    wait_until(1, "11:00")
    tab = ann.open_tab("/walk")
    tab.click("Take Rex out")
    tab.type(own_note, "Pulled a bit")
    expect last_said(tab) == ["Nervous Last out with cy, Mon, Mar 1, 10:20 AM. “Shy of bikes”"]

    was = Telling { ..monday("10:00", "10:20"), mood: :nervous, note: "Shy of bikes" }
    change = Edit.of(was, Telling { ..was, note: "Shy of buses" })
    _ = cy.send(Server.corrections.correct(second, change, "A slip"))
    wait(5s)
    expect last_said(tab) == ["Nervous Last out with cy, Mon, Mar 1, 10:20 AM. “Shy of buses”"]

    seen = Seen.of(Version { id: second, is_open: false, corrections: 1 })
    admin.send(Server.corrections.strike(seen, "Wrong dog"))
    wait(5s)
    expect last_said(tab) == ["Fine Last out with cy, Mon, Mar 1, 9:20 AM. “Likes the ball”"]
    expect tab.value(own_note) == "Pulled a bit"
  })
}
