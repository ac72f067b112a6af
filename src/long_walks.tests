// The limit on how long a volunteer can make a walk by typing its times.
import calls { Edit }
import test_tabs { css }
import server/scenarios { TestClient }
import ./corrections { Telling }
import ./helpers {
  Shelter, add_walk, between, correct_walk, march, volunteer_named, wait_until, waited,
}
import ./main { play }
import ./walks

fn too_long(length: Str) -> Text {
  "That walk would last {length}, which is over 4 hours. Check the dates, or ask staff to enter it."
}

test "a missed walk with the wrong date doesn't hide a long wait" with scenarios {
  play(() => {
    Shelter { admin, ann, rex, .. } = Shelter()
    wait_until(4, "10:30")
    out = march(1, "10:00")
    expect add_walk(ann, rex, Telling { out, back: march(4, "10:30") }) fails e
      and e.message == too_long("72h 30m")
    expect add_walk(ann, rex, Telling { out, back: march(1, "14:01") }) fails e
      and e.message == too_long("4h 01m")
    expect waited(ann, rex) == 73h + 30m
    expect add_walk(ann, rex, Telling { out, back: march(1, "14:00") }) succeeds

    sleepover = Telling { out: march(2, "17:00"), back: march(3, "09:00") }
    expect add_walk(admin, rex, sleepover, volunteer_named(admin, "ann").id) succeeds
    expect waited(ann, rex) == 25h + 30m
  })
}

test "a volunteer can shorten a long walk, but can't give it a new minute" with scenarios {
  play(() => {
    Shelter { admin, ann, rex, .. } = Shelter()
    wait_until(2, "09:00")
    outing = ann.send(Server.walks.take_out(rex))
    wait_until(2, "15:00")
    ann.send(Server.walks.bring_back(outing, :fine, ""))
    wait_until(2, "16:00")
    expect correct_walk(ann, outing, between(2, "09:00", "15:01")) fails e
      and e.message == too_long("6h 01m")
    expect correct_walk(ann, outing, between(2, "08:59", "14:00")) fails e
      and e.message == too_long("5h 01m")
    expect waited(ann, rex) == 1h

    with_note = Telling { ..between(2, "09:00", "15:00"), note: "A day at the beach." }
    expect correct_walk(ann, outing, with_note) succeeds
    expect correct_walk(ann, outing, between(2, "09:00", "14:30")) succeeds
    expect correct_walk(ann, outing, between(2, "09:00", "15:00")) fails e
      and e.message == too_long("6h 00m")
    expect correct_walk(admin, outing, between(2, "09:00", "15:00")) succeeds

    // At four hours, it can go anywhere.
    expect correct_walk(ann, outing, between(2, "08:00", "12:00")) succeeds
  })
}

test "the form explains a walk that's too long, and takes the right date"
    with scenarios, test_tabs {
  play(() => {
    Shelter { ann, rex, .. } = Shelter()
    wait_until(4, "10:30")
    tab = ann.open_tab("/log")
    tab.click("Add a missed walk")
    tab.type("Which dog", "Rex (A1)")
    tab.type("Went out", "2027-03-01T10:00")
    tab.click("Add to the log")
    expect tab.is_visible(too_long("72h 30m"))
    tab.type("Went out", "2027-03-04T10:00")
    tab.click("Add to the log")
    tab.visit("/dogs/{rex}")
    expect tab.texts(css(".annotation")) == ["73 hours from Mon 9:00 AM to Thu 10:00 AM"]
  })
}
