// The limit on how long a volunteer can make a walk by typing its times.
import calls { Edit }
import test_tabs { css }
import server/scenarios { TestClient }
import ./helpers { Shelter, wait_until, waited }
import ./corrections { Telling, add_for, march }
import ./log
import ./main { play }
import ./volunteers { volunteer_named }
import ./walks

fn too_long(length: Str) -> Text {
  "That walk would last {length}, which is over 4 hours. Check the dates, or ask staff to enter it."
}

test "a missed walk with the wrong date doesn't hide a long wait" with scenarios {
  play(() => {
    Shelter { admin, ann, rex, .. } = Shelter()
    wait_until(4, "10:30")
    out = march(1, "10:00")
    expect add_for(ann, rex, Telling { out, back: march(4, "10:30") }) == too_long("72h 30m")
    expect add_for(ann, rex, Telling { out, back: march(1, "14:01") }) == too_long("4h 01m")
    expect waited(ann, rex) == 73h + 30m
    expect add_for(ann, rex, Telling { out, back: march(1, "14:00") }) == "Saved"

    sleepover = Telling { out: march(2, "17:00"), back: march(3, "09:00") }
    expect add_for(admin, rex, sleepover, volunteer_named(admin, "ann").id) == "Saved"
    expect waited(ann, rex) == 25h + 30m
  })
}

// Corrects the outing to these times on Tuesday. Returns "Saved", or else why it was refused.
fn move(person: TestClient, id: Str, out: Str, back: Str, note: Str = "") -> Text {
  was = person.send(Server.log.record(id)).standing?.telling else panic("it's over")
  change = Edit.of(was, Telling { out: march(2, out), back: march(2, back), note })
  _ = person.send(Server.corrections.correct(id, change, "A slip")) catch e { return e.message }
  "Saved"
}

test "a volunteer can shorten a long walk, but can't give it a new minute" with scenarios {
  play(() => {
    Shelter { admin, ann, rex, .. } = Shelter()
    wait_until(2, "09:00")
    outing = ann.send(Server.walks.take_out(rex))
    wait_until(2, "15:00")
    ann.send(Server.walks.bring_back(outing, :fine, ""))
    wait_until(2, "16:00")
    expect move(ann, outing, "09:00", "15:01") == too_long("6h 01m")
    expect move(ann, outing, "08:59", "14:00") == too_long("5h 01m")
    expect waited(ann, rex) == 1h

    expect move(ann, outing, "09:00", "15:00", note: "A day at the beach.") == "Saved"
    expect move(ann, outing, "09:00", "14:30") == "Saved"
    expect move(ann, outing, "09:00", "15:00") == too_long("6h 00m")
    expect move(admin, outing, "09:00", "15:00") == "Saved"

    // At four hours, it can go anywhere.
    expect move(ann, outing, "08:00", "12:00") == "Saved"
  })
}

test "the form explains a walk that's too long, and takes the right date"
    with scenarios, test_tabs {
  play(() => {
    Shelter { ann, rex, .. } = Shelter()
    wait_until(4, "10:30")
    tab = ann.open_tab("/log")
    tab.click("Add a missed walk")
    tab.type("Which dog", "Rex (A1)")
    tab.type("Went out", "2027-03-01T10:00")
    tab.click("Add to the log")
    expect tab.is_visible(too_long("72h 30m"))
    tab.type("Went out", "2027-03-04T10:00")
    tab.click("Add to the log")
    tab.visit("/dogs/{rex}")
    expect tab.texts(css(".annotation")) == ["73 hours from Mon 9:00 AM to Thu 10:00 AM"]
  })
}
