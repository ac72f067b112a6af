import test_tabs { css }
import server/scenarios { wait }
import ./account { signed_in }
import ./main { play }
import ./volunteers { cleared }
import ./dogs
import ./walks
import ./week

test "staff choose the shelter's time zone, which has to exist" with scenarios, test_tabs {
  play(() => {
    admin = signed_in("admin")
    tab = admin.open_tab("/setup")
    tab.type("Another time zone", "new york")
    tab.click("America/New York")
    tab.click("Change time zone")
    expect tab.texts(css("strong")) == ["America/New_York"]
    expect admin.send(Server.setup.set_time_zone("Mars/Olympus")) fails e and e.kind is :invalid
  })
}

test "staff load the sample once, and its shy dog is the first to be offered"
    with scenarios, test_tabs {
  set_time_limit(2m)
  play(() => {
    admin = signed_in("admin")
    ann = cleared(admin, "ann", :amber)
    expect ann.send(Server.setup.load_sample(none)) fails e and e.kind is :forbidden
    tab = admin.open_tab("/setup")
    tab.click("Load the sample shelter")
    tab.click("Load it")
    expect admin.send(Server.dogs.list()).size == 16
    expect ann.send(Server.walks.board()).offered?.name == "Juniper"
    expect admin.send(Server.setup.load_sample(none)) fails e and e.kind is :invalid
  })
}

test "the sample obeys the rules at any time of day, in any zone" with scenarios {
  set_time_limit(2m)
  (later, zone) =
    each((190m, "UTC"), (910m, "UTC"), (14 * 24h + 5h, "America/New_York"), (1h, "Asia/Kolkata"))
  play(() => {
    wait(later)
    admin = signed_in("admin")
    admin.send(Server.setup.load_sample(zone))
    expect admin.send(Server.setup.current()).time_zone == zone
    expect admin.send(Server.week.ending(none)).lines.size == 16
  })
}
