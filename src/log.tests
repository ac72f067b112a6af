import calls { Seen }
import test_tabs { css }
import server/scenarios { wait }
import ./account { joined }
import ./corrections { Scene, Version, after_one_walk, march, monday, retime }
import ./main { play }
import ./setup

test "a corrected outing shows its original entry too" with scenarios, test_tabs {
  play(() => {
    Scene { admin, bo, outing, .. } = after_one_walk()
    expect retime(admin, outing, Telling { ..monday("10:05", "11:15"), mood: :hard }) == "Saved"
    tab = bo.open_tab("/log")
    expect tab.texts(css("td span, td del"))
      == ["10:05 AM – 11:15 AM", "10:00 AM – 10:30 AM", "Hard going"]
    expect tab.texts(css("td"))[1..] == ["Rex", "ann", "1h 10m", "Hard going", "", "Corrected"]

    tab.click(css("td a"))
    expect tab.texts(css("li p")) == [
      "Logged by ann, Mon, Mar 1, 10:00 AM",
      "Mon, Mar 1, 10:00 AM – 10:30 AM",
      "Fine 30m",
      "Corrected by Admin, Mon, Mar 1, 3:00 PM",
      "Mon, Mar 1, 10:05 AM – 11:15 AM",
      "Hard going 1h 10m",
      "Reason: Wrong time",
    ]
    expect tab.texts(css("li del")) == ["Mon, Mar 1, 10:00 AM – 10:30 AM"]
  })
}

test "an outing is listed on its corrected day, by the shelter's clock" with scenarios, test_tabs {
  play(() => {
    Scene { admin, ann, outing, .. } = after_one_walk()
    wait(24h)
    tuesday = Telling { out: march(2, "02:00"), back: march(2, "02:30") }
    expect retime(ann, outing, tuesday) == "Saved"
    tab = ann.open_tab("/log")
    expect tab.is_visible("Tuesday, March 2, 2027: 1 outing")
    expect tab.texts(css("td del")) == ["Mon, Mar 1, 10:00 AM – 10:30 AM"]
    tab.click("Day before")
    expect tab.is_visible("Monday, March 1, 2027: 0 outings")

    admin.send(Server.setup.set_time_zone("America/New_York"))
    tab.reload()
    expect tab.is_visible("9:00 PM – 9:30 PM")
  })
}

test "an outing that was struck out stays in the log, but isn't counted" with scenarios, test_tabs {
  play(() => {
    Scene { ann, outing, .. } = after_one_walk()
    ann.send(
      Server.corrections.strike(Seen.of(Version { id: outing, is_open: false }), "Wrong dog")
    )
    tab = ann.open_tab("/log")
    expect tab.is_visible("Monday, March 1, 2027: 0 outings") and tab.is_visible("Struck out")
    expect tab.texts(css("td del")) == ["10:00 AM – 10:30 AM"]
  })
}

test "a newcomer can't read the log, and any date is safe to ask for" with scenarios {
  play(() => {
    (Scene { ann, outing, .. }, mal) = (after_one_walk(), joined("mal"))
    expect mal.send(Server.log.day(none)) fails e and e.kind is :forbidden
    expect mal.send(Server.log.record(outing)) fails e and e.kind is :forbidden
    expect ann.send(Server.log.day(Date.parse("9999-12-31"))).records.size == 1
    expect ann.send(Server.log.day(Date.parse("0000-01-01"))).records.is_empty()
  })
}
