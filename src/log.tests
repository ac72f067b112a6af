import calls { Edit, Seen }
import test_tabs { css }
import server/scenarios { TestClient, wait }
import ./account { joined }
import ./corrections { Version }
import ./helpers {
  OneWalk, Shelter, after_one_walk, between, correct_walk, march, profile_of, volunteer_named,
  wait_until,
}
import ./main { play }
import ./setup
import ./walks
import ./dogs

test "a corrected outing shows its original entry too" with scenarios, test_tabs {
  play(() => {
    OneWalk { admin, bo, outing, .. } = after_one_walk()
    correct_walk(admin, outing, Telling { ..between(1, "10:05", "11:15"), mood: :hard })
    tab = bo.open_tab("/log")
    expect tab.texts(css("td span, td del"))
      == ["10:05 AM – 11:15 AM", "10:00 AM – 10:30 AM", "Hard going"]
    expect tab.texts(css("td"))[1..] == ["Rex", "ann", "1h 10m", "Hard going", "", "Corrected"]

    tab.click(css("td a"))
    expect tab.texts(css("li p")) == [
      "Logged by ann, Mon, Mar 1, 10:00 AM",
      "Mon, Mar 1, 10:00 AM – 10:30 AM",
      "Fine 30m",
      "Corrected by Admin, Mon, Mar 1, 3:00 PM",
      "Mon, Mar 1, 10:05 AM – 11:15 AM",
      "Hard going 1h 10m",
      "Reason: Wrong time",
    ]
    expect tab.texts(css("li del")) == ["Mon, Mar 1, 10:00 AM – 10:30 AM"]
  })
}

test "the original stays first through two corrections and a strike" with scenarios, test_tabs {
  play(() => {
    OneWalk { admin, ann, bo, rex, outing } = after_one_walk()
    (second, third) =
      (between(1, "11:00", "11:20"), Telling { ..between(1, "12:00", "12:40"), mood: :hard })
    expect correct_walk(ann, outing, second) succeeds
    wait(10m)
    _ = admin.send(Server.corrections.correct(outing, Edit.of(second, third), "Still wrong"))
    for address in ["/log", "/dogs/{rex}"] {
      expect bo.open_tab(address)
          .texts(css("td a span, td del"))
          .map(span => Text(span.strip_prefix("Mon, Mar 1, ") else span))
        == ["12:00 PM – 12:40 PM", "10:00 AM – 10:30 AM"]
    }

    wait(1m)
    seen = Version { id: outing, is_open: false, corrections: 2 }
    ann.send(Server.corrections.strike(Seen.of(seen), "Wrong dog"))
    expect bo.open_tab("/log/{outing}").texts(css("li p")) == [
      "Logged by ann, Mon, Mar 1, 10:00 AM",
      "Mon, Mar 1, 10:00 AM – 10:30 AM",
      "Fine 30m",
      "Corrected by ann, Mon, Mar 1, 3:00 PM",
      "Mon, Mar 1, 11:00 AM – 11:20 AM",
      "Fine 20m",
      "Reason: Wrong time",
      "Corrected by Admin, Mon, Mar 1, 3:10 PM",
      "Mon, Mar 1, 12:00 PM – 12:40 PM",
      "Hard going 40m",
      "Reason: Still wrong",
      "Struck out by ann, Mon, Mar 1, 3:11 PM",
      "This outing doesn't count",
      "Reason: Wrong dog",
    ]
  })
}

test "a walk that staff add later says who logged it, and when" with scenarios {
  play(() => {
    OneWalk { admin, bo, rex, .. } = after_one_walk()
    bo_id = volunteer_named(admin, "bo").id
    id = admin.send(Server.corrections.add_missed(rex, bo_id, between(1, "12:00", "12:30")))
    Record { walker, original, was_added_later, .. } = bo.send(Server.log.record(id))
    expect walker == "bo" and was_added_later
    expect original.by == "Admin" and original.at == march(1, "15:00")
  })
}

test "a return that someone else logged isn't shown as the walker's" with scenarios, test_tabs {
  play(() => {
    OneWalk { admin, ann, rex, .. } = after_one_walk()
    outing = ann.send(Server.walks.take_out(rex))
    wait(1h)
    (person, byline) = each<(TestClient, Str)>(
      (admin, "Logged by ann, Mon, Mar 1, 3:00 PM, and logged back by Admin"),
      (copy ann, "Logged by ann, Mon, Mar 1, 3:00 PM"),
    )

    person.send(Server.walks.bring_back(outing, :hard, "Found loose."))
    expect ann.open_tab("/log/{outing}").texts(css("li p"))
      == [byline, "Mon, Mar 1, 3:00 PM – 4:00 PM", "Hard going 1h 00m “Found loose.”"]
  })
}

test "an outing is listed on its corrected day, by the shelter's clock" with scenarios, test_tabs {
  play(() => {
    OneWalk { admin, ann, outing, .. } = after_one_walk()
    wait(24h)
    tuesday = between(2, "02:00", "02:30")
    expect correct_walk(ann, outing, tuesday) succeeds
    tab = ann.open_tab("/log")
    expect tab.is_visible("Tuesday, March 2, 2027: 1 outing")
    expect tab.texts(css("td del")) == ["Mon, Mar 1, 10:00 AM – 10:30 AM"]
    tab.click("Day before")
    expect tab.is_visible("Monday, March 1, 2027: 0 outings")

    admin.send(Server.setup.set_time_zone("America/New_York"))
    tab.reload()
    expect tab.is_visible("9:00 PM – 9:30 PM")
  })
}

test "a walk over midnight is listed on the day that it began, and a dog's page says where it is"
    with scenarios, test_tabs {
  play(() => {
    Shelter { admin, ann, rex, pip, .. } = Shelter()
    wait_until(1, "23:50")
    outing = ann.send(Server.walks.take_out(rex))
    tab = admin.open_tab("/dogs/{rex}")
    expect tab.texts(css("h1")) == ["Rex is out with ann"]
    tab.visit("/log")
    expect tab.texts(css("td")) == ["From 11:50 PM", "Rex", "ann", "0m", "", "", "Out now"]

    wait_until(2, "00:20")
    ann.send(Server.walks.bring_back(outing, :fine, ""))
    tab.visit("/log?date=2027-03-01")
    expect tab.texts(css("td"))
      == ["11:50 PM – Tue, Mar 2, 12:20 AM", "Rex", "ann", "30m", "Fine", "", ""]
    tab.click("Day after")
    expect tab.is_visible("Tuesday, March 2, 2027: 0 outings")

    admin.send(Server.dogs.set_left(Seen.of(profile_of(admin, pip)), true))
    tab.visit("/dogs/{pip}")
    expect tab.texts(css("h1")) == ["Pip has left the shelter"]
  })
}

test "an outing that was struck out stays in the log, but isn't counted" with scenarios, test_tabs {
  play(() => {
    OneWalk { ann, outing, .. } = after_one_walk()
    ann.send(
      Server.corrections.strike(Seen.of(Version { id: outing, is_open: false }), "Wrong dog")
    )
    tab = ann.open_tab("/log")
    expect tab.is_visible("Monday, March 1, 2027: 0 outings") and tab.is_visible("Struck out")
    expect tab.texts(css("td del")) == ["10:00 AM – 10:30 AM"]
  })
}

test "a newcomer can't read the log, and any date is safe to ask for" with scenarios {
  play(() => {
    (OneWalk { ann, outing, .. }, mal) = (after_one_walk(), joined("mal"))
    expect mal.send(Server.log.day(none)) fails e and e.kind is :forbidden
    expect mal.send(Server.log.record(outing)) fails e and e.kind is :forbidden
    expect ann.send(Server.log.day(Date.parse("9999-12-31"))).records.size == 1
    expect ann.send(Server.log.day(Date.parse("0000-01-01"))).records.is_empty()
  })
}
