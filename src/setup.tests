import calls { Seen }
import test_tabs { css }
import server/scenarios { TestClient, wait }
import ./account { signed_in }
import ./helpers {
  Shelter, add_dog, clear, cleared, edit_shift, listed, profile_of, remove_shift, sitting_of,
  shift_of, volunteer_named,
}
import ./main { play }
import ./volunteers
import ./dogs
import ./log
import ./notes
import ./people
import ./rota
import ./timetable
import ./walks
import ./week

test "staff choose the shelter's time zone, which has to exist" with scenarios, test_tabs {
  play(() => {
    admin = signed_in("admin")
    tab = admin.open_tab("/setup")
    tab.type("Another time zone", "new york")
    tab.click("America/New York")
    tab.click("Change time zone")
    expect tab.texts(css("strong")) == ["America/New_York"]
    expect admin.send(Server.setup.set_time_zone("Mars/Olympus")) fails e and e.kind is :invalid
  })
}

test "the front page warns staff alone about UTC, until they choose a zone"
    with scenarios, test_tabs {
  play(() => {
    Shelter { admin, ann, .. } = Shelter()
    (staffs, anns) = (admin.open_tab("/week"), ann.open_tab("/week"))
    expect staffs.texts(css(".alert")) == ["These times are in UTC. Choose the shelter's time zone"]
    expect anns.count(css(".line")) == 3 and anns.count(css(".alert")) == 0
    admin.send(Server.setup.set_time_zone("Europe/London"))
    wait(5s)
    expect staffs.count(css(".line")) == 3 and staffs.count(css(".alert")) == 0
  })
}

test "staff load the sample once, and its shy dog is the first to be offered"
    with scenarios, test_tabs {
  set_time_limit(2m)
  play(() => {
    admin = signed_in("admin")
    ann = cleared(admin, "ann", :amber)
    expect ann.send(Server.setup.load_sample(none)) fails e and e.kind is :forbidden
    tab = admin.open_tab("/setup")
    tab.click("Load the sample shelter")
    tab.click("Load it")
    expect admin.send(Server.dogs.list()).size == 16
    expect ann.send(Server.walks.board()).offered?.name == "Juniper"
    expect admin.send(Server.setup.load_sample(none)) fails e and e.kind is :invalid
  })
}

// All that staff can see of the dogs, the team, the notes about one person, today's log and the
// timetable.
fn records(staff: TestClient, person_id: Str) -> List<Text> {
  [
    staff.post_call(Server.dogs.list()),
    staff.post_call(Server.volunteers.list()),
    staff.post_call(Server.notes.about(person_id)),
    staff.post_call(Server.log.day(none)),
    staff.post_call(Server.timetable.current()),
  ].map(reply => copy reply.body)
}

// List here any new button whose work can't be undone.
test "nothing that can't be undone is done until it's confirmed" with scenarios, test_tabs {
  set_time_limit(2m)
  (address, clicks, confirmation) = each<(Str, List<Str>, Str)>(
    ("/people", ["Delete cy@example.com"], "Delete"),
    ("/team/CY", ["Delete the note of Mon, Mar 1, 9:00 AM"], "Delete"),
    ("/dogs", ["Edit Rex", "Mark as still here"], "Rex never left"),
    ("/walk", ["We didn't go out after all"], "Strike it out"),
    ("/timetable", ["Edit Monday's Evening", "Remove this shift"], "Remove"),
    ("/setup", ["Load the sample shelter"], "Load it"),
  )

  play(() => {
    admin = signed_in("admin")
    admin.send(Server.people.invite("cy", "cy@example.com", :member))
    cy = volunteer_named(admin, "cy").id
    admin.send(Server.notes.add(cy, "Keen."))
    if address != "/setup" {
      clear(admin, "Admin", :green)
      _ = admin.send(Server.walks.take_out(add_dog(admin, "Mo")))
      admin.send(Server.dogs.set_left(Seen.of(profile_of(admin, add_dog(admin, "Rex"))), true))
    }

    (tab, before) = (admin.open_tab(address.replace("CY", cy)), records(admin, cy))
    for label in clicks { tab.click(label) }
    expect records(admin, cy) == before
    tab.press("escape")
    expect records(admin, cy) == before
    tab.click(clicks[clicks.size - 1])
    tab.click(confirmation)
    expect records(admin, cy) != before
  })
}

test "the sample obeys the rules at any time of day, in any zone" with scenarios {
  set_time_limit(2m)
  (later, zone) =
    each((190m, "UTC"), (910m, "UTC"), (14 * 24h + 5h, "America/New_York"), (1h, "Asia/Kolkata"))
  play(() => {
    wait(later)
    admin = signed_in("admin")
    admin.send(Server.setup.load_sample(zone))
    expect admin.send(Server.setup.current()).time_zone == zone
    expect admin.send(Server.week.ending(none)).lines.size == 16
    for day in admin.send(Server.rota.days()) {
      expect day.sittings.all(sitting => (sitting.head_count == 0) == sitting.has_begun)
    }
  })
}

test "the sample's rota has some gaps ahead, and fits the shelter's own shifts" with scenarios {
  set_time_limit(2m)
  play(() => {
    admin = signed_in("admin")
    remove_shift(admin, 4, "Evening")
    edit_shift(admin, listed(admin, 2, "Evening"), shift_of("Late", "18:00", "20:00"))
    admin.send(Server.setup.load_sample(none))
    sittings = admin.send(Server.rota.days()).flat_map(day => copy day.sittings)
    gaps = sittings.filter(it => not (it.for_staff else never).uncovered.is_empty())
    expect gaps.map(it => Text("{it.date.day} {it.name}"))
      == ["2 Late", "3 Afternoon", "7 Morning", "9 Late", "10 Afternoon", "14 Morning"]
    expect (sitting_of(admin, 9, "Late").for_staff else never).coming.map(it => copy it.name)
      == ["Hana Sato", "Leo Martin"]
  })
}
