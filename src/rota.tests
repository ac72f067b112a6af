import calls { Seen }
import test_tabs { BrowserTab, css }
import server/scenarios { TestClient, wait }
import server/two_worlds
import ./account { joined }
import ./dogs
import ./helpers {
  Shelter, clear, cleared, drop_out, listed, march_date, profile_of, remove_shift, sitting_of,
  set_handling, sign_up, uncovered, volunteer_named, wait_until, whole_rota,
}
import ./main { play }
import ./notes
import ./people
import ./sign_ups
import ./walks

fn who_is_needed(people: [TestClient]) -> List<Bool> {
  people.map(person => sitting_of(person, 2, "Afternoon").needs_you)
}

test "a shift's uncovered dogs follow its sign-ups, their clearances and the dogs" with scenarios {
  play(() => {
    Shelter { admin, ann, bo, cy, rex, .. } = Shelter()
    sign_up(bo, 2, "Afternoon")
    expect uncovered(admin) == ["Rex", "Fern"]
    anns = sitting_of(ann, 2, "Afternoon")
    expect anns.head_count == 1 and anns.needs_you and not anns.mine.is_coming
    sent = ann.post_call(Server.rota.days())
    for secret in [`"bo"`, "green", volunteer_named(admin, "bo").id] {
      expect not sent.contains(secret) and admin.post_call(Server.rota.days()).contains(secret)
    }

    sign_up(ann, 2, "Afternoon")
    expect uncovered(admin).is_empty() and who_is_needed([ann, bo, cy]) == [false, false, false]
    clear(admin, "ann", :amber)
    expect uncovered(admin) == ["Rex"] and who_is_needed([ann, bo, cy]) == [false, false, true]
    set_handling(admin, rex, :red, is_resting: true)
    expect uncovered(admin).is_empty() and who_is_needed([ann, bo, cy]) == [false, false, false]
  })
}

test "a dog who is out can be uncovered, but not one who left, or on a shift that has begun"
    with scenarios {
  play(() => {
    Shelter { admin, ann, rex, fern, .. } = Shelter()
    _ = ann.send(Server.walks.take_out(rex))
    admin.send(Server.dogs.set_left(Seen.of(profile_of(admin, fern)), true))
    wait_until(2, "11:59")
    expect uncovered(admin) == ["Rex"] and who_is_needed([ann]) == [true]
    wait_until(2, "12:00")
    expect uncovered(admin).is_empty() and who_is_needed([ann]) == [false]
  })
}

test "a volunteer can't tell who else is coming, or how often" with scenarios {
  set_time_limit(5m)
  two_worlds.run(play, worlds => {
    Shelter { admin, ann, .. } = Shelter()
    _ = cleared(admin, "dee", :green)
    (bos, dees) = (volunteer_named(admin, "bo").id, volunteer_named(admin, "dee").id)
    (shift_id, date) = (listed(admin, 2, "Afternoon").id, march_date(9))
    _ = worlds.secretly_either(
      owner: admin,
      outsiders: [ann],
      () => admin.post_call(Server.sign_ups.add(shift_id, date, :onward, bos)),
      () => admin.post_call(Server.sign_ups.add(shift_id, date, :once, dees)),
    )

    sign_up(ann, 9, "Afternoon")
    for id in [bos, dees] {
      expect drop_out(ann, 9, "Afternoon", whom: id) fails e and e.kind is :forbidden
    }
  })
}

test "a note changes nothing that a volunteer is sent about the rota" with scenarios {
  set_time_limit(5m)
  two_worlds.run(play, worlds => {
    Shelter { admin, ann, bo, cy, rex, .. } = Shelter()
    anns = volunteer_named(admin, "ann").id
    _ = worlds.secretly(
      owner: admin,
      outsiders: [ann, bo, cy],
      () => admin.post_call(Server.notes.add(anns, "Often late.")),
    )

    for walker in [bo, ann] { sign_up(walker, 2, "Afternoon", :onward) }
    drop_out(ann, 9, "Afternoon")
    expect sign_up(ann, 1, "Morning") fails e and e.kind is :invalid
    clear(admin, "ann", :amber)
    expect who_is_needed([ann, bo, cy]) == [false, false, true]
    set_handling(admin, rex, :red, is_resting: true)
  })
}

// ## The screen

// These parts of the row for the Afternoon of March 2.
fn afternoon(tab: BrowserTab, parts: Str) -> List<Text> {
  tab.texts(css("[aria-label='Afternoon, Tue, Mar 2'] :is({parts})"))
}

test "a volunteer signs up and drops out on the page, and sees no other name"
    with scenarios, test_tabs {
  play(() => {
    Shelter { admin, ann, bo, .. } = Shelter()
    sign_up(bo, 2, "Afternoon")
    tab = ann.open_tab("/")
    tab.click("Rota")
    expect tab.texts(css("h1")) == ["Today's Afternoon shift needs you"]
    expect tab.count(css(".day")) == 14 and tab.texts(css(".begun b")) == ["Morning"]
    expect afternoon(tab, ".badge, .facts") == ["Needs you", "noon to 4:00 PM · 1 coming"]
    expect tab.count(css(".level, .begun button")) == 0

    tab.click("Sign up: Afternoon, Tue, Mar 2")
    tab.click("Just this date")
    expect afternoon(tab, ".badge, .facts") == ["You're on", "noon to 4:00 PM · 2 coming"]
    tab.click("Change: Afternoon, Tue, Mar 2")
    tab.click("Every week from this date")
    expect afternoon(tab, ".badge") == ["You're on, weekly"]
    expect tab.is_visible("You're on 2 shifts ahead. The next is Afternoon, Tue, Mar 2.")

    tab.click("Change: Afternoon, Tue, Mar 2")
    tab.click("Drop this date")
    expect whole_rota(admin) == ["2 Afternoon: bo", "9 Afternoon: ann"]
    tab.click("Sign up: Afternoon, Tue, Mar 2")
    tab.click("Drop this and all later dates")
    expect whole_rota(admin) == ["2 Afternoon: bo"]
    expect bo.open_tab("/rota").texts(css("h1")) == ["Choose the shifts that suit you"]
  })
}

test "staff sign someone up and take them off, and see who's coming" with scenarios, test_tabs {
  play(() => {
    Shelter { admin, bo, .. } = Shelter()
    sign_up(bo, 2, "Afternoon")
    admin.send(Server.people.set_disabled(volunteer_named(admin, "cy").id, true))
    tab = admin.open_tab("/rota")
    expect afternoon(tab, ".level") == ["bo", "Rex", "Fern"]
    expect tab.count(css(".coming .level-green")) == 1

    tab.click("Change: Afternoon, Tue, Mar 2")
    tab.type("Sign someone up", "e")
    expect tab.texts(css("[role=option]")) == ["ann (Red)", "bo (Green)"]
    tab.click("ann (Red)")
    tab.type("How often", "onward")
    tab.click("Sign up")
    tab.click("Change: bo")
    tab.click("Drop this date")
    tab.click("Done")
    expect afternoon(tab, ".level") == ["ann"]
    expect whole_rota(admin) == ["2 Afternoon: ann", "9 Afternoon: ann"]
  })
}

test "the staff's headline names the next shift with an uncovered dog, and is live"
    with scenarios, test_tabs {
  play(() => {
    Shelter { admin, ann, rex, .. } = Shelter()
    wait_until(1, "11:58")
    tab = admin.open_tab("/rota")
    expect tab.texts(css("h1, h1 + p")) == [
      "Today's Afternoon shift has nobody cleared for Rex or Fern",
      "On 41 of the next 41 shifts, there's an Amber or Red dog that nobody coming is cleared for.",
    ]
    wait(3m)
    expect tab.texts(css("h1")) == ["Today's Evening shift has nobody cleared for Rex or Fern"]

    clear(admin, "ann", :amber)
    sign_up(ann, 1, "Evening")
    wait(5s)
    expect tab.texts(css("h1")) == ["Today's Evening shift has nobody cleared for Rex"]
    set_handling(admin, rex, :red, is_resting: true)
    wait(5s)
    expect tab.texts(css("h1")) == ["Tomorrow's Morning shift has nobody cleared for Fern"]
    for day in 2..=8 {
      for name in ["Morning", "Afternoon", "Evening"] { sign_up(ann, day, name, :onward) }
    }

    wait(5s)
    expect tab.texts(css("h1")) == ["All the shifts ahead are covered"]
    drop_out(ann, 14, "Evening")
    wait(5s)
    expect tab.texts(css("h1")) == ["The Evening shift on Sun, Mar 14 has nobody cleared for Fern"]
  })
}

test "staff see who has lost their clearance or been disabled, on the rota and under Team"
    with scenarios, test_tabs {
  play(() => {
    Shelter { admin, ann, .. } = Shelter()
    sign_up(ann, 1, "Afternoon", :onward)
    wait_until(1, "12:30")
    clear(admin, "ann", none)
    tab = admin.open_tab("/rota")
    expect tab.texts(css("[aria-label='Afternoon, Mon, Mar 1'] :is(.facts, .coming, .muted)"))
      == ["noon to 4:00 PM · 1 signed up", "ann (not cleared)", "Begun"]
    expect tab.texts(css("[aria-label='Afternoon, Mon, Mar 8'] :is(.facts, .coming, .muted)"))
      == ["noon to 4:00 PM · Nobody coming"]

    tab.click("Team")
    tab.click("ann")
    expect tab.texts(css(".clearances li > *")) == [
      "Not cleared", "Set by Admin, Mon, Mar 1, 12:30 PM",
      "Red", "Set by Admin, Mon, Mar 1, 9:00 AM",
    ]

    admin.send(Server.people.set_disabled(volunteer_named(admin, "bo").id, true))
    tab.click("Team")
    expect tab.texts(css("td:last-child"))
      == ["admin@example.com", "ann@example.com", "bo@example.com (disabled)", "cy@example.com"]
  })
}

test "a newcomer sees nothing of the rota, and an empty one says so" with scenarios, test_tabs {
  play(() => {
    Shelter { admin, ann, .. } = Shelter()
    newcomer = joined("dee").open_tab("/")
    expect not newcomer.is_visible("Rota")
    newcomer.visit("/rota")
    expect newcomer.texts(css("h1")) == ["The coordinator hasn't cleared you to walk dogs."]
    newcomer.close()

    for weekday in 1..=7 {
      for name in ["Morning", "Afternoon", "Evening"] { remove_shift(admin, weekday, name) }
    }

    wait_until(2, "09:00")
    for user in [admin, ann] {
      tab = user.open_tab("/rota")
      expect tab.texts(css("h1")) == ["There are no shifts ahead"]
      expect tab.texts(css(".day p")) == List.filled(14, Text("No shifts"))
    }
  })
}
