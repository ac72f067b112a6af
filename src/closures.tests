import tasks
import test_tabs { BrowserTab, css }
import server/scenarios { TestClient, kill, start, wait }
import ./account { signed_in }
import ./helpers {
  Shelter, clear, close_day, drop_out, listed, march_date, preview_of, reasons, remove_shift,
  reopen_day, sitting_of, shift_of, sign_up, uncovered, volunteer_named, wait_until, waited,
  walk_live, whole_rota,
}
import ./log
import ./main { play }
import ./people
import ./setup
import ./sign_ups
import ./timetable
import ./walks
import ./week

// As if they had been told that closing that day affects nobody.
fn harmless(day: Int) -> Seen<Closing> {
  Seen.of(Closing { date: march_date(day), losing: [], staying_open: [] })
}

test "closing a date cancels its places, and nobody can sign up for it" with scenarios {
  play(() => {
    Shelter { admin, ann, bo, cy, .. } = Shelter()
    sign_up(ann, 2, "Afternoon", :onward)
    sign_up(bo, 2, "Morning")
    sign_up(cy, 3, "Morning")
    expect preview_of(admin, 2).losing == ["ann", "bo"]
    close_day(admin, 2, "Staff training")
    expect whole_rota(admin) == ["3 Morning: cy", "9 Afternoon: ann"]

    (cys, closed) = (volunteer_named(admin, "cy").id, "That shift is closed.")
    for name in ["Morning", "Afternoon", "Evening"] {
      for reach in sign_ups.Reach.all {
        expect sign_up(cy, 2, name, reach) fails e and e.message == closed
        expect sign_up(admin, 2, name, reach, cys) fails e and e.message == closed
      }
    }

    drop_out(ann, 2, "Afternoon", :onward)
    expect whole_rota(admin) == ["3 Morning: cy"]
  })
}

test "only staff close a date, once, with a reason, and only on the rota" with scenarios {
  play(() => {
    Shelter { admin, ann, .. } = Shelter()
    expect preview_of(ann, 14) fails e and e.kind is :forbidden
    expect ann.send(Server.closures.close(harmless(14), "Snow")) fails e and e.kind is :forbidden
    call = admin.new_call(Server.closures.close(harmless(14), "Snow"))
    for reason in ["", " ", "x".repeat(61)] {
      expect admin.post(call.path, call.body.replace("Snow", reason)).status() == 400
    }

    expect admin.post(call.path, call.body.replace("Snow", "é".repeat(60))).status() == 200
    expect close_day(admin, 14) fails e and e.message == "That date is already closed."

    off_rota = "The rota only has today and the next 13 days."
    expect admin.send(Server.closures.close(harmless(15), "Snow")) fails e and e.message == off_rota
    wait_until(2, "00:00")
    expect admin.send(Server.closures.close(harmless(1), "Snow")) fails e and e.message == off_rota
    close_day(admin, 15)
  })
}

test "a new weekly place skips a closed date, and a shift that's added for it is closed"
    with scenarios {
  play(() => {
    Shelter { admin, ann, bo, .. } = Shelter()
    close_day(admin, 2)
    remove_shift(admin, 2, "Evening")
    _ = admin.send(Server.timetable.add(2, shift_of("Late", "18:00", "20:00")))
    expect sign_up(ann, 2, "Late") fails e and e.message == "That shift is closed."
    sign_up(ann, 9, "Late")

    close_day(admin, 10)
    sign_up(bo, 3, "Morning", :onward)
    expect whole_rota(admin) == ["3 Morning: bo", "9 Late: ann"]
    wait_until(4, "09:00")
    expect whole_rota(admin) == ["9 Late: ann", "17 Morning: bo"]
  })
}

test "closing today leaves people on the shifts that have begun" with scenarios {
  (now, losing, staying_open, rota) = each<(Str, List<Text>, List<Text>, List<Text>)>(
    ("11:59", ["ann", "bo"], [], ["8 Afternoon: ann"]),
    ("12:00", ["bo"], ["Afternoon"], ["1 Afternoon: ann", "8 Afternoon: ann"]),
  )

  play(() => {
    Shelter { admin, ann, bo, .. } = Shelter()
    sign_up(ann, 1, "Afternoon", :onward)
    sign_up(bo, 1, "Evening")
    wait_until(1, now)
    expect preview_of(admin, 1) == Closing { date: march_date(1), losing, staying_open }
    close_day(admin, 1)
    expect whole_rota(admin) == rota
  })
}

test "someone who signs up as a date closes has no place on it, or the staff are asked again"
    with scenarios {
  day = each(2, 9)
  play(() => {
    Shelter { admin, ann, .. } = Shelter()
    adding = Server.sign_ups.add(listed(admin, 2, "Morning").id, march_date(2), :onward, none)
    simulate(only: [], () => {
      replies = tasks.map_index(2, i => {
        if i == 0 { return ann.post_call(adding) }
        admin.post_call(Server.closures.close(harmless(day), "Snow"))
      })

      outcome = (Int(replies[0].status()), Int(replies[1].status()), whole_rota(admin))
      if replies[1].contains("changed_elsewhere") {
        expect outcome == (200, 400, ["2 Morning: ann", "9 Morning: ann"])
      } else {
        expect outcome == if day == 2 { (400, 200, []) } else { (200, 200, ["2 Morning: ann"]) }
      }
    })
  })
}

test "a place that closing cancelled doesn't stop an invitation from being withdrawn"
    with scenarios {
  play(() => {
    admin = signed_in("admin")
    admin.send(Server.people.invite("dee", "dee@example.com", :member))
    clear(admin, "dee", :green)
    dees = volunteer_named(admin, "dee").id
    sign_up(admin, 2, "Afternoon", :onward, dees)
    close_day(admin, 2)
    wait_until(8, "09:00")
    expect admin.send(Server.people.withdraw(dees)) succeeds
  })
}

test "the sample signs nobody up for a closed shift" with scenarios {
  set_time_limit(2m)
  play(() => {
    admin = signed_in("admin")
    for day in [2, 10] { close_day(admin, day) }
    admin.send(Server.setup.load_sample(none))
    expect [2, 3, 9, 10].map(day => sitting_of(admin, day, "Evening").head_count > 0)
      == [false, true, true, false]
  })
}

test "dogs are walked and logged on a closed day, and their clocks keep running" with scenarios {
  play(() => {
    Shelter { admin, ann, bo, rex, fern, .. } = Shelter()
    close_day(admin, 2)
    wait_until(2, "10:00")
    outing = walk_live(ann, rex, 20m)
    expect bo.send(Server.walks.take_out(fern)) fails e and e.kind is :forbidden
    wait_until(2, "12:00")
    expect waited(bo, rex) == 100m and waited(bo, fern) == 27h
    expect bo.send(Server.log.day(none)).records.map(it => copy it.id) == [outing]
    rexs = bo.send(Server.week.ending(none)).lines.filter(line => line.id == rex)
    expect rexs[0].band.pieces.map(piece => piece.length / 1m) == [25 * 60, 100]
    expect rexs[0].band.cuts.size == 1
  })
}

// ## Reopening

test "only staff reopen a date, if it's closed as they saw it and is still on the rota"
    with scenarios {
  play(() => {
    Shelter { admin, ann, .. } = Shelter()
    expect reopen_day(admin, 14) fails e and e.message == "That date isn't closed."
    for day in [2, 14] { close_day(admin, day) }
    expect reopen_day(ann, 14) fails e and e.kind is :forbidden
    expect reopen_day(admin, 14, "Holiday") fails e and e.code == "changed_elsewhere"
    expect reasons(ann, 14) == ["Snow", "Snow", "Snow", "Snow"]
    reopen_day(admin, 14)
    expect reasons(ann, 14) == ["", "", "", ""]
    wait_until(3, "00:00")
    expect reopen_day(admin, 2) fails e and e.message.starts_with("The rota only has today")
  })
}

test "a date stays closed after a restart, and reopens with nobody on it" with scenarios {
  play(() => {
    Shelter { admin, ann, cy, .. } = Shelter()
    sign_up(ann, 2, "Afternoon", :onward)
    close_day(admin, 9)
    sign_up(cy, 2, "Afternoon", :onward)
    wait_until(3, "09:00")
    kill()
    start([])
    expect reasons(ann, 9) == ["Snow", "Snow", "Snow", "Snow"]

    reopen_day(admin, 9)
    expect whole_rota(admin) == ["16 Afternoon: ann cy"] and uncovered(admin, 9) == ["Rex", "Fern"]
    sign_up(cy, 9, "Afternoon")
    expect whole_rota(admin) == ["9 Afternoon: cy", "16 Afternoon: ann cy"]
  })
}

test "a shift that has begun stays closed for its own reason, or open if someone is on it"
    with scenarios {
  play(() => {
    Shelter { admin, ann, .. } = Shelter()
    close_day(admin, 1)
    expect reasons(ann, 1) == ["Snow", "Snow", "Snow", "Snow"]
    wait_until(1, "11:59")
    reopen_day(admin, 1)
    expect reasons(ann, 1) == ["", "Snow", "", ""]

    sign_up(ann, 1, "Afternoon")
    wait_until(1, "12:00")
    close_day(admin, 1, "Flood")
    expect reasons(ann, 1) == ["Flood", "Snow", "", "Flood"]
    wait_until(1, "16:00")
    reopen_day(admin, 1, "Flood")
    expect reasons(ann, 1) == ["", "Snow", "", "Flood"]
    expect whole_rota(admin) == ["1 Afternoon: ann"]
  })
}

test "a new time zone doesn't let a shift that has begun lose its people, or reopen"
    with scenarios {
  play(() => {
    Shelter { admin, ann, .. } = Shelter()
    sign_up(ann, 2, "Morning")
    close_day(admin, 1)
    wait_until(2, "00:30")

    // It's then Monday afternoon again.
    admin.send(Server.setup.set_time_zone("Pacific/Honolulu"))
    reopen_day(admin, 1)
    close_day(admin, 2)
    expect reasons(ann, 1) == ["", "Snow", "Snow", "Snow"]
    expect reasons(ann, 2) == ["Snow", "", "Snow", "Snow"]
    expect whole_rota(admin) == ["2 Morning: ann"]
  })
}

// ## The rota's screen

// These parts of each of the rows for a day, such as "Tue, Mar 2".
fn rows(tab: BrowserTab, day: Str, parts: Str) -> List<Text> {
  tab.texts(css(".sitting[aria-label$=', {day}'] :is({parts})"))
}

test "a volunteer sees that a date is closed and why, and can only end a weekly place from it"
    with scenarios, test_tabs {
  play(() => {
    Shelter { admin, ann, .. } = Shelter()
    sign_up(ann, 2, "Afternoon", :onward)
    close_day(admin, 2, "Staff training")
    tab = ann.open_tab("/rota")
    expect tab.texts(css(".day:has(.closure) :is(h2, .closure)"))
      == ["Tue, Mar 2", "Closed: Staff training"]
    expect rows(tab, "Tue, Mar 2", ".badge, .facts, button") == [
      "midnight to noon · Closed",
      "noon to 4:00 PM · Closed",
      "Change",
      "4:00 PM to midnight · Closed",
    ]
    expect rows(tab, "Tue, Mar 9", ".success") == ["You're on, weekly"]
    expect tab.is_visible("You're on 1 shift ahead. The next is Afternoon, Tue, Mar 9.")

    tab.click("Change: Afternoon, Tue, Mar 2")
    expect tab.texts(css("[role=menuitem]")) == ["Drop this and all later dates"]
    tab.click("Drop this and all later dates")
    expect whole_rota(admin).is_empty() and rows(tab, "Tue, Mar 2", "button").is_empty()
  })
}

test "a closed shift needs nobody, and is left out of the headlines and totals"
    with scenarios, test_tabs {
  play(() => {
    Shelter { admin, ann, cy, .. } = Shelter()
    for name in ["Afternoon", "Evening"] { sign_up(ann, 1, name) }
    (staffs, cys) = (admin.open_tab("/rota"), cy.open_tab("/rota"))
    gap = "there's an Amber or Red dog that nobody coming is cleared for."
    expect staffs.texts(css("h1, h1 + p")) == [
      "Tomorrow's Morning shift has nobody cleared for Rex or Fern",
      "On 39 of the next 41 shifts, {gap}",
    ]
    expect rows(cys, "Tue, Mar 2", ".badge") == List.filled(3, Text("Needs you"))

    close_day(admin, 2)
    wait(5s)
    expect staffs.texts(css("h1, h1 + p")) == [
      "The Morning shift on Wed, Mar 3 has nobody cleared for Rex or Fern",
      "On 36 of the next 38 shifts, {gap}",
    ]
    expect uncovered(admin, 2).is_empty() and not sitting_of(cy, 2, "Afternoon").needs_you
    expect rows(staffs, "Tue, Mar 2", ".level, button").is_empty()
    expect cys.texts(css("h1")) == ["The Morning shift on Wed, Mar 3 needs you"]
    expect rows(cys, "Tue, Mar 2", ".badge, button").is_empty()
    expect rows(cys, "Wed, Mar 3", ".badge") == List.filled(3, Text("Needs you"))
  })
}

test "staff are told whose places closing cancels, and asked, and can then reopen"
    with scenarios, test_tabs {
  play(() => {
    Shelter { admin, ann, bo, .. } = Shelter()
    sign_up(ann, 2, "Afternoon", :onward)
    sign_up(bo, 2, "Morning")
    tab = admin.open_tab("/rota")
    tab.click("Close Tue, Mar 2")
    expect tab.texts(css("dialog[open] :is(h2, h2 + p, .alert)")) == [
      "Close Tue, Mar 2 to volunteers?",
      "This cancels the places of ann and bo on that date, even if you reopen it. Weekly places carry on in other weeks.",
    ]
    tab.type("Reason", "Staff training")
    tab.click("Cancel")
    expect whole_rota(admin) == ["2 Morning: bo", "2 Afternoon: ann", "9 Afternoon: ann"]

    tab.click("Close Tue, Mar 2")
    tab.type("Reason", "Staff training")
    tab.click("Close this date")
    expect tab.texts(css("dialog[open], .closure")) == ["Closed: Staff training"]
    expect whole_rota(admin) == ["9 Afternoon: ann"]
    expect ann.open_tab("/rota").count(css(".day > header button")) == 0

    tab.click("Reopen Tue, Mar 2")
    expect tab.count(css("dialog[open], .closure")) == 0
    expect rows(tab, "Tue, Mar 2", ".uncovered b").size == 3
  })
}

test "a reason has 1 to 60 characters, and isn't blank" with scenarios, test_tabs {
  play(() => {
    admin = signed_in("admin")
    tab = admin.open_tab("/rota")
    tab.click("Close Sun, Mar 14")
    for reason in ["   ", "x".repeat(61)] {
      tab.type("Reason", reason)
      tab.click("Close this date")
      expect tab.is_visible("Enter a reason of up to 60 characters.")
      expect reasons(admin, 14)[0] == ""
    }

    tab.type("Reason", "x".repeat(60))
    tab.click("Close this date")
    expect reasons(admin, 14)[0] == "x".repeat(60)
  })
}

test "staff are asked again if someone signs up while they decide" with scenarios, test_tabs {
  play(() => {
    Shelter { admin, ann, .. } = Shelter()
    tab = admin.open_tab("/rota")
    tab.click("Close Tue, Mar 2")
    tab.type("Reason", "Snow")
    expect tab.is_visible("This cancels nobody's place.")
    sign_up(ann, 2, "Evening")
    wait(each(0s, 5s))
    tab.click("Close this date")
    expect whole_rota(admin) == ["2 Evening: ann"]
    expect tab.has_text(css("dialog[open]"), "This cancels the places of ann on that date")
    tab.click("Close this date")
    expect whole_rota(admin).is_empty()
  })
}

test "the page says which of today's shifts stay open, or stay closed" with scenarios, test_tabs {
  play(() => {
    Shelter { admin, ann, .. } = Shelter()
    sign_up(ann, 1, "Afternoon")
    wait_until(1, "13:00")
    tab = admin.open_tab("/rota")
    tab.click("Close Mon, Mar 1")
    expect tab.is_visible("A shift that has begun with someone on it stays open: Afternoon.")
    tab.type("Reason", "Snow")
    tab.click("Close this date")
    expect rows(tab, "Mon, Mar 1", ".facts") == [
      "midnight to noon · Closed",
      "noon to 4:00 PM · 1 signed up",
      "4:00 PM to midnight · Closed",
    ]
    tab.click("Reopen Mon, Mar 1")
    expect rows(tab, "Mon, Mar 1", ".facts") == [
      "midnight to noon · Closed: Snow",
      "noon to 4:00 PM · 1 signed up",
      "4:00 PM to midnight · Nobody coming",
    ]
  })
}
