import tasks
import test_tabs { css }
import server/scenarios { TestClient }
import ./account { signed_in }
import ./helpers { cleared, edit_shift, listed, remove_shift, shift_of }
import ./main { play }

fn shifts_of(staff: TestClient, weekday: Int) -> List<Details> {
  shifts = staff.send(Server.timetable.current()).shifts
  shifts.filter(it => it.weekday == weekday).map(it => copy it.details)
}

test "every day starts with three shifts" with scenarios {
  play(() => {
    admin = signed_in("admin")
    for weekday in 1..=7 {
      expect shifts_of(admin, weekday) == [
        shift_of("Morning", "00:00", "12:00"),
        shift_of("Afternoon", "12:00", "16:00"),
        shift_of("Evening", "16:00", "00:00"),
      ]
    }
  })
}

test "a shift ends after it starts, overlaps no other, and is only changed by staff"
    with scenarios {
  play(() => {
    admin = signed_in("admin")
    (ann, morning) = (cleared(admin, "ann", :red), listed(admin, 2, "Morning"))
    for (start, end, refusal) in [
      ("09:00", "12:01", "Morning and Afternoon would overlap."),
      ("12:00", "16:00", "Afternoon and Morning would overlap."),
      ("13:00", "14:00", "Afternoon and Morning would overlap."),
      ("09:00", "09:00", "A shift has to end after it starts."),
      ("09:00", "08:00", "A shift has to end after it starts."),
    ] {
      expect edit_shift(admin, morning, shift_of("Morning", start, end)) fails e
        and e.message == refusal
    }

    later = shift_of("Morning", "09:00", "12:00")
    expect edit_shift(ann, morning, later) fails e and e.kind is :forbidden
    expect ann.send(Server.timetable.remove(Seen.of(morning))) fails e and e.kind is :forbidden
    expect ann.send(Server.timetable.add(2, later)) fails e and e.kind is :forbidden
    edit_shift(admin, morning, later)
    hours = Hours { from: 540, to: 720 }
    expect listed(admin, 2, "Morning") == Listed { ..morning, hours, details: later }

    // A screen that's behind can't undo that, or remove what it hasn't seen.
    expect edit_shift(admin, morning, shift_of("Dawn", "00:00", "12:00")) fails e
      and e.code == "changed_elsewhere"
    expect admin.send(Server.timetable.remove(Seen.of(morning))) fails e
      and e.code == "changed_elsewhere"
  })
}

test "a day has up to six shifts, or none" with scenarios {
  play(() => {
    admin = signed_in("admin")
    for name in ["Morning", "Afternoon", "Evening"] { remove_shift(admin, 7, name) }
    expect shifts_of(admin, 7).is_empty()
    hourly = [16, 15, 14, 13, 12, 11].map(hour => shift_of("Walks", "{hour}:00", "{hour + 1}:00"))
    for shift in hourly { _ = admin.send(Server.timetable.add(7, shift)) }
    expect shifts_of(admin, 7) == hourly.reversed()
    expect admin.send(Server.timetable.add(7, shift_of("Late", "20:00", "21:00"))) fails e
      and e.message == "A day can have up to 6 shifts."
  })
}

test "of overlapping shifts that are added at once, only one is saved" with scenarios {
  play(() => {
    admin = signed_in("admin")
    remove_shift(admin, 1, "Evening")
    simulate(only: [], () => {
      replies = tasks.map_index(3, i => {
        admin.post_call(Server.timetable.add(1, shift_of("Late", "17:0{i}", "18:00")))
      })

      expect replies.count(reply => reply.status() == 200) == 1
      expect replies.count(reply => reply.contains("would overlap")) == 2
    })

    expect shifts_of(admin, 1).size == 3
  })
}

test "staff add, edit and remove a shift on the page" with scenarios, test_tabs {
  play(() => {
    tab = signed_in("admin").open_tab("/setup")
    tab.click("Edit the timetable")
    expect tab.is_visible("These are the shifts from Tue, Mar 2. A change never affects today.")
    tab.click("Edit Monday's Evening")
    tab.type("Starts", "18:30")
    tab.click("Save")

    tab.click("Add a Monday shift")
    tab.type("Name", "x".repeat(31))
    tab.type("Starts", "16:00")
    tab.type("Ends", "18:31")
    tab.click("Add")
    expect tab.is_visible("Enter a name of up to 30 characters.")
    tab.type("Name", "Teatime")
    tab.click("Add")
    expect tab.is_visible("Teatime and Evening would overlap.")
    tab.type("Ends", "18:30")
    tab.click("Add")

    tab.click("Edit Monday's Morning")
    tab.click("Remove this shift")
    tab.click("Remove")
    expect tab.texts(css(".day:first-child li small"))
      == ["noon to 4:00 PM", "4:00 PM to 6:30 PM", "6:30 PM to midnight"]
    expect tab.count(css("dialog")) == 0
  })
}
