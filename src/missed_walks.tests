// The form for a missed walk starts on the day whose log it was opened from.
import test_tabs { BrowserTab, css }
import server/scenarios { wait }
import ./helpers { Shelter, wait_until, waited }
import ./main { play }
import ./setup

fn typed_times(tab: BrowserTab) -> List<Text> { [tab.value("Went out"), tab.value("Came back")] }

test "a walk that's added from Tuesday's log is saved for Tuesday" with scenarios, test_tabs {
  play(() => {
    Shelter { ann, rex, .. } = Shelter()
    wait_until(4, "15:00")
    expect waited(ann, rex) == 78h
    tab = ann.open_tab("/log?date=2027-03-02")
    tab.click("Add a missed walk")
    expect typed_times(tab) == ["2027-03-02T12:00", "2027-03-02T12:30"]
    tab.type("Which dog", "Rex (A1)")
    tab.type("Went out", "2027-03-02T14:00")
    tab.type("Came back", "2027-03-02T14:30")
    tab.click("Add to the log")
    expect tab.texts(css("td"))[..3] == ["2:00 PM – 2:30 PM", "Rex", "ann"]
    expect waited(ann, rex) == 48h + 30m

    for _ in 0..2 { tab.click("Day after") }
    expect tab.is_visible("Thursday, March 4, 2027: 0 outings")
    tab.click("Add a missed walk")
    expect typed_times(tab) == ["2027-03-04T14:30", "2027-03-04T15:00"]
  })
}

// `change_mind` types another date into the form, and cancels it. `swipe_back` does so too, but
// leaves it by the browser's Back.
type Move = day_before | day_after | reload | change_mind | swipe_back
type Moves = List<Move> where it.size <= 5
type Hour = Int where 0 <= it <= 23

test "a missed walk goes into the log that's on the screen, however that was reached" (
  moves: Moves,
  hour: Hour,
) with scenarios, test_tabs {
  set_time_limit(2m)
  (zone_name, offset) = each(("Pacific/Honolulu", -10h), ("Asia/Tokyo", 9h))
  play(() => {
    Shelter { admin, ann, .. } = Shelter()
    admin.send(Server.setup.set_time_zone(zone_name))

    // It's 40 minutes past that hour on March 8 at the shelter, and the phone is on UTC.
    wait_until(7, "00:40")
    wait(24h + 1h * hour - offset)
    tab = ann.open_tab("/log")
    var shown = 8, earlier = List<Int>()
    for move in moves {
      match move {
        :day_before | :day_after => if move is :day_before or shown < 8 {
          earlier.push(shown)
          shown += if move is :day_before { -1 } else { 1 }
          tab.click(if move is :day_before { "Day before" } else { "Day after" })
        }
        :reload => tab.reload()
        :change_mind | :swipe_back => {
          tab.click("Add a missed walk")
          tab.type("Went out", "2027-03-02T08:00")
          if move is :swipe_back and earlier.pop() is some(day) {
            tab.back()
            shown = day
          } else {
            tab.click("Cancel")
          }
        }
      }
    }

    tab.click("Add a missed walk")
    clocks: List<Text> = if shown < 8 {
      ["12:00", "12:30"]
    } else {
      ["{hour.zero_pad(2)}:10", "{hour.zero_pad(2)}:40"]
    }

    expect typed_times(tab) == clocks.map(clock => Text("2027-03-0{shown}T{clock}"))
    tab.type("Which dog", "Rex (A1)")
    tab.click("Add to the log")
    expect tab.has_text(css("hgroup p"), "March {shown}, 2027: 1 outing")
  })
}

test "a form that's open at midnight keeps what was typed" with scenarios, test_tabs {
  play(() => {
    ann = Shelter().ann
    wait_until(1, "23:59")
    tab = ann.open_tab(each("/log", "/log?date=2027-03-01"))
    tab.click("Add a missed walk")
    tab.type("Went out", "2027-03-01T23:00")
    wait(2m)
    expect typed_times(tab) == ["2027-03-01T23:00", "2027-03-01T23:59"]
  })
}
