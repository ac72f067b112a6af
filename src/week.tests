import calls { Edit, Seen }
import test_tabs { BrowserTab, css }
import server/scenarios { TestClient, becomes_true, move_clock, wait }
import ./account { joined, signed_in }
import ./calendar { Calendar }
import ./corrections { Telling }
import ./dog { Dog, Handling }
import ./dogs
import ./helpers {
  SecondWeek, Shelter, add_dog, add_walk, between, clear, correct_walk, march, profile_of,
  second_week, set_handling, wait_until,
}
import ./history { History }
import ./main { play }
import ./outing { Entry, Outing, Return }
import ./stay { Stay }
import ./walks

fn hours_of(line: Line) -> List<Int> { line.band.pieces.map(piece => piece.length / 1h) }

test "each band has the dog's stretches, and the three worst are marked" with scenarios {
  play(() => {
    week = second_week().admin.send(Server.week.ending(none))
    expect week.lines.map(line => line.dog.name) == ["Rex", "Mo", "Pip", "Bea"]
    expect week.lines.map(hours_of) == [[94, 71], [146, 48], [98, 47, 23, 1, 19], [75, 47, 47, 3]]
    expect week.lines.map(line => line.is_annotated) == [true, true, true, false]

    rex = week.lines[0].band
    expect rex.pieces.map(piece => (piece.from, piece.to)) == [(0, 84 * 60), (85 * 60, 156 * 60)]
    expect rex.cuts.map(cut => (cut.from, cut.to)) == [(84 * 60, 85 * 60)]
    expect rex.pieces.map(piece => piece.ended) == [march(6, "12:00"), none]
  })
}

test "an earlier week ends at its own last midnight" with scenarios {
  play(() => {
    admin = second_week().admin
    _ = add_dog(admin, "New")
    week = admin.send(Server.week.ending(Date.of(2027, 3, 2)))
    expect week.axis.now is none and week.lines.map(hours_of) == [[39], [39], [28, 10], [19, 19]]
    expect joined("mal").send(Server.week.ending(none)) fails e and e.kind is :forbidden
  })
}

fn only_band(viewer: TestClient) -> Band {
  copy viewer.send(Server.week.ending(none)).lines[0].band
}

test "a stretch is over from the minute that the dog goes out or leaves" with scenarios {
  play(() => {
    admin = signed_in("admin")
    clear(admin, "Admin", :green)
    rex = add_dog(admin, "Rex")
    wait(2h)
    outing = admin.send(Server.walks.take_out(rex))
    expect only_band(admin).worst?.ended == march(1, "11:00")
    admin.send(Server.walks.bring_back(outing, :fine, ""))
    wait(2h)
    admin.send(Server.dogs.set_left(Seen.of(profile_of(admin, rex)), true))

    // Of two that are equally long, the later is the worst.
    expect only_band(admin).worst?.ended == march(1, "13:00")
    wait(1h)
    band = only_band(admin)
    expect band.pieces.map(piece => piece.length / 1m) == [120, 120] and band.minutes_here == 240
  })
}

test "an outing has no negative length if the server's clock is set back" with scenarios {
  play(() => {
    admin = signed_in("admin")
    clear(admin, "Admin", :green)
    rex = add_dog(admin, "Rex")
    wait(1h)
    outing = admin.send(Server.walks.take_out(rex))
    move_clock(-10m)
    expect only_band(admin).cuts.map(cut => (cut.length / 1m, cut.to - cut.from)) == [(0, 0)]
    admin.send(Server.walks.bring_back(outing, :fine, ""))
    expect admin.send(Server.walks.board()).offered?.status == :waiting(0s)
  })
}

test "a stretch that ends at the week's first midnight isn't in that week" with scenarios {
  play(() => {
    SecondWeek { admin, dogs, .. } = second_week()
    _ = add_walk(admin, dogs["Mo"], between(3, "00:00", "01:00"))
    expect hours_of(admin.send(Server.week.ending(none)).lines[1]) == [106, 48]
  })
}

test "the day that the clocks go forward is an hour shorter" {
  calendar = Calendar("America/New_York", time.parse("2027-03-15T16:00:00Z") else never)
  axis = Axis(calendar, Window(calendar, calendar.today()))
  expect axis.days.map(day => (day.to - day.from) / 60) == [24, 24, 24, 24, 24, 23, 24]
  expect axis.minutes == 167 * 60 and axis.now == 155 * 60
}

// ## Against a plain model

type Wait = Int where 1 <= it <= 100
type Length = Int where 1 <= it <= 30
type DaysAgo = Int where 0 <= it <= 20

// The lengths of the runs of hours in the kennel that end after `from`.
fn runs_in(is_in: [Bool], from: Int) -> List<Int> {
  var runs = List<Int>(), length = 0
  for hour in 0..=is_in.size {
    if is_in.get(hour) == true {
      length += 1
      continue
    }

    if length > 0 and hour > from { runs.push(length) }
    length = 0
  }

  runs
}

test "any week's band matches the kennel, counted hour by hour" (
  walks: List<(Wait, Length)>,
  last_wait: Wait,
  days_ago: DaysAgo,
) {
  arrived_at = time.parse("2027-03-01T00:00:00Z") else never
  var is_in = List<Bool>(), outings = List<(Text, Outing)>()
  for (waited, length) in walks {
    is_in.grow_by(waited, true)
    out_at = arrived_at + 1h * is_in.size
    is_in.grow_by(length, false)
    original = Entry { out_at, back: Return { at: out_at + 1h * length, mood: :fine, note: "" } }
    outing = Outing { dog_id: "", walker_id: "", logged_by: "", logged_at: out_at, original }
    outings.push(("{outings.size}", outing))
  }

  is_in.grow_by(last_wait, true)
  handling = History { first: Handling { level: :green } }
  stay = Stay("", Dog { name: "Rex", kennel: "A1", advice: "", handling, arrived_at }, outings)
  calendar = Calendar(none, arrived_at + 1h * is_in.size)
  band = Band(State {}, calendar, Window(calendar, calendar.days_ago(days_ago)), stay)

  end = (is_in.size / 24 - days_ago + 1) * 24
  (from, so_far) = (end - 7 * 24, is_in[..end.clamp(0, is_in.size)])
  runs = runs_in(so_far, from)
  expect band.pieces.map(piece => piece.length / 1h) == runs
  expect band.worst.map(piece => piece.length / 1h) == runs.max()
  for hour in from..end {
    at = (hour - from) * 60
    expect band.pieces.any(it => it.from <= at < it.to) == (so_far.get(hour) == true)
    expect band.cuts.any(it => it.from <= at < it.to) == (so_far.get(hour) == false)
  }
}

// ## Through the page

test "the headline, the clocks and the annotations are right" with scenarios, test_tabs {
  play(() => {
    tab = second_week().admin.open_tab("/")
    expect tab.texts(css(".lede > *")) == [
      "Rex has waited longest: 71 hours without leaving the kennel",
      "Rex was last out on Sat, Mar 6, with Admin. 2 of 4 dogs have been waiting a day or more. Pip went out most, 4 times in the week.",
    ]
    expect tab.texts(css(".figure")) == ["71h 00m", "48h 00m", "19h 00m", "3h 00m"]
    expect tab.texts(css(".annotation")) == [
      "94 hours from Tue, Mar 2, 1:30 PM to Sat 12:00 PM",
      "146 hours from Mon, Mar 1, 9:00 AM to Sun 11:00 AM",
      "98 hours from Mon, Mar 1, 9:00 AM to Fri 11:00 AM",
    ]

    tab.click("Week before")
    expect tab.texts(css("h1"))
      == ["Pip and Mo waited longest: 39 hours without leaving the kennel"]
    expect tab.texts(css(".figure")) == ["39h 00m", "39h 00m", "28h 00m", "19h 00m"]
  })
}

test "the headline names dogs who tie, and keeps one who is resting" with scenarios, test_tabs {
  play(() => {
    Shelter { admin, rex, .. } = Shelter()
    wait_until(1, "12:00")
    tab = admin.open_tab("/")
    headline = "Rex, Fern, and Pip have waited longest: 3 hours without leaving the kennel"
    expect tab.texts(css(".lede > *")) == [headline, "Rex hasn't been out since arriving."]
    expect tab.texts(css(".who small")) == ["A1", "A1", "A1"]

    set_handling(admin, rex, :red, is_resting: true)
    wait(5s)
    expect tab.texts(css(".lede > *"))
      == [headline, "Rex hasn't been out since arriving, and is on kennel rest."]
    expect tab.texts(css(".who :is(a, small)")) == ["Rex", "resting", "Fern", "A1", "Pip", "A1"]
  })
}

test "a headline counts the dogs when there are more than three" with scenarios, test_tabs {
  play(() => {
    admin = Shelter().admin
    _ = (add_dog(admin, "Zed", :red), add_dog(admin, "Mo", :amber))
    wait_until(1, "12:00")
    expect admin.open_tab("/").texts(css("h1"))
      == ["Rex and 4 others have waited longest: 3 hours without leaving the kennel"]
    expect admin.open_tab("/rota").texts(css("h1"))
      == ["Today's Evening shift has nobody cleared for 4 dogs"]
  })
}

test "Week after leads back to the live page, which moves on at midnight"
    with scenarios, test_tabs {
  play(() => {
    _ = Shelter()
    wait_until(16, "23:50")
    tab = signed_in("admin").open_tab("/")
    for _ in 0..2 { tab.click("Week before") }
    expect tab.texts(css(".kicker, h1")) == [
      "Feb 24 to Mar 2, 2027",
      "Rex, Fern, and Pip waited longest: 39 hours without leaving the kennel",
    ]
    expect not tab.is_visible("Out right now")

    for _ in 0..2 { tab.click("Week after") }
    expect tab.texts(css(".kicker, .out > :is(h2, p)"))
      == ["Live · Tue, Mar 16, 11:50 PM", "Out right now", "Every dog is in its kennel."]
    wait_until(17, "00:05")
    expect tab.texts(css(".axis > div"))
      == ["Thu 11", "Fri 12", "Sat 13", "Sun 14", "Mon 15", "Tue 16", "Wed 17"]
  })
}

// Where each part of the first dog's band is drawn. A style's properties may come in any order.
fn first_band(tab: BrowserTab) -> List<Text> {
  parts = ".line:nth-of-type(2) .band > span"
  List.filled_by(tab.count(css(parts)), i => {
    part = css("{parts}:nth-child({i + 1})")
    (class, style) = (tab.attribute(part, "class") else "", tab.attribute(part, "style") else "")
    properties = style.split(';').list().map(it => Text(it.trim())).sorted()
    "{class.cut(' ').0}{properties.join(" ")}"
  })
}

test "an open front page follows a correction, and then a walk" with scenarios, test_tabs {
  play(() => {
    SecondWeek { admin, dogs, rexs_walk } = second_week()
    tab = admin.open_tab("/week")

    // The week has 168 hours. Rex was out for the 85th, and has been in for 71 since.
    expect first_band(tab) == [
      "piece left: 0% width: 50%",
      "piece left: 50.6% width: 42.26%",
      "cut --room: 7.14% left: 50% width: 0.6%",
    ]

    correct_walk(admin, rexs_walk, between(8, "06:00", "07:00"))
    expect becomes_true(3s, () => tab.has_text(css("h1"), "Mo has waited longest: 48\u{a0}hours"))
    expect tab.texts(css(".annotation b")) == ["146 hours", "136 hours", "98 hours"]

    _ = admin.send(Server.walks.take_out(dogs["Mo"]))
    expect becomes_true(3s, () => tab.has_text(css("h1"), "Rex has waited longest: 29\u{a0}hours"))
    expect tab.texts(css(".figure")) == ["29h 00m", "19h 00m", "3h 00m", "Out now"]
    expect first_band(tab) == [
      "piece left: 0% width: 75%",
      "piece left: 75.6% width: 17.26%",
      "cut --room: 10.71% left: 75% width: 0.6%",
    ]
  })
}

test "the front page copes with no dogs, and with none waiting" with scenarios, test_tabs {
  play(() => {
    admin = signed_in("admin")
    tab = admin.open_tab("/")
    expect tab.is_visible("Add your dogs") and tab.is_visible("Load the sample shelter")
    clear(admin, "Admin", :green)
    _ = admin.send(Server.walks.take_out(add_dog(admin, "Rex")))
    expect becomes_true(3s, () => tab.is_visible("No dog is waiting in a kennel"))
  })
}

test "the panels show walks by level, and a dog that hasn't been logged back"
    with scenarios, test_tabs {
  play(() => {
    SecondWeek { admin, dogs, .. } = second_week()

    // In 6.5 days, the two Green dogs had 7 outings between them, and the others one each.
    tab = admin.open_tab("/week")
    expect tab.texts(css(".rate b")) == ["0.5", "0.2", "0.2"]
    expect tab.is_visible("Choose the shelter's time zone")
    tab.close()

    _ = admin.send(Server.walks.take_out(dogs["Mo"]))
    wait(2h)
    later = admin.open_tab("/week")
    expect later.texts(css(".out small, .out .wait")) == ["With Admin since 12:00 PM", "2h 00m"]
    expect later.has_text(
      css("body"),
      "Mo went out with Admin 2 hours ago, and hasn't been logged back.",
    )
    later.click("Open the outing")
    later.click("Fine")
    later.click("Log Mo back")
    expect later.is_visible("Tue, Mar 9, 12:00 PM – 2:00 PM")
  })
}

test "a stretch is shaded by its whole length, and its bracket spans it" with scenarios, test_tabs {
  play(() => {
    tab = second_week().admin.open_tab("/week?ending=2027-03-08")

    // Mo's 146 hours end 131 hours into this week. Rex's first 28 hours have only 13 inside it.
    expect ["short", "long", "day", "days"].map(it => tab.count(css(".piece.shade-{it}")))
      == [2, 2, 5, 5]
    bracket = tab.attribute(css(".line:nth-of-type(2) .bracket"), "style") else ""
    expect bracket.contains("margin-left: 0%") and bracket.contains("margin-right: 22.02%")
  })
}

test "someone with only a keyboard can read a stretch that isn't annotated"
    with scenarios, test_tabs {
  play(() => {
    tab = second_week().admin.open_tab("/week")
    tab.press_in("Bea", "tab")
    tab.press("left")
    wait(1s)
    expect tab.texts(css("[role=tooltip]"))
      == ["47h 00m in the kennel, from Sun 9:00 AM to Tue 8:00 AM"]
  })
}

test "the keys reach every stretch that the pointer can, on each screen with bands"
    with scenarios, test_tabs {
  set_time_limit(2m)
  play(() => {
    SecondWeek { admin, dogs, .. } = second_week()
    tab = admin.open_tab(each<Text>("/week", "/week?ending=2027-03-02", "/dogs/{dogs["Pip"]}"))
    for row in 0..tab.count(css(".line")) {
      line = ".line:nth-of-type({row + 2})"
      tips = List.filled_by(tab.count(css("{line} .piece")), i => {
        tab.attribute(css("{line} .piece:nth-child({i + 1})"), "data-tip")
      })

      // Tab goes from the band's link to its latest stretch.
      tab.press_in(css("{line} a"), "tab")
      for (key, expected) in [("left", tips.reversed()), ("right", copy tips)] {
        for tip in expected {
          expect tab.count(css(".piece:focus")) == 1
          expect tab.attribute(css(".piece:focus"), "data-tip") == tip
          tab.press(key)
        }
      }
    }

    expect tab.count(css(".piece")) > 0
  })
}

test "a dog who has left keeps its band for that week, but isn't waiting"
    with scenarios, test_tabs {
  play(() => {
    SecondWeek { admin, dogs, .. } = second_week()
    admin.send(Server.dogs.set_left(Seen.of(profile_of(admin, dogs["Rex"])), true))
    wait(1h)
    expect add_walk(admin, dogs["Rex"], between(9, "11:30", "12:01")) fails e
      and e.message == "Rex had left the shelter by then."

    tab = admin.open_tab("/week")
    expect tab.texts(css(".figure")) == ["49h 00m", "20h 00m", "4h 00m", "Left"]
    expect tab.has_text(css(".lede p"), "1 of 3 dogs has been waiting a day or more.")
    tab.close()

    wait(7 * 24h)
    expect signed_in("admin").send(Server.week.ending(none)).lines.size == 3
  })
}

test "a night away cuts the bands of both weeks" with scenarios {
  play(() => {
    SecondWeek { admin, dogs, .. } = second_week()
    night = Telling { out: march(2, "20:00"), back: march(3, "08:00") }
    _ = add_walk(admin, dogs["Mo"], night)
    (date, expected) = each((Date.of(2027, 3, 2), (164 * 60, 168 * 60)), (none, (0, 8 * 60)))
    mo = admin.send(Server.week.ending(date)).lines.first_where(it => it.dog.name == "Mo")
      else never
    expect (mo.band.cuts[0].from, mo.band.cuts[0].to) == expected
  })
}
