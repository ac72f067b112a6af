// These measure the graphic as Chromium draws it, with every style sheet in force.
import test_tabs { BoundingBox, BrowserTab, css }
import server/scenarios { wait }
import ../share/shifts { on_the_clock }
import ./account { signed_in }
import ./calendar { days_after }
import ./corrections { Telling }
import ./helpers { Shelter, add_dog, add_walk, clear, wait_until, walk_live }
import ./log
import ./main { play }
import ./setup

// The columns under the days' names.
const day_columns = ".bands > div:first-child > div"

fn right_of(box: BoundingBox) -> F64 { box.x + box.width }

// Whether `x` is within a pixel of that share of the way across the column.
fn is_across(x: F64, column: BoundingBox, share: F64) -> Bool {
  (x - (column.x + column.width * share)).abs() <= 1.0
}

// Returns the days' columns, which have to be side by side, on the screen, and hold their names.
fn columns_at(tab: BrowserTab, width: Int) -> List<BoundingBox> {
  tab.resize(width, 800)
  columns = tab.bounding_boxes(css(day_columns))
  expect columns.size == 7 and columns[0].x >= 0.0 and right_of(columns[6]) <= F64(width)
  for i in 1..7 { expect is_across(columns[i].x, columns[i - 1], 1.0) }
  expect not tab.overflows_horizontally(css("html, {day_columns}"))
  columns
}

// Rex's walks began at noon on Tuesday, Thursday and Saturday.
fn check_noon_walks(tab: BrowserTab, columns: [BoundingBox]) {
  walks = tab.bounding_boxes(css(".band .cut"))
  expect walks.size == 3
  for i, walk in walks { expect is_across(walk.x, columns[2 * i + 1], 0.5) }
}

test "each walk is in the middle of its own day, on a phone and on a desk"
    with scenarios, test_tabs {
  set_time_limit(3m)
  play(() => {
    Shelter { admin, ann, rex, .. } = Shelter()
    for day in [2, 4, 6] {
      wait_until(day, "12:00")
      _ = walk_live(ann, rex, 30m)
    }

    wait_until(7, "03:00")
    tab = admin.open_tab("/")
    for address in [Text("/week"), "/dogs/{rex}"] {
      tab.visit(address)
      expect tab.texts(css("{day_columns} b")) == ["Mon", "Tue", "Wed", "Thu", "Fri", "Sat", "Sun"]
      for width in [390, 768, 1280] {
        columns = columns_at(tab, width)
        check_noon_walks(tab, columns)
        for first in tab.bounding_boxes(css(".piece:first-child")) {
          expect is_across(first.x, columns[0], 0.375)
        }

        for last in tab.bounding_boxes(css(".piece[tabindex='0']")) {
          expect is_across(right_of(last), columns[6], 0.125)
        }

        if address == "/week" and width > 390 {
          expect is_across(tab.bounding_box(css(".now i")).x, columns[6], 0.125)
        }
      }
    }

    tab.close()
    wait_until(14, "03:00")
    later = signed_in("admin").open_tab("/week")
    later.click("Week before")
    expect later.texts(css(day_columns))
      == ["Mon 1", "Tue 2", "Wed 3", "Thu 4", "Fri 5", "Sat 6", "Sun 7"]
    for width in [390, 768, 1280] { check_noon_walks(later, columns_at(later, width)) }
  })
}

// ## Any moment of any week

test "every walk and stretch is under its own day, at any time, in any week, at any width"
    with scenarios, test_tabs {
  set_time_limit(3m)

  // The clocks go forward on March 14 in New York, and back on April 4 in Sydney. That falls early
  // or late in this week or the one before.
  (zone_name, days_to_change) = each(("America/New_York", 13), ("Australia/Sydney", 34))
  days_since_change = each(1, 5, 8, 12)
  play(() => {
    setting_up = signed_in("admin")
    setting_up.send(Server.setup.set_time_zone(zone_name))
    clear(setting_up, "Admin", :green)
    rex = add_dog(setting_up, "Rex")
    wait(24h * (days_to_change + days_since_change))

    // Rex had four walks on each of the 13 days before today, from its first minute to its last.
    admin = signed_in("admin")
    (today, starts) = (admin.send(Server.log.day(none)).today, [0, 420, 1_020, 1_429])
    for days_ago in 1..=13 {
      date = days_after(today, -days_ago)
      for start in starts {
        out = LocalTime { date, time: on_the_clock(start) }
        back = LocalTime { date, time: on_the_clock(start + 10) }
        _ = add_walk(admin, rex, Telling { out, back })
      }
    }

    tab = admin.open_tab("/week")
    screens: List<(Text, List<Int>)> = [
      ("/week", [6]),
      ("/week?ending={days_after(today, -7)}", [7]),
      ("/dogs/{rex}", [6, 7]),
    ]
    for (address, rows) in screens {
      tab.visit(address)
      for width in [320, 390, 640, 641, 768, 1280, 1920] {
        columns = columns_at(tab, width)
        for row, days_walked in rows {
          check_band(tab, ".line:nth-of-type({row + 2})", columns[..days_walked], starts)
        }
      }
    }
  })
}

// On each of these days, a ten-minute walk began at each of these minutes.
fn check_band(tab: BrowserTab, line: Str, days: [BoundingBox], starts: [Int]) {
  (walks, stretches) =
    (tab.bounding_boxes(css("{line} .cut")), tab.bounding_boxes(css("{line} .piece")))
  expect walks.size == days.size * starts.size
  for i, walk in walks {
    (day, start) = (days[i / starts.size], starts[i % starts.size])
    expect is_within(walk.x, day) and is_within(right_of(walk), day)

    // The next stretch begins as the walk ends. A change of the clocks moves that by up to an hour.
    back = stretches[stretches.size - walks.size + i].x
    expect is_within(back, day)
    expect ((back - day.x) / day.width * 1_440.0 - F64(start + 10)).abs() <= 65.0
  }
}

fn is_within(x: F64, column: BoundingBox) -> Bool { column.x - 0.2 <= x <= right_of(column) + 0.2 }
