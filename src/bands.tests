// These measure the graphic as Chromium draws it, with every style sheet in force.
import test_tabs { BoundingBox, BrowserTab, css }
import server/scenarios
import ./account { signed_in }
import ./cast { Shelter, wait_until, walk_on }
import ./main { play }

// The columns under the days' names.
const day_columns = ".bands > div:first-child > div"

fn right_of(box: BoundingBox) -> F64 { box.x + box.width }

// Whether `x` is within a pixel of that share of the way across the column.
fn is_across(x: F64, column: BoundingBox, share: F64) -> Bool {
  (x - (column.x + column.width * share)).abs() <= 1.0
}

// Returns the days' columns, which have to be side by side and all on the screen.
fn columns_at(tab: BrowserTab, width: Int) -> List<BoundingBox> {
  tab.resize(width, 800)
  columns = tab.bounding_boxes(css(day_columns))
  expect columns.size == 7 and columns[0].x >= 0.0 and right_of(columns[6]) <= F64(width)
  for i in 1..7 { expect is_across(columns[i].x, columns[i - 1], 1.0) }
  expect not tab.overflows_horizontally(css("html"))
  columns
}

// Rex's walks began at noon on Tuesday, Thursday and Saturday.
fn check_noon_walks(tab: BrowserTab, columns: [BoundingBox]) {
  walks = tab.bounding_boxes(css(".band .cut"))
  expect walks.size == 3
  for i, walk in walks { expect is_across(walk.x, columns[2 * i + 1], 0.5) }
}

test "each walk is in the middle of its own day, on a phone and on a desk"
    with scenarios, test_tabs {
  set_time_limit(3m)
  play(() => {
    Shelter { admin, ann, rex, .. } = Shelter()
    for day in [2, 4, 6] { _ = walk_on(day, ann, rex, "12:00", "12:30") }
    wait_until(7, "03:00")
    tab = admin.open_tab("/")
    for address in [Text("/week"), "/dogs/{rex}"] {
      tab.visit(address)
      expect tab.texts(css("{day_columns} b")) == ["Mon", "Tue", "Wed", "Thu", "Fri", "Sat", "Sun"]
      for width in [390, 768, 1280] {
        columns = columns_at(tab, width)
        check_noon_walks(tab, columns)
        for first in tab.bounding_boxes(css(".piece:first-child")) {
          expect is_across(first.x, columns[0], 0.375)
        }

        for last in tab.bounding_boxes(css(".piece[tabindex='0']")) {
          expect is_across(right_of(last), columns[6], 0.125)
        }

        if address == "/week" and width > 390 {
          expect is_across(tab.bounding_box(css(".now i")).x, columns[6], 0.125)
        }
      }
    }

    tab.close()
    wait_until(14, "03:00")
    later = signed_in("admin").open_tab("/week")
    later.click("Week before")
    expect later.texts(css(day_columns))
      == ["Mon 1", "Tue 2", "Wed 3", "Thu 4", "Fri 5", "Sat 6", "Sun 7"]
    for width in [390, 768, 1280] { check_noon_walks(later, columns_at(later, width)) }
  })
}
