// Every table's search and filters go by the words that it shows.
import calls { Edit, Seen }
import test_tabs { BrowserTab, css, role }
import text_search
import server/scenarios { TestClient, wait }
import ../share/moods { Mood }
import ./account { joined }
import ./corrections { Version }
import ./dogs
import ./helpers {
  Shelter, add_dog, add_walk, between, clear, cleared, correct_walk, profile_of, set_handling,
  volunteer_named, walk_live,
}
import ./main { play }
import ./people
import ./walks

fn search(tab: BrowserTab, words: Str) {
  tab.type("Search", words)
  wait(1s)
}

test "a walk is found by how it went, in the log and on its dog's page" with scenarios, test_tabs {
  play(() => {
    Shelter { admin, cy, rex, .. } = Shelter()
    for mood in [Mood.hard, Mood.fine] { _ = walk_live(cy, rex, 20m, mood) }
    tab = admin.open_tab(each<Text>("/log", "/dogs/{rex}"))
    for words in ["Hard going", "Fine"] {
      search(tab, words)
      expect tab.texts(css("td .badge")) == [words]
    }

    search(tab, "")
    tab.click("Filter by How it went")
    tab.click(role(:checkbox, "Hard going"))
    expect tab.texts(css("td .badge")) == ["Hard going"]
  })
}

test "a newcomer is found on Team as Not cleared" with scenarios, test_tabs {
  play(() => {
    admin = Shelter().admin
    clear(admin, "Admin", :red)
    _ = joined("zoe")
    tab = admin.open_tab("/team")
    for (words, name) in [("Not cleared", "zoe"), ("Green", "bo")] {
      search(tab, words)
      expect tab.texts(css("td a")) == [name]
    }

    search(tab, "")
    tab.click("Filter by Cleared up to")
    tab.click(role(:checkbox, "Not cleared"))
    expect tab.texts(css("td a")) == ["zoe"]
  })
}

// ## Every word of every table

// Between them, its tables show every level, mood, status and kind of entry. Returns Rex's id too.
fn with_one_of_everything() -> (TestClient, Text) {
  Shelter { admin, ann, bo, cy, rex, fern, pip } = Shelter()
  _ = (joined("zoe"), cleared(admin, "di", :amber))
  admin.send(Server.people.set_disabled(volunteer_named(admin, "di").id, true))
  set_handling(admin, fern, :amber, is_resting: true)
  admin.send(Server.dogs.set_left(Seen.of(profile_of(admin, add_dog(admin, "Zed"))), true))
  for mood in Mood.all.reversed() { _ = walk_live(cy, rex, 10m, mood, "Saw a squirrel") }
  forgotten = [ann.send(Server.walks.take_out(rex)), bo.send(Server.walks.take_out(pip))]
  wait(3h)
  for outing in forgotten { cy.send(Server.walks.mark_found(outing)) }
  correct_walk(admin, forgotten[1], between(1, "09:40", "10:00"))
  _ = add_walk(ann, rex, between(1, "11:00", "11:30"))
  mistake = Version { id: ann.send(Server.walks.take_out(rex)), is_open: true }
  ann.send(Server.corrections.strike(Seen.of(mistake), "Wrong dog"))
  _ = cy.send(Server.walks.take_out(rex))
  (admin, rex)
}

// The texts of each row's cells.
fn rows_of(tab: BrowserTab) -> List<List<Text>> {
  List.filled_by(tab.count(css("tbody tr")), i => tab.texts(css("tbody tr:nth-child({i + 1}) td")))
}

// A cell's words, less any times or lengths. A button isn't something that the row says.
fn words_in(heading: Str, cell: Str) -> Text {
  match heading {
    "Out and back" => cell.cut('(').1?.cut(')').0 else ""
    "Length" | "Edit" => ""
    else => cell
  }
}

// List any new table here.
test "each row is found by the words in each of its cells, and each filter has those words"
    with scenarios, test_tabs {
  set_time_limit(2m)
  (address, filtered) = each<(Str, List<Text>)>(
    ("/log", ["How it went"]),
    ("/dogs/REX", ["How it went"]),
    ("/team", ["Cleared up to"]),
    ("/dogs", ["Level", "Status"]),
  )

  play(() => {
    (admin, rex) = with_one_of_everything()
    tab = admin.open_tab(address.replace("REX", rex))
    (headings, rows) = (tab.texts(css("thead th")), rows_of(tab))
    expect rows.size >= 4 and rows.all(row => row.size == headings.size)
    expect tab.texts(css("button[aria-label^='Filter by']")) == filtered
    for column, heading in headings {
      for words in Set.of(rows.map(row => words_in(heading, row[column]))) {
        if words.is_empty() { continue }
        showing = rows.filter(row => words_in(heading, row[column]) == words)
        search(tab, words)
        found = rows_of(tab)
        expect showing.all(row => found.has(row))

        // Nor does it find a row that doesn't show them.
        expect found.all(row => text_search.contains(row.join(" "), words))

        search(tab, "")
        if filtered.has(heading) { expect kept_by_filter(tab, heading, words) == showing }
      }
    }
  })
}

fn kept_by_filter(tab: BrowserTab, heading: Str, words: Str) -> List<List<Text>> {
  tab.click("Filter by {heading}")
  tab.click(role(:checkbox, words))
  kept = rows_of(tab)
  tab.click(role(:checkbox, words))
  tab.press("escape")
  kept
}

test "moods and clearances sort by their order, and not by their words" with scenarios, test_tabs {
  (address, heading, cells, upward, downward) = each<(Str, Str, Str, List<Text>, List<Text>)>(
    (
      "/log",
      "How it went",
      "td .badge",
      ["Great", "Fine", "Nervous", "Hard going"],
      ["Hard going", "Nervous", "Fine", "Great"],
    ),
    (
      "/team",
      "Cleared up to",
      "td :is(.badge, .level)",
      ["Green", "Amber", "Red", "Not cleared"],
      ["Not cleared", "Red", "Amber", "Green"],
    ),
  )

  play(() => {
    tab = with_one_of_everything().0.open_tab(address)
    for order in [upward, downward] {
      tab.click(css("th button", text: heading))
      shown = tab.texts(css(cells))
      expect shown == order.flat_map(words => shown.filter(it => it == words))
    }
  })
}
