// Every table's search and filters go by the words that it shows.
import test_tabs { BrowserTab, css, role }
import server/scenarios { wait }
import ../share/moods { Mood }
import ./account { joined }
import ./cast { Shelter }
import ./main { play }
import ./volunteers { clear }
import ./walks

fn search(tab: BrowserTab, words: Str) {
  tab.type("Search", words)
  wait(1s)
}

test "a walk is found by how it went, in the log and on its dog's page" with scenarios, test_tabs {
  play(() => {
    Shelter { admin, cy, rex, .. } = Shelter()
    for mood in [Mood.hard, Mood.fine] {
      outing = cy.send(Server.walks.take_out(rex))
      wait(20m)
      cy.send(Server.walks.bring_back(outing, mood, ""))
    }

    tab = admin.open_tab(each<Text>("/log", "/dogs/{rex}"))
    for words in ["Hard going", "Fine"] {
      search(tab, words)
      expect tab.texts(css("td .badge")) == [words]
    }

    search(tab, "")
    tab.click("Filter by How it went")
    tab.click(role(:checkbox, "Hard going"))
    expect tab.texts(css("td .badge")) == ["Hard going"]
  })
}

test "a newcomer is found on Team as Not cleared" with scenarios, test_tabs {
  play(() => {
    admin = Shelter().admin
    clear(admin, "Admin", :red)
    _ = joined("zoe")
    tab = admin.open_tab("/team")
    for (words, name) in [("Not cleared", "zoe"), ("Green", "bo")] {
      search(tab, words)
      expect tab.texts(css("td a")) == [name]
    }

    search(tab, "")
    tab.click("Filter by Cleared up to")
    tab.click(role(:checkbox, "Not cleared"))
    expect tab.texts(css("td a")) == ["zoe"]
  })
}
