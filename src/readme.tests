// The example in README.md, step by step.
import test_tabs { css, open_tab }
import server/scenarios { wait }
import ./account { sign_in_by_form }
import ./main { play }

test "a new shelter walks its first dog, and sees that in the graphic" with scenarios, test_tabs {
  play(() => {
    tab = open_tab("/")
    sign_in_by_form(tab, "admin", "a-password")

    tab.click("Dogs")
    for (name, kennel) in [("Rex", "A1"), ("Pip", "A2")] {
      tab.click("Add a dog")
      tab.type("Name", name)
      tab.type("Kennel", kennel)
      tab.click("Add")
    }

    for label in ["Team", "Admin", "Green"] { tab.click(label) }
    wait(2m)
    for label in ["Walk", "Take Rex out"] { tab.click(label) }
    wait(2m)
    for label in ["Great", "Log Rex back", "Week"] { tab.click(label) }
    expect tab.texts(css("h1")) == ["Pip has waited longest: 4 minutes without leaving the kennel"]
    expect tab.texts(css(".who a, .figure")) == ["Pip", "4m", "Rex", "0m"]
    expect tab.count(css(".line .cut")) == 1 and tab.count(css(".line:nth-of-type(3) .cut")) == 1

    tab.click("Log")
    tab.click(css("td a"))
    expect tab.is_visible("Correct") and tab.is_visible("Strike out")
  })
}
