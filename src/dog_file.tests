import test_tabs { css }
import server/scenarios
import ./account { joined }
import ./main { play }
import ./week { Shelter, second_week }

test "a dog's page has its own weeks and outings" with scenarios, test_tabs {
  play(() => {
    Shelter { admin, dogs, .. } = second_week()
    tab = admin.open_tab("/week")
    tab.click("Rex")
    expect tab.texts(css("h1")) == ["Rex has been in the kennel for 71 hours"]
    expect tab.texts(css(".who, .figure"))
      == ["Mar 3 to Mar 9", "94h 30m", "Feb 24 to Mar 2", "28h 00m"]
    expect tab.texts(css(".annotation b")) == ["94 hours"]
    expect tab.texts(css("td a"))
      == ["Sat, Mar 6, 12:00 PM – 1:00 PM", "Tue, Mar 2, 1:00 PM – 1:30 PM"]

    expect joined("mal").send(Server.dog_file.get(dogs["Rex"])) fails e and e.kind is :forbidden
    tab.visit("/dogs/nobody")
    expect tab.is_visible("There's no such dog.")
  })
}
