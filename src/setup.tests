import test_tabs { css }
import server/scenarios
import ./account { signed_in }
import ./main { play }

test "staff choose the shelter's time zone, which has to exist" with scenarios, test_tabs {
  play(() => {
    admin = signed_in("admin")
    tab = admin.open_tab("/setup")
    tab.type("Another time zone", "new york")
    tab.click("America/New York")
    tab.click("Change time zone")
    expect tab.texts(css("strong")) == ["America/New_York"]
    expect admin.send(Server.setup.set_time_zone("Mars/Olympus")) fails e and e.kind is :invalid
  })
}
