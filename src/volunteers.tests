import test_tabs { css }
import server/scenarios { TestClient }
import ./account { joined, signed_in }
import ./helpers { clear, cleared, volunteer_named }
import ./main { play }

test "staff find a newcomer at the top of the list, and clear them" with scenarios, test_tabs {
  play(() => {
    admin = signed_in("admin")
    clear(admin, "Admin", :red)
    _ = joined("zoe")
    tab = admin.open_tab("/team")
    expect tab.texts(css("td"))
      == ["zoe", "Not cleared", "zoe@example.com", "Admin", "Red", "admin@example.com"]

    tab.click("zoe")
    tab.click("Green")
    tab.click("Amber")
    expect tab.texts(css("[aria-pressed=true]")) == ["Amber"]
    expect tab.texts(css(".clearances .level")) == ["Amber", "Green"]
    expect volunteer_named(admin, "zoe").clearance == :amber
  })
}

test "nobody but staff changes or lists clearances, even their own" with scenarios {
  play(() => {
    admin = signed_in("admin")
    ann = cleared(admin, "ann", :green)
    seen = volunteer_named(admin, "ann")
    expect ann.send(Server.volunteers.set_clearance(Seen.of(seen), :red)) fails e
      and e.kind is :forbidden
    expect ann.send(Server.volunteers.list()) fails e and e.kind is :forbidden
    expect ann.send(Server.volunteers.file(seen.id)) fails e and e.kind is :forbidden
  })
}

test "a screen that's behind can't restore a clearance that has been taken away" with scenarios {
  play(() => {
    admin = signed_in("admin")
    _ = cleared(admin, "ann", :amber)
    stale = Seen.of(volunteer_named(admin, "ann"))
    clear(admin, "ann", none)
    expect admin.send(Server.volunteers.set_clearance(stale, :red)) fails e
      and e.code == "changed_elsewhere"
    expect volunteer_named(admin, "ann").clearance is none
  })
}
