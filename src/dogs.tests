import test_tabs { css }
import server/scenarios { TestClient, wait }
import ./account { joined, signed_in }
import ./helpers { add_dog, profile_of, set_handling }
import ./main { play }

test "staff add a dog, edit it, and mark it as left" with scenarios, test_tabs {
  play(() => {
    tab = signed_in("admin").open_tab("/dogs")
    tab.click("Add a dog")
    tab.type("Name", " ")
    tab.type("Kennel", "B2")
    tab.click("Add")
    expect tab.is_visible("Enter a name of up to 30 characters.")
    tab.type("Name", "Rex")
    tab.click("Add")
    expect tab.texts(css("td")) == ["Rex", "B2", "Green", "Here", "", "Edit"]

    tab.click("Edit Rex")
    tab.type("Handling level", "red")
    tab.type("Advice for walkers", "Pulls.")
    tab.click("On kennel rest, so nobody may take it out")
    tab.click("Save")
    expect tab.texts(css("td")) == ["Rex", "B2", "Red", "Kennel rest", "Pulls.", "Edit"]
    expect tab.is_visible("1 in the shelter")

    tab.click("Edit Rex")
    tab.click("Mark as adopted or moved")
    expect tab.is_visible("0 in the shelter")
  })
}

test "staff are warned before a dog that left is treated as never having gone"
    with scenarios, test_tabs {
  play(() => {
    earlier = signed_in("admin")
    rex = add_dog(earlier, "Rex", :red)
    earlier.send(Server.dogs.set_left(Seen.of(profile_of(earlier, rex)), true))
    wait(20 * 24h)

    admin = signed_in("admin")
    tab = admin.open_tab("/dogs")
    tab.click("Edit Rex")
    tab.click("Mark as still here")
    expect profile_of(admin, rex).has_left
    expect tab.has_text(css("body"), "If Rex went away and has come back, add a new dog instead.")
    tab.click("Rex never left")
    expect tab.is_visible("1 in the shelter") and not tab.is_visible("Save")
  })
}

test "an edit from a screen that's behind doesn't undo a change of level" with scenarios {
  play(() => {
    admin = signed_in("admin")
    rex = add_dog(admin, "Rex")
    stale = profile_of(admin, rex).details
    set_handling(admin, rex, :red)
    moving = Server.dogs.update(rex, Edit.of(stale, Details { ..stale, kennel: "C3" }))
    expect admin.send(moving) fails e and e.code == "changed_elsewhere"
    expect profile_of(admin, rex).details.level == :red
  })
}

test "only staff add a dog" with scenarios {
  play(() => {
    expect add_dog(joined("ann"), "Rex") fails e and e.kind is :forbidden
  })
}
