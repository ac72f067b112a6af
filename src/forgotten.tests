// A dog that nobody logged back, and that someone finds in its kennel.
import test_tabs { css }
import server/scenarios
import ./cast { Cast, wait_until, waited }
import ./main { play }
import ./walks

// Ann takes Rex out at 15:40 on Friday the 5th, and goes home. Returns the outing's id too.
fn forget_rex() -> (Cast, Text) {
  everyone = Cast()
  wait_until(5, "15:40")
  outing = everyone.ann.send(Server.walks.take_out(everyone.rex))
  (everyone, outing)
}

test "a volunteer who finds a forgotten dog frees it, and its walker" with scenarios, test_tabs {
  play(() => {
    (Cast { ann, bo, cy, rex, pip, .. }, _) = forget_rex()
    wait_until(6, "09:00")
    tab = bo.open_tab("/walk")
    tab.click("I found Rex in the kennel")
    tab.click("Yes, I've seen Rex")
    expect waited(bo, rex) == 16h + 50m
    expect tab.texts(css(".unavailable a, .unavailable .wait"))
      == ["Zed", "120h 00m", "Rex", "16h 50m"]
    _ = cy.send(Server.walks.take_out(rex))
    _ = ann.send(Server.walks.take_out(pip))
  })
}
