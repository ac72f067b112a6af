// A dog that nobody logged back, and that someone finds in its kennel.
import test_tabs { css }
import server/scenarios { wait }
import ./account { signed_in }
import ./cast { Cast, wait_until, waited }
import ./dogs { set_handling }
import ./main { play }
import ./volunteers { clear }
import ./walks

// Ann takes Rex out at 15:40 on Friday the 5th, and goes home. Returns the outing's id too.
fn forget_rex() -> (Cast, Text) {
  everyone = Cast()
  wait_until(5, "15:40")
  outing = everyone.ann.send(Server.walks.take_out(everyone.rex))
  (everyone, outing)
}

test "a volunteer who finds a forgotten dog frees it, and its walker" with scenarios, test_tabs {
  play(() => {
    (Cast { ann, bo, cy, rex, pip, .. }, _) = forget_rex()
    wait_until(6, "09:00")
    tab = bo.open_tab("/walk")
    tab.click("I found Rex in the kennel")
    tab.click("Yes, I've seen Rex")
    expect waited(bo, rex) == 16h + 50m
    expect tab.texts(css(".unavailable a, .unavailable .wait"))
      == ["Zed", "120h 00m", "Rex", "16h 50m"]
    _ = cy.send(Server.walks.take_out(rex))
    _ = ann.send(Server.walks.take_out(pip))
  })
}

// What else may have happened while the outing was open.
type Meanwhile = nothing_else | dog_rests | walker_stops | finder_has_a_dog_out

test "whoever can see the dogs can free one after two hours, from each screen that shows it as out"
    with scenarios, test_tabs {
  set_time_limit(5m)
  (name, meanwhile) = each<(Str, Meanwhile)>(
    ("ann", :nothing_else),
    ("bo", :dog_rests),
    ("bo", :finder_has_a_dog_out),
    ("cy", :walker_stops),
    ("admin", :nothing_else),  // who has no clearance
  )

  play(() => {
    Cast { admin, ann, rex, pip, .. } = Cast()
    (outing, finder) = (ann.send(Server.walks.take_out(rex)), signed_in(name))
    wait_until(1, "10:59")
    match meanwhile {
      :nothing_else => {}
      :dog_rests => set_handling(admin, rex, :red, is_resting: true)
      :walker_stops => clear(admin, "ann", none)
      :finder_has_a_dog_out => _ = finder.send(Server.walks.take_out(pip))
    }

    tab = finder.open_tab(each<Text>("/week", "/walk", "/log/{outing}"))
    expect not tab.is_visible("I found Rex in the kennel")
    wait(63s)  // A page's clocks are brought up to date every two seconds.
    tab.click("I found Rex in the kennel")
    tab.click("Cancel")
    expect waited(admin, rex) is none

    tab.click("I found Rex in the kennel")
    tab.click("Yes, I've seen Rex")
    expect waited(admin, rex) == 90m and not tab.is_visible("I found Rex in the kennel")
  })
}
