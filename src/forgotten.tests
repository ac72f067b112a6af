// A dog that nobody logged back, and that someone finds in its kennel.
import calls { Edit, Seen }
import tasks
import test_tabs { css }
import server/scenarios { TestClient, wait }
import ./account { joined, signed_in }
import ./corrections { Telling, Version }
import ./helpers { Shelter, clear, march, set_handling, wait_until, waited, walk_live }
import ./log
import ./main { play }
import ./walks

// Ann takes Rex out at 15:40 on Friday the 5th, and goes home. Returns the outing's id too.
fn forget_rex() -> (Shelter, Text) {
  everyone = Shelter()
  wait_until(5, "15:40")
  outing = everyone.ann.send(Server.walks.take_out(everyone.rex))
  (everyone, outing)
}

// Returns "Saved", or else why it was refused.
fn find(person: TestClient, outing: Str) -> Text {
  person.send(Server.walks.mark_found(outing)) catch e { return e.message }
  "Saved"
}

fn assumed_walk() -> Telling {
  Telling { out: march(5, "15:40"), back: march(5, "16:10"), mood: none }
}

test "a dog is only found after two hours, and not by someone with no clearance" with scenarios {
  play(() => {
    (Shelter { admin, ann, bo, rex, .. }, outing) = forget_rex()
    wait_until(5, "17:39")
    for person in [copy bo, copy ann, copy admin] {
      expect find(person, outing)
        == "For its first two hours, only its walker or staff can end an outing."
    }

    wait_until(5, "17:40")
    clear(admin, "ann", none)
    for person in [joined("mal"), ann] {
      expect find(person, outing) == "The coordinator hasn't cleared you to walk dogs."
    }

    expect waited(bo, rex) is none
    expect find(bo, outing) == "Saved" and waited(bo, rex) == 90m
  })
}

test "finding a dog gives no other right over it or its outing" with scenarios {
  play(() => {
    (Shelter { bo, rex, .. }, outing) = forget_rex()
    wait_until(6, "09:00")
    expect find(bo, outing) == "Saved"
    record = bo.send(Server.log.record(outing))
    expect record.standing?.telling == assumed_walk() and not record.may_change

    change = Edit.of(assumed_walk(), Telling { ..assumed_walk(), mood: :fine })
    seen = Seen.of(Version { id: outing, is_open: false })
    expect bo.send(Server.corrections.correct(outing, change, "No")) fails e
      and e.kind is :forbidden
    expect bo.send(Server.corrections.strike(seen, "No")) fails e and e.kind is :forbidden
    expect bo.send(Server.walks.take_out(rex)) fails e and e.kind is :forbidden
    expect bo.send(Server.log.record(outing)) == record
  })
}

test "a dog can't be found once its outing has been ended, in any way" with scenarios {
  play(() => {
    Shelter { ann, bo, cy, rex, .. } = Shelter()
    outing = ann.send(Server.walks.take_out(rex))
    wait_until(1, "12:00")
    (way, length) = each(("logged back", 1m), ("found", 151m), ("struck out", 181m))
    match way {
      "logged back" => ann.send(Server.walks.bring_back(outing, :fine, ""))
      "found" => cy.send(Server.walks.mark_found(outing))
      else =>
        ann.send(Server.corrections.strike(Seen.of(Version { id: outing, is_open: true }), "No"))
    }

    wait_until(1, "12:01")
    expect find(bo, outing) == "That outing has already been ended." and waited(bo, rex) == length

    // Nor does a screen that's behind end the dog's next outing.
    _ = cy.send(Server.walks.take_out(rex))
    wait(2h)
    expect find(bo, outing) == "That outing has already been ended." and waited(bo, rex) is none
  })
}

test "of two finders and the walker, who act at once, one ends the outing" with scenarios {
  play(() => {
    Shelter { ann, bo, cy, rex, .. } = Shelter()
    outing = ann.send(Server.walks.take_out(rex))
    wait(3h)
    simulate(only: [], () => {
      replies = tasks.map_index(3, i => match i {
        0 => ann.post_call(Server.walks.bring_back(outing, :fine, ""))
        1 => bo.post_call(Server.walks.mark_found(outing))
        else => cy.post_call(Server.walks.mark_found(outing))
      })

      refused = replies.map(reply => reply.contains("That outing has already been ended."))
      expect refused.count(it => it) == 2
      expect waited(bo, rex) == if refused[0] { 150m } else { 0s }
    })
  })
}

test "a walk that's typed in has to say how it went, so its end is never assumed" with scenarios {
  play(() => {
    (Shelter { ann, bo, fern, .. }, outing) = forget_rex()
    wait(2h)
    expect find(bo, outing) == "Saved"
    moved = Telling { ..assumed_walk(), back: march(5, "16:25") }
    correcting = Server.corrections.correct(outing, Edit.of(assumed_walk(), moved), "I forgot")
    expect ann.send(correcting) fails e and e.message == "Say how it went."
    expect ann.send(Server.corrections.add_missed(fern, none, moved)) fails e
      and e.message == "Say how it went."
  })
}

test "its walker or staff can strike out an outing whose dog was found" with scenarios {
  play(() => {
    (Shelter { admin, ann, bo, rex, .. }, outing) = forget_rex()
    wait_until(6, "09:00")
    expect find(bo, outing) == "Saved"
    seen = Seen.of(Version { id: outing, is_open: false })
    each(ann, admin).send(Server.corrections.strike(seen, "We never went"))
    expect waited(bo, rex) == 120h
  })
}

// ## Through the page

test "a volunteer who finds a forgotten dog frees it, and its walker" with scenarios, test_tabs {
  play(() => {
    (Shelter { ann, bo, cy, rex, pip, .. }, _) = forget_rex()
    wait_until(6, "09:00")
    tab = bo.open_tab("/walk")
    tab.click("I found Rex in the kennel")
    tab.click("Yes, I've seen Rex")
    expect waited(bo, rex) == 16h + 50m
    expect tab.texts(css(".unavailable a, .unavailable .wait"))
      == ["Fern", "120h 00m", "Rex", "16h 50m"]
    _ = cy.send(Server.walks.take_out(rex))
    _ = ann.send(Server.walks.take_out(pip))
  })
}

// What else may have happened while the outing was open.
type Meanwhile = nothing_else | dog_rests | walker_stops | finder_has_a_dog_out

test "whoever can see the dogs can free one after two hours, from each screen that shows it as out"
    with scenarios, test_tabs {
  set_time_limit(5m)
  (name, meanwhile) = each<(Str, Meanwhile)>(
    ("ann", :nothing_else),
    ("bo", :dog_rests),
    ("bo", :finder_has_a_dog_out),
    ("cy", :walker_stops),
    ("admin", :nothing_else),  // who has no clearance
  )

  play(() => {
    Shelter { admin, ann, rex, pip, .. } = Shelter()
    (outing, finder) = (ann.send(Server.walks.take_out(rex)), signed_in(name))
    wait_until(1, "10:59")
    match meanwhile {
      :nothing_else => {}
      :dog_rests => set_handling(admin, rex, :red, is_resting: true)
      :walker_stops => clear(admin, "ann", none)
      :finder_has_a_dog_out => _ = finder.send(Server.walks.take_out(pip))
    }

    tab = finder.open_tab(each<Text>("/week", "/walk", "/log/{outing}"))
    expect not tab.is_visible("I found Rex in the kennel")
    wait(63s)  // A page's clocks are brought up to date every two seconds.
    tab.click("I found Rex in the kennel")
    tab.click("Cancel")
    expect waited(admin, rex) is none

    tab.click("I found Rex in the kennel")
    tab.click("Yes, I've seen Rex")
    expect waited(admin, rex) == 90m and not tab.is_visible("I found Rex in the kennel")
  })
}

test "every screen that has a found outing's times says that its end is assumed"
    with scenarios, test_tabs {
  play(() => {
    (Shelter { bo, cy, rex, fern, pip, .. }, outing) = forget_rex()
    wait_until(6, "09:00")
    expect find(bo, outing) == "Saved"

    // This puts Rex in the headline, and on offer to Cy.
    for dog in [fern, pip] { _ = walk_live(cy, dog, 0s) }
    span = "3:40 PM – 4:10 PM (end assumed)"
    tab = bo.open_tab("/log/{outing}")
    expect tab.texts(css("li p")) == [
      "Logged by ann, Fri, Mar 5, 3:40 PM",
      "Fri, Mar 5, {span}",
      "30m",
      "Found in the kennel by bo, Sat, Mar 6, 9:00 AM",
    ]
    expect tab.count(css("main button")) == 0

    tab.visit("/log?date=2027-03-05")
    expect tab.texts(css("td")) == [span, "Rex", "ann", "30m", "", "", ""]
    tab.visit("/dogs/{rex}")
    expect tab.texts(css("td a")) == ["Fri, Mar 5, {span}"]
    for address in ["/dogs/{rex}", Text("/week")] {
      tab.visit(address)
      expect [1, 2, 3].map(
        i => tab.attribute(css(".line:nth-of-type(2) .band > :nth-child({i})"), "data-tip") else ""
      )
        == [
          "102h 40m in the kennel, from Mon 9:00 AM to Fri 3:40 PM",
          "16h 50m in the kennel, since Fri 4:10 PM (assumed), and counting",
          "30m out with ann, Fri, Mar 5, 3:40 PM (end assumed)",
        ]
    }

    expect tab.texts(css(".figure")) == ["16h 50m", "0m", "0m"]
    expect tab.is_visible("Rex was last out on Fri, Mar 5 (end assumed), with ann.")
    expect cy.open_tab("/walk").texts(css(".clock, .last"))
      == ["16h 50m in the kennel", "Last out with ann, Fri, Mar 5, 4:10 PM (end assumed)."]
  })
}

test "a corrected end isn't assumed, and the assumed entry stays in view"
    with scenarios, test_tabs {
  // The guess may have been right.
  (back, shown, length, wait_now) =
    each(("16:25", "4:25 PM", "45m", 16h + 35m), ("16:10", "4:10 PM", "30m", 16h + 50m))

  play(() => {
    (Shelter { ann, bo, rex, .. }, outing) = forget_rex()
    wait_until(6, "09:00")
    expect find(bo, outing) == "Saved"
    tab = ann.open_tab("/log/{outing}")
    tab.click("Correct")
    expect tab.has_text(css("dialog"), "The end is assumed.") and tab.value("How did it go?") == ""
    tab.type("Came back", "2027-03-05T{back}")
    tab.type("Reason", "I forgot")
    tab.click("Save correction")
    expect ann.send(Server.log.record(outing)).corrections.is_empty()

    tab.type("How did it go?", "Fine")
    tab.click("Save correction")
    expect waited(bo, rex) == wait_now
    expect tab.texts(css("li p")) == [
      "Logged by ann, Fri, Mar 5, 3:40 PM",
      "Fri, Mar 5, 3:40 PM – 4:10 PM (end assumed)",
      "30m",
      "Found in the kennel by bo, Sat, Mar 6, 9:00 AM",
      "Corrected by ann, Sat, Mar 6, 9:00 AM",
      "Fri, Mar 5, 3:40 PM – {shown}",
      "Fine {length}",
      "Reason: I forgot",
    ]

    tab.visit("/log?date=2027-03-05")
    expect tab.texts(css("td a span, td del"))
      == ["3:40 PM – {shown}", "3:40 PM – 4:10 PM (end assumed)"]
    tab.visit("/week")
    expect tab.count(css("[data-tip]")) == 5 and tab.count(css("[data-tip*=assumed]")) == 0
  })
}
