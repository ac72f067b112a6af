import calls { Seen }
import tasks
import test_tabs { css }
import server/scenarios { TestClient, anonymous, becomes_true, kill, start, wait }
import ./account { joined, signed_in }
import ./dogs
import ./helpers { Shelter, add_dog, clear, cleared, profile_of, set_handling, waited, walk_live }
import ./main { play }
import ./log
import ./setup
import ./dog_file

// Returns why the dog couldn't be taken out.
fn refusal(walker: TestClient, dog_id: Str) -> Text {
  _ = walker.send(Server.walks.take_out(dog_id)) catch e { return e.message }
  "It wasn't refused."
}

test "a dog is refused to anyone who isn't cleared for it, staff included" with scenarios {
  play(() => {
    admin = signed_in("admin")
    (rex, ann) = (add_dog(admin, "Rex", :red), cleared(admin, "ann", :amber))
    for walker in [ann, copy admin] {
      expect refusal(walker, rex) == "Rex needs a walker who is cleared for Red dogs."
    }

    expect refusal(joined("mal"), rex) == "The coordinator hasn't cleared you to walk dogs."
    expect anonymous().send(Server.walks.take_out(rex)) fails e and e.kind is :signed_out
  })
}

test "nobody takes out a resting dog, or a second one" with scenarios {
  play(() => {
    admin = signed_in("admin")
    (rex, pip, ann) = (add_dog(admin, "Rex"), add_dog(admin, "Pip"), cleared(admin, "ann", :red))
    set_handling(admin, rex, :green, is_resting: true)
    expect refusal(ann, rex) == "Rex is on kennel rest, and can't go out."
    set_handling(admin, rex, :green)
    _ = ann.send(Server.walks.take_out(rex))
    expect refusal(ann, pip) == "You already have a dog out. Log that one back first."
  })
}

test "four people reach for one dog at once, and exactly one gets it" with scenarios {
  play(() => {
    admin = signed_in("admin")
    rex = add_dog(admin, "Rex")
    walkers = ["ann", "bo", "cy", "di"].map(name => cleared(admin, name, :green))
    simulate(only: [], () => {
      replies = tasks.map_index(walkers.size, i => walkers[i].post_call(Server.walks.take_out(rex)))
      expect replies.count(reply => reply.status() == 200) == 1
      expect replies.count(reply => reply.contains("Rex is already out with")) == 3
    })
  })
}

test "a dog is still out after a restart, and a repeated request logs no more" with scenarios {
  play(() => {
    admin = signed_in("admin")
    (rex, bo) = (add_dog(admin, "Rex"), cleared(admin, "bo", :green))
    ann = cleared(admin, "ann", :green).with_header("idempotency-key", "first")
    outing = ann.send(Server.walks.take_out(rex))
    kill()
    start([])
    expect ann.send(Server.walks.take_out(rex)) == outing
    expect refusal(bo, rex) == "Rex is already out with ann."
  })
}

test "a dog goes out once, even if the server crashes or its disk fails" with scenarios {
  play(() => {
    admin = signed_in("admin")
    (rex, bo) = (add_dog(admin, "Rex"), cleared(admin, "bo", :green))
    ann = cleared(admin, "ann", :green).with_header("idempotency-key", "first")
    _ = simulate(() => ann.post_call(Server.walks.take_out(rex)))
    _ = ann.send(Server.walks.take_out(rex))
    expect bo.send(Server.log.day(none)).records.size == 1
    expect refusal(bo, rex) == "Rex is already out with ann."
  })
}

test "only its walker or staff log a dog back, once, even with no clearance left" with scenarios {
  play(() => {
    admin = signed_in("admin")
    (ann, bo) = (cleared(admin, "ann", :green), cleared(admin, "bo", :green))
    rex = add_dog(admin, "Rex")
    ending = Server.walks.bring_back(ann.send(Server.walks.take_out(rex)), :fine, "")
    expect bo.send(ending) fails e and e.kind is :forbidden
    clear(admin, "ann", none)
    ann.send(ending)
    expect admin.send(ending) fails e and e.message == "That outing has already been ended."
    admin.send(Server.walks.bring_back(bo.send(Server.walks.take_out(rex)), :fine, ""))
  })
}

// ## The order of the queue

// The dog on offer, and then those under "Also waiting".
fn queue_for(walker: TestClient) -> List<Text> {
  Board { offered, also_available, .. } = walker.send(Server.walks.board())
  [Text(offered?.name else "Nobody")] + also_available.map(card => copy card.name)
}

test "both lists go by how long the dogs have waited, and not by when they came"
    with scenarios, test_tabs {
  play(() => {
    admin = signed_in("admin")
    cy = cleared(admin, "cy", :red)
    greens = ["Bea", "Dot", "Ace", "Cub"].map(name => add_dog(admin, name))
    reds = ["Rex", "Tig", "Sal", "Uma"].map(name => add_dog(admin, name, :red))
    for i in [1, 3, 0] {
      wait(10m)
      _ = walk_live(cy, greens[i], 0s)
      _ = walk_live(cy, reds[i], 0s)
    }

    _ = cy.send(Server.walks.take_out(reds[1]))
    tab = cleared(admin, "ann", :green).open_tab("/walk")
    expect tab.texts(css("h1, .available a")) == ["Ace", "Dot", "Cub", "Bea"]
    expect tab.texts(css(".unavailable a")) == ["Sal", "Uma", "Rex", "Tig"]
  })
}

test "of dogs who have waited equally long, the one that was added first leads" with scenarios {
  play(() => {
    admin = signed_in("admin")
    (ann, rex, bea) = (cleared(admin, "ann", :green), add_dog(admin, "Rex"), add_dog(admin, "Bea"))
    expect queue_for(ann) == ["Rex", "Bea"]
    wait(10m)
    _ = add_dog(admin, "Mo")
    _ = walk_live(ann, bea, 0s)
    _ = walk_live(ann, rex, 0s)
    expect queue_for(ann) == ["Rex", "Bea", "Mo"]
  })
}

// The sample's ids sort after those of the dogs that are added later.
test "a sample dog wins a tie with one that was added after it" with scenarios {
  set_time_limit(2m)
  play(() => {
    admin = signed_in("admin")
    admin.send(Server.setup.load_sample(none))
    ann = cleared(admin, "ann", :amber)
    _ = add_dog(admin, "Rex")
    _ = walk_live(ann, "sample-juniper", 0s)
    queue = queue_for(ann)
    expect queue[queue.size - 2..] == ["Juniper", "Rex"]
  })
}

// ## Through the page

// When this returns, Rex (Red) has waited 30 hours, Mo (Amber) 26, Bea (Green, resting) 5, and Pip
// (Green) 2. They're added in another order than their names'.
fn open_shelter() -> (TestClient, Map<Text, Text>) {
  admin = signed_in("admin")
  var ids = Map<Text, Text>()
  arrivals: [(Str, Level, Duration)] = [
    ("Rex", :red, 4h),
    ("Mo", :amber, 21h),
    ("Bea", :green, 3h),
    ("Pip", :green, 2h),
  ]
  for (name, level, later) in arrivals {
    ids[name] = add_dog(admin, name, level)
    wait(later)
  }

  set_handling(admin, ids["Bea"], :green, is_resting: true)
  (admin, ids)
}

test "each volunteer is offered the longest-waiting dog that they may take"
    with scenarios, test_tabs {
  play(() => {
    (admin, _) = open_shelter()
    amber = cleared(admin, "ann", :amber).open_tab("/")
    expect amber.texts(css("h1")) == ["Mo"] and amber.texts(css(".clock .wait")) == ["26h 00m"]
    expect amber.texts(css(".available a")) == ["Pip"]
    expect amber.texts(css(".unavailable small")) == ["Needs Red clearance", "On kennel rest"]
    expect amber.texts(css(".list .wait")) == ["2h 00m", "30h 00m", "5h 00m"]
    expect cleared(admin, "bo", :green).open_tab("/").texts(css("h1")) == ["Pip"]
    expect cleared(admin, "cy", :red).open_tab("/").texts(css("h1")) == ["Rex"]
  })
}

test "a volunteer logs a dog out and back, and the next one reads how it went"
    with scenarios, test_tabs {
  play(() => {
    admin = signed_in("admin")
    _ = add_dog(admin, "Rex")
    (ann, bo) =
      (cleared(admin, "ann", :green).open_tab("/"), cleared(admin, "bo", :green).open_tab("/"))
    ann.click("Take Rex out")
    wait(2m)
    expect ann.texts(css(".clock")) == ["2m since 9:00 AM"]
    expect bo.is_visible("Out with ann") and bo.is_visible("No dog is waiting for you")

    ann.click("Log Rex back")
    expect ann.is_visible("Out with you")
    ann.click("Nervous")
    ann.type("Note for the next walker", "Scared of bikes.")
    ann.click("Log Rex back")
    wait(1m)
    expect bo.texts(css(".clock")) == ["1m in the kennel"]
    expect bo.texts(css(".last"))
      == ["Nervous Last out with ann, Mon, Mar 1, 9:02 AM. “Scared of bikes.”"]
  })
}

test "a dog isn't logged back with a note of over 500 characters" with scenarios, test_tabs {
  play(() => {
    Shelter { ann, rex, .. } = Shelter()
    tab = ann.open_tab("/walk")
    tab.click("Take Rex out")
    tab.click("Fine")
    tab.type("Note for the next walker", "é".repeat(501))
    tab.click("Log Rex back")
    expect tab.is_visible("Keep this to 500 characters.") and waited(ann, rex) is none

    tab.type("Note for the next walker", "é".repeat(500))
    tab.click("Log Rex back")
    expect waited(ann, rex) == 0s
    expect ann.send(Server.dog_file.get(rex)).dog.last?.note == "é".repeat(500)
  })
}

test "a refused attempt is explained, and the dog's clock keeps running" with scenarios, test_tabs {
  play(() => {
    (admin, ids) = open_shelter()
    tab = cleared(admin, "ann", :amber).open_tab("/")
    tab.set_network(:late_request(2s))
    tab.click("Take Mo out")
    set_handling(admin, ids["Mo"], :red)
    wait(63s)  // A page's clocks are brought up to date every two seconds.
    expect tab.has_text(css("body"), "Mo needs a walker who is cleared for Red dogs.")
    expect tab.texts(css(".unavailable .wait")) == ["30h 01m", "26h 01m", "5h 01m"]
  })
}

test "a dog goes out once, whatever the network does" with scenarios, test_tabs {
  play(() => {
    admin = signed_in("admin")
    _ = add_dog(admin, "Rex")
    tab = cleared(admin, "ann", :green).open_tab("/walk")
    tab.set_network(each(:lost_request(1), :lost_reply(1), :repeat(5s)))
    tab.click("Take Rex out")
    wait(45s)
    expect tab.is_visible("Out with you") and not tab.has_text(css("body"), "already")
  })
}

test "someone who loses their clearance on a walk can still end it on their phone"
    with scenarios, test_tabs {
  play(() => {
    admin = signed_in("admin")
    (rex, _, ann) = (add_dog(admin, "Rex"), add_dog(admin, "Pip"), cleared(admin, "ann", :green))
    _ = ann.send(Server.walks.take_out(rex))
    clear(admin, "ann", none)
    expect ann.send(Server.walks.board()).unavailable.is_empty()
    tab = ann.open_tab("/walk")
    (first, second) =
      each(("Fine", "Log Rex back"), ("We didn't go out after all", "Strike it out"))
    tab.click(first)
    tab.click(second)
    expect ann.send(Server.walks.board()) == Board { clearance: none, out_with_me: none }
  })
}

test "a newcomer sees no dog until they're cleared" with scenarios, test_tabs {
  play(() => {
    (admin, ann) = (signed_in("admin"), joined("ann"))
    _ = add_dog(admin, "Rex")
    expect ann.send(Server.walks.board()) == Board { clearance: none, out_with_me: none }
    tab = ann.open_tab("/")
    expect tab.is_visible("You aren't cleared to walk yet")
    clear(admin, "ann", :green)
    expect becomes_true(5s, () => tab.is_visible("Take Rex out"))
  })
}

test "a dog can't leave during a walk, or be walked once it has left" with scenarios {
  play(() => {
    admin = signed_in("admin")
    (rex, ann) = (add_dog(admin, "Rex"), cleared(admin, "ann", :green))
    leaving = Server.dogs.set_left(Seen.of(profile_of(admin, rex)), true)
    outing = ann.send(Server.walks.take_out(rex))
    expect admin.send(leaving) fails e and e.message == "Rex is out on a walk. Log that back first."
    ann.send(Server.walks.bring_back(outing, :great, ""))
    admin.send(leaving)
    expect refusal(ann, rex) == "Rex has left the shelter."
    expect ann.send(Server.walks.board()) == Board { clearance: :green, out_with_me: none }
  })
}
