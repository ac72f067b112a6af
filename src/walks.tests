import tasks
import server/scenarios { TestClient, anonymous, kill, start }
import ./account { joined, signed_in }
import ./dogs { add_dog, set_handling }
import ./main { play }
import ./volunteers { clear, cleared }

// Returns why the dog couldn't be taken out.
fn refusal(walker: TestClient, dog_id: Str) -> Text {
  _ = walker.send(Server.walks.take_out(dog_id)) catch e { return e.message }
  "It wasn't refused."
}

test "a dog is refused to anyone who isn't cleared for it, staff included" with scenarios {
  play(() => {
    admin = signed_in("admin")
    (rex, ann) = (add_dog(admin, "Rex", :red), cleared(admin, "ann", :amber))
    for walker in [ann, copy admin] {
      expect refusal(walker, rex) == "Rex needs a walker who is cleared for Red dogs."
    }

    expect refusal(joined("mal"), rex) == "The coordinator hasn't cleared you to walk dogs."
    expect anonymous().send(Server.walks.take_out(rex)) fails e and e.kind is :signed_out
  })
}

test "nobody takes out a resting dog, or a second one" with scenarios {
  play(() => {
    admin = signed_in("admin")
    (rex, pip, ann) = (add_dog(admin, "Rex"), add_dog(admin, "Pip"), cleared(admin, "ann", :red))
    set_handling(admin, rex, :green, is_resting: true)
    expect refusal(ann, rex) == "Rex is on kennel rest, and can't go out."
    set_handling(admin, rex, :green)
    _ = ann.send(Server.walks.take_out(rex))
    expect refusal(ann, pip) == "You already have a dog out. Log that one back first."
  })
}

test "four people reach for one dog at once, and exactly one gets it" with scenarios {
  play(() => {
    admin = signed_in("admin")
    rex = add_dog(admin, "Rex")
    walkers = ["ann", "bo", "cy", "di"].map(name => cleared(admin, name, :green))
    simulate(only: [], () => {
      replies = tasks.map_index(walkers.size, i => walkers[i].post_call(Server.walks.take_out(rex)))
      expect replies.count(reply => reply.status() == 200) == 1
      expect replies.count(reply => reply.contains("Rex is already out with")) == 3
    })
  })
}

test "a dog is still out after a restart, and a repeated request logs no more" with scenarios {
  play(() => {
    admin = signed_in("admin")
    (rex, bo) = (add_dog(admin, "Rex"), cleared(admin, "bo", :green))
    ann = cleared(admin, "ann", :green).with_header("idempotency-key", "first")
    outing = ann.send(Server.walks.take_out(rex))
    kill()
    start([])
    expect ann.send(Server.walks.take_out(rex)) == outing
    expect refusal(bo, rex) == "Rex is already out with ann."
  })
}

test "only its walker or staff log a dog back, once, even with no clearance left" with scenarios {
  play(() => {
    admin = signed_in("admin")
    (ann, bo) = (cleared(admin, "ann", :green), cleared(admin, "bo", :green))
    rex = add_dog(admin, "Rex")
    ending = Server.walks.bring_back(ann.send(Server.walks.take_out(rex)), :fine, "")
    expect bo.send(ending) fails e and e.kind is :forbidden
    clear(admin, "ann", none)
    ann.send(ending)
    expect admin.send(ending) fails e and e.message == "That outing has already been ended."
    admin.send(Server.walks.bring_back(bo.send(Server.walks.take_out(rex)), :fine, ""))
  })
}
