import calls { Edit }
import test_tabs { css }
import server/scenarios { anonymous }
import server/two_worlds
import ./account { signed_in }
import ./corrections { Telling }
import ./helpers {
  Shelter, add_dog, between, clear, cleared, log_outings, march, set_handling, volunteer_named,
  wait_until,
}
import ./main { play }
import ./people { invited }
import ./volunteers
import ./walks

test "staff write a note, which other staff read and delete" with scenarios, test_tabs {
  play(() => {
    (admin, (sam, _), (_, ann), (_, bo)) =
      (signed_in("admin"), invited("sam", :staff), invited("ann"), invited("bo"))
    tab = admin.open_tab("/team/{ann}")
    tab.type("New note", "Ready for Amber soon.")
    tab.click("Add note")
    expect sam.send(Server.notes.about(bo)).is_empty()

    sams = sam.open_tab("/team/{ann}")
    expect sams.texts(css(".notes p, .notes small"))
      == ["Ready for Amber soon.", "Admin, Mon, Mar 1, 9:00 AM"]
    sams.click("Delete the note of Mon, Mar 1, 9:00 AM")
    sams.click("Delete")
    expect admin.send(Server.notes.about(ann)).is_empty()
  })
}

test "a volunteer can't read, write or delete notes, and nor can former staff" with scenarios {
  play(() => {
    (admin, (sam, sam_id)) = (signed_in("admin"), invited("sam", :staff))
    (ann, id) = (cleared(admin, "ann", :red), volunteer_named(admin, "ann").id)
    sam.send(Server.notes.add(id, "Often late."))
    note = copy sam.send(Server.notes.about(id))[0]
    admin.send(Server.people.set_role(sam_id, :member))
    for outsider in [ann, sam] {
      expect outsider.send(Server.notes.about(id)) fails e and e.kind is :forbidden
      expect outsider.send(Server.notes.add(id, "Splendid.")) fails e and e.kind is :forbidden
      expect outsider.send(Server.notes.delete(id, note.id)) fails e and e.kind is :forbidden
    }
  })
}

test "withdrawing an invitation forgets that person, and nobody else's notes" with scenarios {
  play(() => {
    admin = signed_in("admin")
    admin.send(Server.people.invite("cy", "cy@example.com", :member))
    clear(admin, "cy", :green)
    ids = ["cy", "Admin"].map(name => copy volunteer_named(admin, name).id)
    for id in ids { admin.send(Server.notes.add(id, "Keen.")) }
    admin.send(Server.people.withdraw(ids[0]))
    expect ids.map(id => admin.send(Server.notes.about(id)).size) == [0, 1]
    expect admin.send(Server.volunteers.list()).map(it => copy it.name) == ["Admin"]
  })
}

// This plays the scene with the note and without it, and compares every reply that Ann can get.
test "a volunteer can't tell that there's a note about them" with scenarios {
  set_time_limit(5m)
  two_worlds.run(play, worlds => {
    admin = signed_in("admin")
    (ann, id) = (cleared(admin, "ann", :red), volunteer_named(admin, "ann").id)
    (rex, mo) = (add_dog(admin, "Rex"), add_dog(admin, "Mo"))
    set_handling(admin, mo, :green, is_resting: true)
    _ = worlds.secretly(
      owner: admin,
      outsiders: [ann, anonymous()],
      () => admin.post_call(Server.notes.add(id, "Often late.")),
    )

    // With no dogs or outings, most replies would have nowhere to leak it.
    log_outings(ann, rex)
    expect ann.send(Server.walks.take_out(mo)) fails e and e.kind is :invalid
    (now, later) = (between(1, "09:00", "09:00"), between(1, "09:00", "10:00"))
    outing = ann.send(Server.corrections.add_missed(rex, none, now))
    expect ann.send(Server.corrections.add_missed(mo, none, now)) fails e and e.kind is :invalid
    moving = Server.corrections.correct(outing, Edit.of(now, later), "A slip")
    expect ann.send(moving) fails e and e.kind is :invalid
    clear(admin, "ann", :green)
    set_handling(admin, rex, :red)
    expect ann.send(Server.walks.take_out(rex)) fails e and e.kind is :forbidden
  })
}

// The test above can't make up a correction, or wait for a dog to be overdue.
test "a note changes no reply to a correction, or to finding a dog" with scenarios {
  set_time_limit(5m)
  two_worlds.run(play, worlds => {
    Shelter { admin, ann, cy, rex, .. } = Shelter()
    id = volunteer_named(admin, "ann").id
    _ = worlds.secretly(
      owner: admin,
      outsiders: [ann],
      () => admin.post_call(Server.notes.add(id, "Often late.")),
    )

    wait_until(2, "09:10")
    outing = ann.send(Server.walks.take_out(rex))
    wait_until(2, "09:30")
    ann.send(Server.walks.bring_back(outing, :fine, ""))
    wait_until(2, "10:00")
    was = between(2, "09:10", "09:30")
    moved = Telling { ..was, out: march(2, "09:05") }
    expect ann.send(Server.corrections.correct(outing, Edit.of(was, moved), "A slip")) == moved
    expect ann.send(Server.corrections.correct(outing, Edit.of(moved, moved), "A slip")) fails e
      and e.message == "Nothing has been changed."

    finding = Server.walks.mark_found(cy.send(Server.walks.take_out(rex)))
    expect ann.send(finding) fails e and e.kind is :invalid
    wait_until(2, "12:00")
    ann.send(finding)
    expect ann.send(finding) fails e and e.kind is :invalid
  })
}
