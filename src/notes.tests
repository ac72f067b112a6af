import test_tabs { css }
import server/scenarios { anonymous }
import server/two_worlds
import ./account { signed_in }
import ./main { play }
import ./people { invited }
import ./volunteers { cleared, volunteer_named }

test "staff write a note, which other staff read and delete" with scenarios, test_tabs {
  play(() => {
    (admin, (sam, _), (_, ann), (_, bo)) =
      (signed_in("admin"), invited("sam", :staff), invited("ann"), invited("bo"))
    tab = admin.open_tab("/team/{ann}")
    tab.type("New note", "Ready for Amber soon.")
    tab.click("Add note")
    expect sam.send(Server.notes.about(bo)).is_empty()

    sams = sam.open_tab("/team/{ann}")
    expect sams.texts(css(".notes p, .notes small"))
      == ["Ready for Amber soon.", "Admin, Mon, Mar 1, 9:00 AM"]
    sams.click("Delete the note of Mon, Mar 1, 9:00 AM")
    sams.click("Delete")
    expect admin.send(Server.notes.about(ann)).is_empty()
  })
}

test "a volunteer can't read, write or delete notes, and nor can former staff" with scenarios {
  play(() => {
    (admin, (sam, sam_id)) = (signed_in("admin"), invited("sam", :staff))
    (ann, id) = (cleared(admin, "ann", :red), volunteer_named(admin, "ann").id)
    sam.send(Server.notes.add(id, "Often late."))
    note = copy sam.send(Server.notes.about(id))[0]
    admin.send(Server.people.set_role(sam_id, :member))
    for outsider in [ann, sam] {
      expect outsider.send(Server.notes.about(id)) fails e and e.kind is :forbidden
      expect outsider.send(Server.notes.add(id, "Splendid.")) fails e and e.kind is :forbidden
      expect outsider.send(Server.notes.delete(id, note.id)) fails e and e.kind is :forbidden
    }
  })
}

// This plays the scene with the note and without it, and compares every reply that Ann can get.
test "a volunteer can't tell that there's a note about them" with scenarios {
  set_time_limit(5m)
  two_worlds.run(play, worlds => {
    admin = signed_in("admin")
    (ann, id) = (cleared(admin, "ann", :red), volunteer_named(admin, "ann").id)
    _ = worlds.secretly(
      owner: admin,
      outsiders: [ann, anonymous()],
      () => admin.post_call(Server.notes.add(id, "Often late.")),
    )
  })
}
