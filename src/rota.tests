import calls { Seen }
import server/scenarios { TestClient }
import server/two_worlds
import ./cast { Shelter, wait_until }
import ./corrections { march }
import ./dogs { profile_of, set_handling }
import ./main { play }
import ./notes
import ./sign_ups { drop_out, sign_up }
import ./timetable { listed }
import ./volunteers { clear, cleared, volunteer_named }
import ./walks

pub fn march_date(day: Int) -> Date { march(day, "00:00").date }

// That shift on that day in March, as this person's rota has it.
pub fn session_of(user: TestClient, day: Int, name: Str) -> Session {
  sessions = user.send(Server.rota.days()).flat_map(it => copy it.sessions)
  copy (sessions.first_where(it => it.date == march_date(day) and it.name == name)
    else panic("not on the rota"))
}

// Everyone on the staff's rota, as in "2 Afternoon: ann cy".
pub fn whole_rota(staff: TestClient) -> List<Text> {
  staff.send(Server.rota.days()).flat_map(day => {
    day.sessions.filter(it => it.head_count > 0).map(it => {
      names = (it.for_staff else panic("they aren't staff")).coming.map(person => copy person.name)
      Text("{it.date.day} {it.name}: {names.join(" ")}")
    })
  })
}

fn uncovered(staff: TestClient, day: Int = 2, name: Str = "Afternoon") -> List<Text> {
  (session_of(staff, day, name).for_staff else never).uncovered.map(dog => copy dog.name)
}

fn who_is_needed(people: [TestClient]) -> List<Bool> {
  people.map(person => session_of(person, 2, "Afternoon").needs_you)
}

test "a shift's uncovered dogs follow its sign-ups, their clearances and the dogs" with scenarios {
  play(() => {
    Shelter { admin, ann, bo, cy, rex, .. } = Shelter()
    sign_up(bo, 2, "Afternoon")
    expect uncovered(admin) == ["Rex", "Fern"]
    anns = session_of(ann, 2, "Afternoon")
    expect anns.head_count == 1 and anns.needs_you and not anns.mine.is_coming
    sent = ann.post_call(Server.rota.days())
    for secret in [`"bo"`, "green", volunteer_named(admin, "bo").id] {
      expect not sent.contains(secret) and admin.post_call(Server.rota.days()).contains(secret)
    }

    sign_up(ann, 2, "Afternoon")
    expect uncovered(admin).is_empty() and who_is_needed([ann, bo, cy]) == [false, false, false]
    clear(admin, "ann", :amber)
    expect uncovered(admin) == ["Rex"] and who_is_needed([ann, bo, cy]) == [false, false, true]
    set_handling(admin, rex, :red, is_resting: true)
    expect uncovered(admin).is_empty() and who_is_needed([ann, bo, cy]) == [false, false, false]
  })
}

test "a dog who is out can be uncovered, but not one who left, or on a shift that has begun"
    with scenarios {
  play(() => {
    Shelter { admin, ann, rex, fern, .. } = Shelter()
    _ = ann.send(Server.walks.take_out(rex))
    admin.send(Server.dogs.set_left(Seen.of(profile_of(admin, fern)), true))
    wait_until(2, "11:59")
    expect uncovered(admin) == ["Rex"] and who_is_needed([ann]) == [true]
    wait_until(2, "12:00")
    expect uncovered(admin).is_empty() and who_is_needed([ann]) == [false]
  })
}

test "a volunteer can't tell who else is coming, or how often" with scenarios {
  set_time_limit(5m)
  two_worlds.run(play, worlds => {
    Shelter { admin, ann, .. } = Shelter()
    _ = cleared(admin, "dee", :green)
    (bos, dees) = (volunteer_named(admin, "bo").id, volunteer_named(admin, "dee").id)
    (shift_id, date) = (listed(admin, 2, "Afternoon").id, march_date(9))
    _ = worlds.secretly_either(
      owner: admin,
      outsiders: [ann],
      () => admin.post_call(Server.sign_ups.add(shift_id, date, :onward, bos)),
      () => admin.post_call(Server.sign_ups.add(shift_id, date, :once, dees)),
    )

    sign_up(ann, 9, "Afternoon")
    for id in [bos, dees] {
      expect drop_out(ann, 9, "Afternoon", whom: id) fails e and e.kind is :forbidden
    }
  })
}

test "a note changes nothing that a volunteer is sent about the rota" with scenarios {
  set_time_limit(5m)
  two_worlds.run(play, worlds => {
    Shelter { admin, ann, bo, cy, rex, .. } = Shelter()
    anns = volunteer_named(admin, "ann").id
    _ = worlds.secretly(
      owner: admin,
      outsiders: [ann, bo, cy],
      () => admin.post_call(Server.notes.add(anns, "Often late.")),
    )

    for walker in [bo, ann] { sign_up(walker, 2, "Afternoon", :onward) }
    drop_out(ann, 9, "Afternoon")
    expect sign_up(ann, 1, "Morning") fails e and e.kind is :invalid
    clear(admin, "ann", :amber)
    expect who_is_needed([ann, bo, cy]) == [false, false, true]
    set_handling(admin, rex, :red, is_resting: true)
  })
}
