// What staff did while UTC stood in for the shelter's clock, once they choose their first zone.
import server/scenarios { TestClient }
import ./account { signed_in }
import ./cast { wait_until }
import ./closures { close_day, reasons, reopen_day }
import ./main { play }
import ./rota { march_date, whole_rota }
import ./setup
import ./sign_ups { sign_up }
import ./timetable { listed, remove_shift, shift_of }
import ./volunteers { cleared }

// It's Monday at 18:00 in Los Angeles, and Tuesday at 2:00 in UTC. Returns the admin and Ann.
fn monday_evening() -> (TestClient, TestClient) {
  wait_until(2, "02:00")
  admin = signed_in("admin")
  ann = cleared(admin, "ann", :red)
  (admin, ann)
}

fn shifts_on(user: TestClient, day: Int) -> List<Text> {
  days = user.send(Server.rota.days()).filter(it => it.date == march_date(day))
  days.flat_map(it => it.sessions.map(session => copy session.name))
}

test "a change to the timetable counts from the first zone's tomorrow" with scenarios {
  play(() => {
    (admin, ann) = monday_evening()
    evening = listed(admin, 2, "Evening").id
    remove_shift(admin, 2, "Evening")
    _ = admin.send(Server.timetable.add(2, shift_of("Late", "18:00", "20:00")))
    admin.send(Server.setup.set_time_zone("America/Los_Angeles"))
    expect admin.send(Server.timetable.current()).since == march_date(2)
    for day in [2, 9] {
      expect shifts_on(ann, day) == ["Morning", "Afternoon", "Late"]
    }

    sign_up(ann, 2, "Late")
    expect ann.send(Server.sign_ups.add(evening, march_date(2), :once, none)) fails e
      and e.message == "There's no such shift on that date."
    expect whole_rota(admin) == ["2 Late: ann"]
  })
}

test "a reopened date's shifts are open if they haven't begun in the first zone" with scenarios {
  (is_reopened, reason) = each((true, ""), (false, "Snow"))
  play(() => {
    (admin, ann) = monday_evening()
    close_day(admin, 2)
    if is_reopened { reopen_day(admin, 2) }
    admin.send(Server.setup.set_time_zone("America/Los_Angeles"))
    expect reasons(ann, 2) == List.filled(4, Text(reason))
    if is_reopened {
      expect sign_up(ann, 2, "Morning") succeeds
    } else {
      expect sign_up(ann, 2, "Morning") fails e and e.message == "That shift is closed."
    }
  })
}
