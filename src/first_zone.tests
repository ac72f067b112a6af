// What staff did while UTC stood in for the shelter's clock, once they choose their first zone.
import calls { Seen }
import server/scenarios { TestClient, wait }
import ./account { signed_in }
import ./helpers {
  add_dog, clear, cleared, close_day, drop_out, listed, march_date, reasons, remove_shift,
  reopen_day, shift_of, sign_up, wait_until, whole_rota,
}
import ./main { play }
import ./rota { RotaDay }
import ./setup
import ./sign_ups
import ./timetable

// It's Monday at 18:00 in Los Angeles, and Tuesday at 2:00 in UTC. Returns the admin and Ann.
fn monday_evening() -> (TestClient, TestClient) {
  wait_until(2, "02:00")
  admin = signed_in("admin")
  ann = cleared(admin, "ann", :red)
  (admin, ann)
}

fn shifts_on(user: TestClient, day: Int) -> List<Text> {
  days = user.send(Server.rota.days()).filter(it => it.date == march_date(day))
  days.flat_map(it => it.sittings.map(sitting => copy sitting.name))
}

test "a change to the timetable counts from the first zone's tomorrow" with scenarios {
  play(() => {
    (admin, ann) = monday_evening()
    evening = listed(admin, 2, "Evening").id
    remove_shift(admin, 2, "Evening")
    _ = admin.send(Server.timetable.add(2, shift_of("Late", "18:00", "20:00")))
    admin.send(Server.setup.set_time_zone("America/Los_Angeles"))
    expect admin.send(Server.timetable.current()).since == march_date(2)
    for day in [2, 9] {
      expect shifts_on(ann, day) == ["Morning", "Afternoon", "Late"]
    }

    sign_up(ann, 2, "Late")
    expect ann.send(Server.sign_ups.add(evening, march_date(2), :once, none)) fails e
      and e.message == "There's no such shift on that date."
    expect whole_rota(admin) == ["2 Late: ann"]
  })
}

test "a reopened date's shifts are open if they haven't begun in the first zone" with scenarios {
  (is_reopened, reason) = each((true, ""), (false, "Snow"))
  play(() => {
    (admin, ann) = monday_evening()
    close_day(admin, 2)
    if is_reopened { reopen_day(admin, 2) }
    admin.send(Server.setup.set_time_zone("America/Los_Angeles"))
    expect reasons(ann, 2) == List.filled(4, Text(reason))
    if is_reopened {
      expect sign_up(ann, 2, "Morning") succeeds
    } else {
      expect sign_up(ann, 2, "Morning") fails e and e.message == "That shift is closed."
    }
  })
}

// ## In any order, at any hour

type Day = Int where 0 <= it <= 2  // From the rota's first.
type Hours = Int where 1 <= it <= 23

table Place   | zone_name: Str {
  pago_pago   | "Pacific/Pago_Pago"
  los_angeles | "America/Los_Angeles"
  utc         | "UTC"
  kiritimati  | "Pacific/Kiritimati"
}

type Step =
  | replace_shift(Day)
  | close(Day)
  | close_and_reopen(Day)
  | sign_up_and_drop
  | add_dog
  | pass(Hours)
  | choose(Place)

type Steps = List<Step> where it.size <= 5

test "the rota agrees with the timetable and the closed dates, whenever a zone is chosen" (
  start: Hours,
  before: Steps,
  place: Place,
  after: Steps,
) with scenarios {
  set_time_limit(2m)
  play(() => {
    wait(24h + 1h * start)
    admin = signed_in("admin")
    clear(admin, "Admin", :red)
    var is_new = true
    for i, step in before + [Step.choose(place)] + after {
      take_step(admin, step, "Step {i}")
      (plan, days) = (admin.send(Server.timetable.current()), admin.send(Server.rota.days()))
      if is_new { expect plan.since == days[1].date }
      if step is :add_dog | :choose(_) { is_new = false }
      for day in days {
        expect day.sittings.all(it => it.has_begun or it.closed_for == day.closed_for)
        if day.date < plan.since { continue }
        shifts = plan.shifts.filter(it => it.weekday == day.date.weekday())
        expect day.sittings.map(it => (copy it.shift_id, copy it.name, it.hours))
          == shifts.map(it => (copy it.id, Text(it.details.name), it.hours))
      }
    }
  })
}

// `label` names the new shift, or is the reason for closing.
fn take_step(admin: TestClient, step: Step, label: Str) {
  days = admin.send(Server.rota.days())
  match step {
    :replace_shift(day) => {
      weekday = days[day].date.weekday()
      shifts = admin.send(Server.timetable.current()).shifts
      last = shifts.last_where(it => it.weekday == weekday) else never
      admin.send(Server.timetable.remove(Seen.of(last)))
      _ = admin.send(Server.timetable.add(weekday, shift_of(label, "18:00", "20:00")))
    }
    :close(day) | :close_and_reopen(day) => {
      RotaDay { date, closed_for, .. } = days[day]
      if closed_for is none { close_day(admin, date.day, label) }
      if step is :close_and_reopen(_) { reopen_day(admin, date.day, closed_for else label) }
    }
    :sign_up_and_drop => {
      sign_up(admin, days[13].date.day, "Morning")
      drop_out(admin, days[13].date.day, "Morning")
    }
    :add_dog => _ = add_dog(admin, "Rex")
    :pass(hours) => wait(1h * hours)
    :choose(place) => admin.send(Server.setup.set_time_zone(place.zone_name))
  }
}

test "the zone that the sample chooses is a first zone too" with scenarios {
  set_time_limit(2m)
  play(() => {
    (admin, ann) = monday_evening()
    take_step(admin, :replace_shift(0), "Late")
    take_step(admin, :close_and_reopen(0), "Snow")
    admin.send(Server.setup.load_sample("America/Los_Angeles"))
    expect shifts_on(ann, 2) == ["Morning", "Afternoon", "Late"]
    expect reasons(ann, 2) == ["", "", "", ""]
  })
}
