import calls { Seen }
import tasks
import test_tabs { css }
import server/scenarios { TestClient, kill, start, wait }
import ../share/levels { Level }
import ./account { joined, signed_in }
import ./helpers {
  Shelter, clear, cleared, close_day, drop_out, edit_shift, listed, march_date, remove_shift,
  reopen_day, sitting_of, shift_of, sign_up, slot_named, volunteer_named, wait_until, whole_rota,
}
import ./main { play }
import ./people
import ./rota
import ./setup
import ./timetable
import ./volunteers
import ./walks

test "anyone with a clearance signs up for a shift in the next two weeks" with scenarios {
  play(() => {
    Shelter { admin, bo, .. } = Shelter()
    sign_up(bo, 14, "Evening")
    (mondays, tuesdays) = (listed(admin, 1, "Morning").id, listed(admin, 2, "Morning").id)
    expect bo.send(Server.sign_ups.add(mondays, march_date(15), :once, none)) fails e
      and e.message == "The rota only has today and the next 13 days."
    expect bo.send(Server.sign_ups.add(mondays, march_date(2), :once, none)) fails e
      and e.kind is :not_found

    dee = joined("dee")
    expect dee.send(Server.rota.days()) fails e and e.kind is :forbidden
    expect dee.send(Server.sign_ups.add(tuesdays, march_date(2), :once, none)) fails e
      and e.kind is :forbidden
    for name in ["dee", "Admin"] {
      expect sign_up(admin, 2, "Morning", whom: volunteer_named(admin, name).id) fails e
        and e.message == "{name} isn't cleared to walk dogs."
    }

    sign_up(admin, 2, "Morning", whom: volunteer_named(admin, "cy").id)
    expect whole_rota(admin) == ["2 Morning: cy", "14 Evening: bo"]
  })
}

test "a weekly place can be dropped for one date, or from a date on" with scenarios {
  play(() => {
    Shelter { admin, ann, bo, .. } = Shelter()
    sign_up(ann, 2, "Afternoon", :onward)
    drop_out(ann, 9, "Afternoon")
    anns = volunteer_named(admin, "ann").id
    expect drop_out(bo, 2, "Afternoon", whom: anns) fails e and e.kind is :forbidden
    expect sign_up(bo, 9, "Afternoon", whom: anns) fails e and e.kind is :forbidden
    expect whole_rota(admin) == ["2 Afternoon: ann"]

    wait_until(10, "09:00")
    kill()
    start([])
    expect whole_rota(admin) == ["16 Afternoon: ann", "23 Afternoon: ann"]
    drop_out(ann, 23, "Afternoon", :onward)
    expect whole_rota(admin) == ["16 Afternoon: ann"]
    wait_until(17, "09:00")
    expect whole_rota(admin).is_empty()
  })
}

test "signing up and dropping out close when the shift begins" with scenarios {
  play(() => {
    Shelter { admin, ann, bo, cy, .. } = Shelter()
    for walker in [ann, cy] { sign_up(walker, 2, "Afternoon") }
    wait_until(2, "11:59")
    drop_out(cy, 2, "Afternoon")
    wait_until(2, "12:00")
    (anns, closed) = (volunteer_named(admin, "ann").id, "That shift has already begun.")
    for reach in Reach.all {
      expect drop_out(ann, 2, "Afternoon", reach) fails e and e.message == closed
      expect drop_out(admin, 2, "Afternoon", reach, anns) fails e and e.message == closed
      expect sign_up(bo, 2, "Afternoon", reach) fails e and e.message == closed
    }

    expect whole_rota(admin) == ["2 Afternoon: ann"]

    // It's the same once the date has left the rota.
    shift_id = listed(admin, 2, "Afternoon").id
    wait_until(3, "00:00")
    expect bo.send(Server.sign_ups.add(shift_id, march_date(2), :once, none)) fails e
      and e.message == closed
  })
}

test "an edited shift keeps its sign-ups, and closes at its new start" with scenarios {
  play(() => {
    Shelter { admin, ann, .. } = Shelter()
    sign_up(ann, 2, "Afternoon", :onward)
    edit_shift(admin, listed(admin, 2, "Afternoon"), shift_of("Late", "14:00", "16:00"))
    expect whole_rota(admin) == ["2 Late: ann", "9 Late: ann"]
    wait_until(2, "13:59")
    drop_out(ann, 2, "Late")
    expect whole_rota(admin) == ["9 Late: ann"]
  })
}

test "a removed shift is on today's rota, and no later one" with scenarios {
  play(() => {
    Shelter { admin, ann, .. } = Shelter()
    for weekday in 1..=7 { remove_shift(admin, weekday, "Evening") }
    expect ann.send(Server.rota.days()).map(day => day.sittings.size) == [3] + List.filled(13, 2)
    sign_up(ann, 1, "Evening", :onward)
    expect sitting_of(ann, 1, "Evening").mine == rota.Place { is_coming: true, is_weekly: false }
  })
}

test "signing up clears nobody for a dog" with scenarios {
  play(() => {
    Shelter { ann, bo, rex, .. } = Shelter()
    for walker in [ann, bo] { sign_up(walker, 1, "Afternoon") }
    wait_until(1, "13:00")
    expect bo.send(Server.walks.take_out(rex)) fails e and e.kind is :forbidden
  })
}

test "people who sign up at once each get one place" with scenarios {
  play(() => {
    Shelter { admin, ann, bo, cy, .. } = Shelter()
    people = [ann, bo, cy, ann]
    simulate(only: [], () => _ = tasks.map_index(4, i => sign_up(people[i], 2, "Morning")))
    expect whole_rota(admin) == ["2 Morning: ann bo cy"]
  })
}

// ## What cancels a place

test "losing all clearance, or being disabled, cancels what hasn't begun, for good" with scenarios {
  is_disabled = each(false, true)
  play(() => {
    Shelter { admin, ann, bo, .. } = Shelter()
    sign_up(ann, 2, "Afternoon", :onward)
    for walker in [ann, bo] { sign_up(walker, 2, "Evening") }
    anns = volunteer_named(admin, "ann").id
    clear(admin, "ann", :green)
    expect whole_rota(admin) == ["2 Afternoon: ann", "2 Evening: ann bo", "9 Afternoon: ann"]

    wait_until(2, "12:30")
    if is_disabled {
      admin.send(Server.people.set_disabled(anns, true))
    } else {
      clear(admin, "ann", none)
    }

    expect sign_up(admin, 3, "Morning", whom: anns) fails e and e.kind is :invalid
    wait_until(2, "13:00")
    if is_disabled {
      admin.send(Server.people.set_disabled(anns, false))
    } else {
      clear(admin, "ann", :red)
    }

    expect whole_rota(admin) == ["2 Afternoon: ann", "2 Evening: bo"]
    wait_until(16, "09:00")
    expect whole_rota(admin).is_empty()
  })
}

test "someone who signs up as their clearance goes is left with no place" with scenarios {
  play(() => {
    Shelter { admin, ann, .. } = Shelter()
    adding = Server.sign_ups.add(listed(admin, 2, "Morning").id, march_date(2), :onward, none)
    clearing = Server.volunteers.set_clearance(Seen.of(volunteer_named(admin, "ann")), none)
    simulate(only: [], () => {
      replies = tasks.map_index(2, i => {
        if i == 0 { ann.post_call(adding) } else { admin.post_call(clearing) }
      })

      expect replies[0].status() is 200 | 403 and replies[1].status() == 200
    })

    expect whole_rota(admin).is_empty()
  })
}

test "removing a shift says whose places it cancels, and they don't come back"
    with scenarios, test_tabs {
  play(() => {
    Shelter { admin, bo, cy, .. } = Shelter()
    sign_up(cy, 1, "Evening", :onward)
    sign_up(bo, 1, "Evening")
    tab = admin.open_tab("/timetable")
    tab.click("Edit Monday's Evening")
    tab.click("Remove this shift")
    expect tab.has_text(css(".confirm"), "This cancels the places of cy, from tomorrow on.")
    tab.click("Remove")
    tab.close()
    expect whole_rota(admin) == ["1 Evening: bo cy"]
    expect not sitting_of(cy, 1, "Evening").mine.is_weekly

    _ = admin.send(Server.timetable.add(1, shift_of("Evening", "16:00", "00:00")))
    expect sitting_of(admin, 8, "Evening").head_count == 0
    wait_until(9, "09:00")
    expect slot_named(admin, 1, "Evening").sittings.map(it => it.date) == [march_date(8)]
  })
}

test "a removal is refused if someone signs up while staff are being asked"
    with scenarios, test_tabs {
  play(() => {
    Shelter { admin, ann, .. } = Shelter()
    (tab, stale) = (admin.open_tab("/timetable"), Seen.of(listed(admin, 1, "Evening")))
    tab.click("Edit Monday's Evening")
    tab.click("Remove this shift")
    expect tab.has_text(css(".confirm"), "Nobody has signed up for it after today.")
    sign_up(ann, 8, "Evening")
    wait(each(0s, 5s))
    tab.click("Remove")
    expect admin.send(Server.timetable.remove(stale)) fails e and e.code == "changed_elsewhere"
    expect whole_rota(admin) == ["8 Evening: ann"]
  })
}

test "an invitation is only withdrawn if none of that person's shifts has begun" with scenarios {
  (now, is_removed, is_refused) =
    each(("11:59", false, false), ("12:00", false, true), ("12:00", true, false))
  play(() => {
    admin = signed_in("admin")
    admin.send(Server.people.invite("dee", "dee@example.com", :member))
    clear(admin, "dee", :green)
    dees = volunteer_named(admin, "dee").id
    sign_up(admin, 2, "Afternoon", :onward, dees)
    if is_removed { remove_shift(admin, 2, "Afternoon") }
    wait_until(2, now)
    if is_refused {
      expect admin.send(Server.people.withdraw(dees)) fails e and e.kind is :invalid
      expect whole_rota(admin) == ["2 Afternoon: dee", "9 Afternoon: dee"]
    } else {
      admin.send(Server.people.withdraw(dees))
      expect whole_rota(admin).is_empty()
    }
  })
}

// ## When the clock goes back

test "a new time zone doesn't reopen a shift, or let its hours be changed" with scenarios {
  play(() => {
    Shelter { admin, ann, bo, .. } = Shelter()
    sign_up(ann, 2, "Morning", :onward)
    wait_until(2, "00:30")

    // It's then Monday evening in New York, and then Monday afternoon in Honolulu.
    for zone_name in ["America/New_York", "Pacific/Honolulu"] {
      admin.send(Server.setup.set_time_zone(zone_name))
      expect drop_out(admin, 2, "Morning", whom: volunteer_named(admin, "ann").id) fails e
        and e.message == "That shift has already begun."
      expect sign_up(bo, 2, "Morning") fails e and e.message == "That shift has already begun."
    }

    sign_up(bo, 2, "Afternoon")
    expect admin.send(Server.timetable.current()).since == march_date(3)
    edit_shift(admin, listed(admin, 2, "Morning"), shift_of("Early", "07:00", "08:00"))
    expect whole_rota(admin) == ["2 Morning: ann", "2 Afternoon: bo", "9 Early: ann"]
    remove_shift(admin, 2, "Early")
    clear(admin, "ann", none)
    admin.send(Server.setup.set_time_zone("UTC"))
    expect whole_rota(admin) == ["2 Morning: ann", "2 Afternoon: bo"]
    expect sitting_of(admin, 2, "Morning").hours.to == 720
  })
}

test "a brand-new shelter's first zone closes nothing that's still to come there" with scenarios {
  play(() => {
    admin = signed_in("admin")
    wait_until(2, "01:00")
    admin.send(Server.setup.set_time_zone("Pacific/Honolulu"))
    expect not sitting_of(admin, 1, "Evening").has_begun
    expect admin.send(Server.timetable.current()).since == march_date(2)
  })
}

test "a shift stays closed in the hour that comes twice" with scenarios {
  play(() => {
    // On April 4, Sydney's clocks go from 3:00 back to 2:00, at 16:00 UTC on the 3rd.
    wait_until(30, "09:00")
    Shelter { admin, ann, .. } = Shelter()
    admin.send(Server.setup.set_time_zone("Australia/Sydney"))
    edit_shift(admin, listed(admin, 7, "Morning"), shift_of("Night", "02:30", "04:00"))
    (night, sunday) = (listed(admin, 7, "Night").id, Date.of(2027, 4, 4) else never)
    wait(sunday.start_of_day() - 511m - Clock.now())
    ann.send(Server.sign_ups.add(night, sunday, :once, none))
    for later in [1m, 30m, 29m] {
      wait(later)
      expect ann.send(Server.sign_ups.drop(night, sunday, :once, none)) fails e
        and e.message == "That shift has already begun."
    }
  })
}

// ## A plain model

type Week = Int where 0 <= it <= 2

// Each is about Ann and Tuesday's Afternoon. A week counts from the latest Tuesday or the next.
type Step =
  | join(Week, Reach)
  | leave(Week, Reach)
  | close(Week)
  | reopen(Week)
  | lose_clearance
  | replace_shift
  | pass_time

type Steps = List<Step> where it.size <= 14

// Days of March, and hours. The shift is at noon on the 2nd, the 9th and so on.
const stops: List<(Int, Int)> = [(1, 10), (2, 11), (2, 12), (3, 9), (9, 11), (9, 13), (10, 9)]

test "the rota and the report agree with a plain list of dates" (steps: Steps) with scenarios {
  set_time_limit(5m)
  play(() => {
    admin = signed_in("admin")
    ann = cleared(admin, "ann", :red)
    tuesdays = [2, 9, 16, 23, 30]
    var coming = List<Int>(), stop = 0, replaced_on = 0
    var closed_dates = List<Int>(), closed_shifts = List<Int>()
    wait_until(1, "10:00")
    for step in steps {
      (today, hour) = stops[stop]
      ahead = tuesdays.filter(day => (day, 12) > (today, hour))
      match step {
        :join(week, reach) | :leave(week, reach) => {
          day = tuesdays[week] + if today >= 9 { 7 } else { 0 }
          if day < today or day > today + 13 { continue }
          is_joining = step is :join(_, _)
          (id, date) = (sitting_of(ann, day, "Afternoon").shift_id, march_date(day))
          reply = if is_joining {
            ann.post_call(Server.sign_ups.add(id, date, reach, none))
          } else {
            ann.post_call(Server.sign_ups.drop(id, date, reach, none))
          }

          is_allowed = ahead.has(day) and not (is_joining and closed_shifts.has(day))
          expect reply.status() == if is_allowed { 200 } else { 400 }
          if not is_allowed { continue }
          is_weekly = reach is :onward and day != replaced_on
          dates = tuesdays.filter(it => it == day or (is_weekly and it > day))
          coming.retain(it => not dates.has(it))
          if is_joining { coming.extend(dates.filter(it => not closed_shifts.has(it))) }
        }
        :close(week) => {
          day = tuesdays[week] + if today >= 9 { 7 } else { 0 }
          if day < today or day > today + 13 or closed_dates.has(day) {
            expect close_day(admin, day) fails e and e.kind is :invalid
            continue
          }

          close_day(admin, day)
          closed_dates.push(day)
          if ahead.has(day) { coming.retain(it => it != day) }
          if not coming.has(day) { closed_shifts.push(day) }
        }
        :reopen(week) => {
          day = tuesdays[week] + if today >= 9 { 7 } else { 0 }
          if day < today or not closed_dates.has(day) {
            expect reopen_day(admin, day) fails e and e.kind is :invalid
            continue
          }

          reopen_day(admin, day)
          closed_dates.retain(it => it != day)
          if ahead.has(day) { closed_shifts.retain(it => it != day) }
        }
        :lose_clearance => {
          for level in [none, some(Level.red)] { clear(admin, "ann", level) }
          coming.retain(day => not ahead.has(day))
        }
        :replace_shift => {
          remove_shift(admin, 2, "Afternoon")
          _ = admin.send(Server.timetable.add(2, shift_of("Afternoon", "12:00", "16:00")))
          coming.retain(day => day <= today)
          replaced_on = today
        }
        :pass_time => if stop + 1 < stops.size {
          stop += 1
          wait_until(stops[stop].0, "{stops[stop].1.zero_pad(2)}:00")
        }
      }

      first = stops[stop].0
      shown = tuesdays.filter(day => coming.has(day) and first <= day <= first + 13)
      expect whole_rota(admin) == shown.map(day => Text("{day} Afternoon: ann"))
    }

    wait_until(24, "09:00")
    sittings = slot_named(admin, 2, "Afternoon").sittings
    reported = tuesdays[..4].filter(day => day > replaced_on)
    expect sittings.map(it => (Int(it.date.day), it.absent.size == 1, it.closed_for is not none))
      == reported.map(day => (day, coming.has(day), closed_shifts.has(day)))
  })
}
