import calls { Edit, Seen }
import server/access_test { Customer }
import server/request_search
import server/scenarios { TestClient, anonymous, wait }
import server/two_worlds
import ./account { joined, signed_in }
import ./closures { Closed }
import ./helpers { add_dog, cleared, log_outings, volunteer_named }
import ./main { play }
import ./people { invited }
import ./rota
import ./sign_ups
import ./volunteers
import ./walks
import ./notes

// This fails if a user can see or change what's another's, or use what's only for staff. It finds
// each export by itself, so what's meant to be shared has to be listed here.
test "each route keeps users apart" with scenarios {
  set_time_limit(5m)
  access_test.run(play, set_up_users, [
    :shared("/_calls/account/join"),
    :shared("/_calls/reset/*"),
    :shared_input("/_calls/corrections/add_missed", "dog_id"),
    :shared("/_calls/corrections/choices"),
    :shared("/_calls/dog_file/get"),
    :shared("/_calls/log/*"),
    :shared("/_calls/rota/days"),
    :shared("/_calls/walks/board"),
    :shared("/_calls/walks/mark_found"),
    :shared("/_calls/walks/take_out"),
    :shared("/_calls/week/ending"),
  ])
}

// This sends generated requests, moves the clock and restarts the server. It fails if a request
// gets past a mutation's own checks to break a rule, or panics.
test "no request breaks a rule" (seed: request_search.Seed) with scenarios {
  set_time_limit(10m)
  request_search.run(play, seed, set_up_users)
}

// The first test lets a `:shared` route send anything. This one plays a scene twice, changing only
// a secret, and fails if any route then sends an outsider something different. Copy it for each
// thing that your app hides, such as a private title or a bid.
test "only staff can tell what a member's email address is" with scenarios {
  set_time_limit(5m)
  two_worlds.run(play, worlds => {
    (admin, (bo, _)) = (signed_in("admin"), invited("bo"))
    _ = worlds.secretly_either(
      owner: admin,
      outsiders: [bo, anonymous()],
      () => admin.post_call(Server.people.invite("Ann", "ann@example.com", :member)),
      () => admin.post_call(Server.people.invite("Ann", "amy@example.com", :member)),
    )
  })
}

test "a volunteer can't tell how far someone else is cleared" with scenarios {
  set_time_limit(5m)
  two_worlds.run(play, worlds => {
    admin = signed_in("admin")
    (ann, bo, rex) = (joined("ann"), cleared(admin, "bo", :red), add_dog(admin, "Rex"))
    seen = Seen.of(volunteer_named(admin, "ann"))
    _ = worlds.secretly_either(
      owner: admin,
      outsiders: [bo],
      () => admin.post_call(Server.volunteers.set_clearance(seen, :green)),
      () => admin.post_call(Server.volunteers.set_clearance(seen, :amber)),
    )

    log_outings(ann, rex)
  })
}

// List what a lower role may use after `except`, so that a route that's added later is refused too.
const only_for_admins = """
  /_calls/people/* except /_calls/people/list /_calls/people/invite /_calls/people/withdraw
  /_calls/people/set_disabled
  """

const only_for_the_cleared = """
  /_calls/* except /_calls/account/* /_calls/reset/* /_calls/session /_calls/sign_out
  /_calls/walks/board
  """

// This is called for each of two users, on one server. If the test can't make an export work, it
// prints a line to add here, and a release waits for that.
fn set_up_users(name: Str) -> Customer {
  (newcomer, signed_out, admin) = (joined("new-{name}"), joined("old-{name}"), signed_in("admin"))
  (user, dog) = (cleared(admin, name, :green), add_dog(admin, "Rex"))

  expect signed_out.post("/_calls/sign_out", "").status() == 204
  ((clerk, _), (leaver, leaver_id)) =
    (invited("clerk-{name}", :staff), invited("left-{name}", :staff))
  take_shifts(user, volunteer_named(admin, name).id)
  forgotten = user.send(Server.walks.take_out(dog))
  wait(2h)
  user.send(Server.walks.mark_found(forgotten))
  log_outings(user, dog)
  admin.send(Server.notes.add(volunteer_named(admin, name).id, "About {name}."))
  close_and_reopen(admin)
  Customer {
    people: [user],
    staff: [copy admin, copy clerk],  // They may see every user's data.
    staff_only: [
      "/_calls/people/*", "/_calls/closures/*", "/_calls/coverage/*", "/_calls/dogs/*",
      "/_calls/notes/*", "/_calls/setup/*", "/_calls/timetable/*", "/_calls/volunteers/*",
    ],
    refused: [
      (signed_out, "/_calls/account/me"),
      (newcomer, only_for_the_cleared),
      (clerk, only_for_admins),
    ],
    leavers: [(leaver, admin.new_call(Server.people.set_disabled(leaver_id, true)))],
  }
}

// The test's staff may have changed the timetable or closed a date by now, so this takes whichever
// open shift comes last.
fn take_shifts(walker: TestClient, own_id: Text) {
  sittings = walker.send(Server.rota.days()).flat_map(day => copy day.sittings)
  rota.RotaSitting { shift_id, date, .. } =
    sittings.last_where(it => it.closed_for is none) else panic("there are no shifts")
  walker.send(Server.sign_ups.add(shift_id, date, :onward, none))
  walker.send(Server.sign_ups.drop(shift_id, date, :once, own_id))
  walker.send(Server.sign_ups.add(shift_id, date, :once, own_id))
}

fn close_and_reopen(staff: TestClient) {
  days = staff.send(Server.rota.days())
  date = (days.last_where(day => day.closed_for is none) else panic("they're all closed")).date
  staff.send(Server.closures.close(Seen.of(staff.send(Server.closures.preview(date))), "Snow"))
  staff.send(Server.closures.reopen(Seen.of(Closed { date, reason: "Snow" })))
}
