// What the server saves, and at the end, the list of its rules. Rows are held in memory, and each
// change is synced to a log on disk before the reply is sent.
import time { Date }
import server/members
import server/private_rows { Private }
import server/saved_state
import server/store
import ../share/levels { Level }
import ./calendar { Calendar, ClockFace, days_after }
import ./clashes
import ./closure { ClosingReason, Closure }
import ./dog { Dog }
import ./dog_rules
import ./history { History }
import ./outing { Outing }
import ./outing_rules
import ./people_rules
import ./places { Begun, Places }
import ./roles { Role }
import ./rota_rules
import ./shift { DayPlan, Shift, Weekday, plan_on, usual_plan }
import ./timetable_rules

// A form shows the message that follows each `where`.
pub type UserName = Text
  where not it.is_blank() and it.char_count() <= 100, "Enter a name of up to 100 characters."

pub type NoteText = Text
  where not it.is_blank() and it.char_count() <= 2_000, "Enter a note of up to 2,000 characters."

// What staff have written about a volunteer.
pub data Note { text: NoteText, by: Text, at: Moment }

// `open_with` finds the outing that a walker is on.
pub data OutingIndexes {
  dog: store.Index<Text>,
  open_with: store.Index<Text>,
  began: store.Index<Moment>,
}

pub OutingIndexes is store.Indexes<Text, Outing> {
  fn add_keys(edit self, _id: Text, outing: Outing) {
    @dog.add(outing.dog_id)
    @began.add(outing.began())
    if outing.is_open() { @open_with.add(outing.walker_id) }
  }
}

pub type State {
  // By user id. Show these to others, and not email addresses.
  pub names: store.Table<Text, UserName> = store.Table(),
  pub clearances: store.Table<Text, History<Level?>> = store.Table(),  // by user id
  pub notes: store.Table<(Text, Text), Private<Note>> = store.Table(),  // by user id and id
  pub dogs: store.Table<Text, Dog> = store.Table(),  // by id
  pub outings: store.Table<Text, Outing, store.InMemory, OutingIndexes> = store.Table(),  // by id
  pub timetable: store.Table<Int, History<DayPlan>> = store.Table(),  // by weekday
  pub sign_ups: store.Table<Text, Places> = store.Table(),  // by user id
  pub closures: store.Table<Date, Closure> = store.Table(),
  pub time_zone: Text? = none,
  pub clock_reached: ClockFace? = none,  // How far it had got when the zone was last changed.
}

pub State is store.Tables

// Everyone starts with no clearance.
pub fn State.clearance_of(self, person_id: Str) -> History<Level?> {
  @clearances.get(person_id) else History<Level?> { first: none }
}

// This reads the whole log, and is only needed when an invitation is withdrawn.
pub fn State.has_outings(self, person_id: Str) -> Bool {
  claim result == any id: Text { @outings.row(id)?.walker_id == person_id }

  @outings.all().values().any(outing => outing.walker_id == person_id)
}

pub fn State.calendar(self, now: Moment) -> Calendar { Calendar(@time_zone, now) }

// How far the shelter's clock has got, in any zone. Every shift that starts by then has begun. This
// isn't the time now, since the clock may have gone back. For today, ask `calendar`.
pub fn State.furthest_clock(self, now: Moment) -> ClockFace {
  in_this_zone = @calendar(now).furthest()
  if @clock_reached is some(reached) { max(reached, in_this_zone) } else { in_this_zone }
}

// A change to the timetable counts from this date. It's tomorrow, unless the clock has gone back
// past midnight, when it's later.
pub fn State.first_unbegun_date(self, now: Moment) -> Date {
  days_after(@furthest_clock(now).date, 1)
}

// Until a shelter has a zone, a dog or a sign-up, UTC is only a stand-in for its clock.
pub fn State.is_brand_new(self) -> Bool {
  @time_zone is none
    and @dogs.size() == 0
    and @sign_ups.all().values().all(places => places.runs.is_empty())
}

// The sample's dogs and walkers come with a made-up past. They can only be loaded into a shelter
// that has no dogs, and no real dog or account has such an id.
pub fn State.is_made_up(self, id: Str) -> Bool { @dogs.size() == 0 and id.starts_with("sample-") }

pub fn State.plans_of(self, weekday: Int) -> History<DayPlan> {
  @timetable.get(weekday) else History { first: usual_plan(weekday) }
}

pub fn State.shifts_on(self, date: Date) -> List<Shift> {
  plan_on(@plans_of(date.weekday()), date).shifts
}

// Whether a shift on this date is still in the timetable that counts from tomorrow.
pub fn State.goes_on(self, shift_id: Str, date: Date) -> Bool {
  @plans_of(date.weekday()).latest().shifts.any(shift => shift.id == shift_id)
}

pub fn State.begun(self, now: Moment) -> Begun {
  claim result.day == @furthest_clock(now).date.day_number()
  claim every id: Text {
    face = @furthest_clock(now)
    result.shift_ids.has(id)
      == any it in @shifts_on(face.date) { it.id == id and it.hours.from <= face.minute }
  }

  ClockFace { date, minute } = @furthest_clock(now)
  started = @shifts_on(date).filter(shift => shift.hours.from <= minute)
  Begun { day: date.day_number(), shift_ids: started.map(shift => copy shift.id) }
}

pub fn State.places_of(self, person_id: Str) -> Places { @sign_ups.get(person_id) else Places {} }

pub fn State.has_anyone_on(self, shift_id: Str, date: Date) -> Bool {
  claim result == any id: Text { @places_of(id).has(shift_id, date.day_number()) }

  @sign_ups.all().values().any(places => places.has(shift_id, date.day_number()))
}

pub fn State.closure_on(self, date: Date) -> Closure { @closures.get(date) else Closure {} }

// Why one of this date's shifts is closed, or none if it's open.
pub fn State.closed_for(self, shift_id: Str, date: Date) -> ClosingReason? {
  @closure_on(date).reason_for(shift_id)
}

pub const database = saved_state.Database<State>.new()

// Users sign in with an email address that they've shown is theirs. Their session is in a cookie.
pub const store_options: saved_state.Options = saved_state.Options {
  members: members.Options {
    token_transport: :cookie,
    names: :confirmed_emails,
    // So that an admin who leaves can be removed by another. Any admin can then demote or disable
    // the rest, so say that in your README.
    top_role: Role.admin.rank(),
  },
}

pub fn is_by_staff(tx: saved_state.Tx) -> Bool { tx.role >= Role.staff.rank() }

pub State is saved_state.Stored {
  keeps_members = true
  keeps_jobs = true
  staff_role = Role.staff.rank()  // The lowest rank for an export that takes `Staff`.

  // This runs after every change, whichever mutation, job or sign-up made it. If a rule is broken,
  // nothing is saved, and the log names the first that was. To write one:
  // - Use `tx.keeps_rule`, and then `proved require` what it returns. The rule is checked as each
  //   change is saved, and `stet prove` also shows that no change can break it.
  // - `tx.guard_rule` only does the checking. It's for a test that can't be proved as it's written.
  // - A `proved require` of any other condition is only proved, and never runs. Put it inside
  //   `if not tx.skips_proof`, which leaves out the changes that state.tests makes to break rules
  //   on purpose. package.stet stops any real change from skipping its proof.
  fn rules(before: State, after: State, edit tx: saved_state.Tx) {
    // A new field won't compile until it's listed here, as a reminder to give it rules.
    State {
      names: _,
      clearances: _,
      notes: _,
      dogs: _,
      outings: _,
      timetable: _,
      sign_ups: _,
      closures: _,
      time_zone: _,
      clock_reached: _,
    } = after

    people_rules.check_names(before, after, edit tx)
    people_rules.check_clearances(before, after, edit tx)
    people_rules.check_notes(before, after, edit tx)
    dog_rules.check_dogs(before, after, edit tx)
    timetable_rules.check_time_zone(before, after, edit tx)
    timetable_rules.check_timetable(before, after, edit tx)
    rota_rules.check_sign_ups(before, after, edit tx)
    rota_rules.check_closures(before, after, edit tx)
    outing_rules.check_who_logs(before, after, edit tx)
    outing_rules.check_walks(before, after, edit tx)
    outing_rules.check_entries(before, after, edit tx)

    // This says what `invariants` does, from the dog's side. It has to stay here: a function only
    // passes the proofs above on to each change if it has a `proved require` of its own.
    if not tx.skips_proof {
      proved require if clashes.no_dog_is_out_twice(before) { clashes.no_dog_is_out_twice(after) }
    }
  }

  // A new release also tests this on the rows that it starts with.
  fn invariants(before: State, after: State, edit checks: saved_state.Checks) {
    changes_fit = after.outings.all_changes(before.outings, (id, _, changed) => {
      changed is not some(outing) or clashes.fits(after, id, outing)
    })

    kept_apart = checks.keeps_rule("a dog is out with one person at a time", changes_fit)
    proved require kept_apart
  }
}
