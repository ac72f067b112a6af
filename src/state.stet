// What the server saves, and the rules that it follows. Rows are held in memory, and each change is
// synced to a log on disk before the reply is sent.
import time { Date }
import server/members
import server/private_rows { Private }
import server/saved_state
import server/store
import ../share/levels { Level }
import ./calendar { Calendar, ClockFace, to_minute }
import ./clashes
import ./closure { ClosingReason, Closure }
import ./dog { Dog }
import ./history { History }
import ./history_rules { is_made_up }
import ./outing { Entry, Outing, most_corrections }
import ./outing_rules
import ./places { Begun, Places }
import ./roles { Role }
import ./rota_rules
import ./shift { DayPlan, Shift, Weekday, day_after, plan_on, usual_plan }

// A form shows the message that follows each `where`.
pub type UserName = Text
  where not it.is_blank() and it.char_count() <= 100, "Enter a name of up to 100 characters."

pub type NoteText = Text
  where not it.is_blank() and it.char_count() <= 2_000, "Enter a note of up to 2,000 characters."

// What staff have written about a volunteer.
pub data Note { text: NoteText, by: Text, at: Moment }

// `open_with` finds the outing that a walker is on.
pub data OutingIndexes {
  dog: store.Index<Text>,
  open_with: store.Index<Text>,
  began: store.Index<Moment>,
}

pub OutingIndexes is store.Indexes<Text, Outing> {
  fn add_keys(edit self, _id: Text, outing: Outing) {
    @dog.add(outing.dog_id)
    @began.add(outing.began())
    if outing.is_open() { @open_with.add(outing.walker_id) }
  }
}

pub type State {
  // By user id. Show these to others, and not email addresses.
  pub names: store.Table<Text, UserName> = store.Table(),
  pub clearances: store.Table<Text, History<Level?>> = store.Table(),  // by user id
  pub notes: store.Table<(Text, Text), Private<Note>> = store.Table(),  // by user id and id
  pub dogs: store.Table<Text, Dog> = store.Table(),  // by id
  pub outings: store.Table<Text, Outing, store.InMemory, OutingIndexes> = store.Table(),  // by id
  pub timetable: store.Table<Int, History<DayPlan>> = store.Table(),  // by weekday
  pub sign_ups: store.Table<Text, Places> = store.Table(),  // by user id
  pub closures: store.Table<Date, Closure> = store.Table(),
  pub time_zone: Text? = none,
  pub clock_reached: ClockFace? = none,  // How far it had got when the zone was last changed.
}

pub State is store.Tables

// Everyone starts with no clearance.
pub fn State.clearance_of(self, person_id: Str) -> History<Level?> {
  @clearances.get(person_id) else History<Level?> { first: none }
}

// This reads the whole log, and is only needed when an invitation is withdrawn.
pub fn State.has_outings(self, person_id: Str) -> Bool {
  claim result == any id: Text { @outings.row(id)?.walker_id == person_id }

  @outings.all().values().any(outing => outing.walker_id == person_id)
}

pub fn State.calendar(self, now: Moment) -> Calendar { Calendar(@time_zone, now) }

// How far the shelter's clock has got, in any zone. Every shift that starts by then has begun.
pub fn State.clock(self, now: Moment) -> ClockFace {
  in_this_zone = @calendar(now).furthest()
  if @clock_reached is some(reached) { max(reached, in_this_zone) } else { in_this_zone }
}

// Until a shelter has a zone, a dog or a sign-up, UTC is only a stand-in for its clock.
pub fn State.is_brand_new(self) -> Bool {
  @time_zone is none
    and @dogs.size() == 0
    and @sign_ups.all().values().all(places => places.runs.is_empty())
}

pub fn State.plans_of(self, weekday: Int) -> History<DayPlan> {
  @timetable.get(weekday) else History { first: usual_plan(weekday) }
}

pub fn State.shifts_on(self, date: Date) -> List<Shift> {
  plan_on(@plans_of(date.weekday()), date).shifts
}

// Whether a shift on this date is still in the timetable that counts from tomorrow.
pub fn State.goes_on(self, shift_id: Str, date: Date) -> Bool {
  @plans_of(date.weekday()).latest().shifts.any(shift => shift.id == shift_id)
}

pub fn State.begun(self, now: Moment) -> Begun {
  claim result.day == @clock(now).date.day_number()
  claim every id: Text {
    face = @clock(now)
    result.shift_ids.has(id)
      == any it in @shifts_on(face.date) { it.id == id and it.hours.from <= face.minute }
  }

  ClockFace { date, minute } = @clock(now)
  started = @shifts_on(date).filter(shift => shift.hours.from <= minute)
  Begun { day: date.day_number(), shift_ids: started.map(shift => copy shift.id) }
}

pub fn State.places_of(self, person_id: Str) -> Places { @sign_ups.get(person_id) else Places {} }

pub fn State.has_anyone_on(self, shift_id: Str, date: Date) -> Bool {
  claim result == any id: Text { @places_of(id).has(shift_id, date.day_number()) }

  @sign_ups.all().values().any(places => places.has(shift_id, date.day_number()))
}

pub fn State.closure_on(self, date: Date) -> Closure { @closures.get(date) else Closure {} }

// Why one of this date's shifts is closed, or none if it's open.
pub fn State.closed_for(self, shift_id: Str, date: Date) -> ClosingReason? {
  @closure_on(date).reason_for(shift_id)
}

pub const database = saved_state.Database<State>.new()

// Users sign in with an email address that they've shown is theirs. Their session is in a cookie.
pub const store_options: saved_state.Options = saved_state.Options {
  members: members.Options {
    token_transport: :cookie,
    names: :confirmed_emails,
    // So that an admin who leaves can be removed by another. Any admin can then demote or disable
    // the rest, so say that in your README.
    top_role: Role.admin.rank(),
  },
}

pub State is saved_state.Stored {
  keeps_members = true
  keeps_jobs = true
  staff_role = Role.staff.rank()  // The lowest rank for an export that takes `Staff`.

  // This runs after every change, whichever mutation, job or sign-up made it. If a rule is broken,
  // nothing is saved.
  fn rules(before: State, after: State, edit tx: saved_state.Tx) {
    State {
      names,
      clearances,
      notes,
      dogs,
      outings,
      timetable,
      sign_ups,
      closures,
      time_zone,
      clock_reached,
    } = after

    (is_staff, minute) = (tx.role >= Role.staff.rank(), to_minute(tx.now))

    only_own_name = names.all_changes(before.names, (member_id, _, _) => member_id == tx.user_id)
    tx.guard_rule("only staff can set someone else's name", only_own_name or is_staff)

    walkers_stay = names.all_changes(before.names, (id, _, name) => {
      name is not none or not after.has_outings(id)
    })

    kept_walkers = tx.keeps_rule("a walker in the log keeps their name", walkers_stay)
    proved require kept_walkers

    only_staff_clear = clearances.all_changes(before.clearances, (_, _, _) => is_staff)
    kept_clearances = tx.keeps_rule("only staff change a clearance", only_staff_clear)
    proved require kept_clearances

    clearances_follow = clearances.all_changes(before.clearances, (id, _, _) => {
      is_made_up(before, id) or history_rules.keeps_clearance(before, after, id, tx.user_id, minute)
    })

    kept_past_clearances = tx.keeps_rule("a clearance's past is never rewritten", clearances_follow)
    proved require kept_past_clearances

    only_staff_note = notes.all_changes(before.notes, (_, _, _) => is_staff)
    kept_notes = tx.keeps_rule("only staff write or delete a note", only_staff_note)
    proved require kept_notes

    only_staff_edit_dogs = dogs.all_changes(before.dogs, (_, _, _) => is_staff)
    kept_dogs = tx.keeps_rule("only staff change a dog's details", only_staff_edit_dogs)
    proved require kept_dogs

    dogs_follow = dogs.all_changes(before.dogs, (id, previous, changed) => {
      is_made_up(before, id) or history_rules.keeps_dog(previous, changed, tx.user_id, minute)
    })

    kept_past_dogs = tx.keeps_rule("a dog's past is never rewritten", dogs_follow)
    proved require kept_past_dogs

    may_set_zone = is_staff or time_zone == before.time_zone
    kept_zone = tx.keeps_rule("only staff change the time zone", may_set_zone)
    proved require kept_zone

    same_clock = clock_reached == before.clock_reached
      and (time_zone == before.time_zone or before.is_brand_new())
    goes_forward = same_clock or (is_staff and clock_reached == before.clock(tx.now))
    kept_clock = tx.keeps_rule("a new time zone reopens no shift", goes_forward)
    proved require kept_clock

    only_staff_plan = timetable.all_changes(before.timetable, (_, _, _) => is_staff)
    kept_timetable = tx.keeps_rule("only staff change the timetable", only_staff_plan)
    proved require kept_timetable

    plans_follow = timetable.all_changes(before.timetable, (weekday, _, _) => {
      // Only a brand-new shelter's first zone can make this earlier than it was before the change.
      tomorrow = day_after(after.clock(tx.now).date)
      after.plans_of(weekday).follows(before.plans_of(weekday), tx.user_id, tomorrow)
    })

    kept_past_plans = tx.keeps_rule("the timetable only changes from tomorrow", plans_follow)
    proved require kept_past_plans

    only_own_places =
      sign_ups.all_changes(before.sign_ups, (id, _, _) => is_staff or id == tx.user_id)

    kept_places = tx.keeps_rule("only staff change someone else's sign-ups", only_own_places)
    proved require kept_places

    is_rota_unchanged = sign_ups.all_changes(before.sign_ups, (_, _, _) => false)
    if not is_rota_unchanged {
      begun = rota_rules.begun_by(before, after, tx.now)
      all_settled = sign_ups.all_changes(before.sign_ups, (id, _, _) => {
        after.places_of(id).settled(begun) == before.places_of(id).settled(begun)
      })

      // The guard compares the saved lists, and the proof is about the dates that they stand for.
      tx.guard_rule("a shift that has begun keeps its sign-ups", all_settled)
      if not tx.skips_proof {
        proved require every id: Text {
          after.places_of(id).has_same_past(before.places_of(id), begun)
        }
      }
    }

    only_cleared_sign_up = sign_ups.all_changes(before.sign_ups, (id, _, _) => {
      rota_rules.keeps_places_cleared(before, after, id, tx.now)
    })

    kept_rota = tx.keeps_rule("only someone cleared is signed up", only_cleared_sign_up)
    proved require kept_rota

    places_go_too = clearances.all_changes(before.clearances, (id, _, _) => {
      rota_rules.keeps_places_cleared(before, after, id, tx.now)
    })

    kept_cancelled = tx.keeps_rule("losing all clearance cancels sign-ups", places_go_too)
    proved require kept_cancelled

    names_stay =
      names.all_changes(before.names, (id, _, name) => name is not none or not sign_ups.has(id))

    kept_names = tx.keeps_rule("someone on the rota keeps their name", names_stay)
    proved require kept_names

    only_staff_close = closures.all_changes(before.closures, (_, _, _) => is_staff)
    kept_closures = tx.keeps_rule("only staff close or reopen a date", only_staff_close)
    proved require kept_closures

    is_timetable_unchanged = timetable.all_changes(before.timetable, (_, _, _) => false)
    are_closures_unchanged = closures.all_changes(before.closures, (_, _, _) => false)
    all_kept_off = if is_timetable_unchanged and are_closures_unchanged {
      sign_ups.all_changes(before.sign_ups, (id, _, _) => {
        rota_rules.is_off_closed_shifts(after, id, tx.now)
      })
    } else {
      sign_ups.all().keys().all(id => rota_rules.is_off_closed_shifts(after, id, tx.now))
    }

    tx.guard_rule("nobody has a place on a closed shift", all_kept_off)
    if not tx.skips_proof {
      proved require rota_rules.keeps_closed_shifts_empty(before, after)
      proved require rota_rules.keeps_rota_in_step(before, after, tx.now)
    }

    // The one exception is finding its dog in the kennel.
    only_own_outings = outings.all_changes(before.outings, (_, previous, changed) => {
      is_staff
        or changed?.walker_id == tx.user_id
        or (changed is some(outing)
          and outing_rules.is_finding(previous, outing, tx.user_id, minute))
    })

    kept_own = tx.keeps_rule("only its walker or staff log an outing", only_own_outings)
    proved require kept_own

    may_find = is_staff or before.clearance_of(tx.user_id).latest() is not none
    only_team_finds = outings.all_changes(before.outings, (_, previous, changed) => {
      may_find or changed?.found == previous?.found
    })

    kept_finders = tx.keeps_rule("only staff or someone cleared find a dog", only_team_finds)
    proved require kept_finders

    all_cleared = outings.all_changes(before.outings, (_, previous, changed) => {
      changed is not some(outing) or outing_rules.is_cleared(after, previous, outing)
    })

    kept_cleared = tx.keeps_rule("a dog only goes out with someone cleared for it", all_cleared)
    proved require kept_cleared

    no_lapses = outings.all_changes(before.outings, (_, previous, changed) => {
      changed is not some(outing) or outing_rules.adds_no_lapse(after, previous, outing)
    })

    kept_throughout = tx.keeps_rule("a walker was cleared for all the time that's added", no_lapses)
    proved require kept_throughout

    all_short = outings.all_changes(before.outings, (_, previous, changed) => {
      is_staff or changed is not some(outing) or outing_rules.types_no_long_walk(previous, outing)
    })

    kept_short = tx.keeps_rule("only staff type in a walk of over four hours", all_short)
    proved require kept_short

    all_signed = outings.all_changes(before.outings, (_, previous, changed) => {
      outing = changed else return true
      previous is not none or outing_rules.is_signed(before, outing, tx.user_id, minute)
    })

    kept_signed = tx.keeps_rule("a new outing says who logged it, and when", all_signed)
    proved require kept_signed

    all_kept = outings.all_changes(before.outings, (_, old_outing, changed) => {
      previous = old_outing else return true
      changed is some(outing) and outing_rules.keeps_record(previous, outing, tx.user_id, minute)
    })

    kept_record = tx.keeps_rule("an entry is never erased or rewritten", all_kept)
    proved require kept_record

    // A strike is final, so there's always room for one.
    all_small = outings.all_changes(before.outings, (_, _, changed) => {
      outing = changed else return true
      outing.corrections.size <= most_corrections or outing.standing() is none
    })

    kept_small = tx.keeps_rule("an outing can't grow without end", all_small)
    proved require kept_small

    all_past = outings.all_changes(before.outings, (_, previous, changed) => {
      changed is not some(outing) or outing_rules.is_in_the_past(previous, outing, tx.now)
    })

    kept_past = tx.keeps_rule("no outing is in the future", all_past)
    proved require kept_past

    if not tx.skips_proof {
      proved require if clashes.no_dog_is_out_twice(before) { clashes.no_dog_is_out_twice(after) }
    }
  }

  // A new release also tests this on the rows that it starts with.
  fn invariants(before: State, after: State, edit checks: saved_state.Checks) {
    changes_fit = after.outings.all_changes(before.outings, (id, _, changed) => {
      changed is not some(outing) or clashes.fits(after, id, outing)
    })

    kept_apart = checks.keeps_rule("a dog is out with one person at a time", changes_fit)
    proved require kept_apart
  }
}
