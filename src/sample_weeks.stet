// Invents the sample shelter's last few weeks, by having its volunteers pick dogs as people do, and
// its rota.
import random { Rng }
import time
import ../share/levels { covers }
import ../share/moods { Mood }
import ../share/shifts { UsualShift }
import ./calendar { Calendar, days_after }
import ./outing { Correction, Entry, Outing, Return }
import ./places { Begun, Places, Run }
import ./sample_cast { crew, remarks, SampleDog, SampleWalker }
import ./sign_ups
import ./state { State }

// No sample dog arrived before this, or its band would begin with weeks that nobody logged.
const days_of_history = 34

expect SampleDog.all.all(dog => dog.days_here <= days_of_history)

pub fn dog_id(dog: SampleDog) -> Text { "sample-{dog.name}" }
pub fn walker_id(walker: SampleWalker) -> Text { "sample-{walker.name}" }
pub fn arrival(dog: SampleDog, now: Moment) -> Moment { now - 24h * dog.days_here }

type Story {
  now: Moment,
  rng: Rng,
  last_back: Map<SampleDog, Moment> = Map(),
  outings: List<Outing> = [],
}
  claim every outing in @outings { names_nobody_real(outing) }

spec fn names_nobody_real(outing: Outing) -> Bool {
  outing.walker_id.starts_with("sample-") and outing.names_only_its_walker()
}

pub fn outings(calendar: Calendar) -> List<Outing> {
  claim every outing in result { names_nobody_real(outing) }

  var story = Story { now: calendar.now, rng: random.new(7) }
  for day in calendar.days_ago(days_of_history).through(calendar.today()) {
    for shift in UsualShift.all { story.play_shift(calendar, day, shift) }
  }

  story.outings
}

pub data Regulars { crew: List<SampleWalker>, run: Run }

// The usual crew of each shift, up to a week from today. If staff have already set their own
// shifts, each gets the crew for the part of the day in which it starts.
pub fn regulars(db: State, today: time.Date) -> List<Regulars> {
  today.through(days_after(today, 7)).flat_map(date => db.shifts_on(date).map(shift => {
    usual = UsualShift.all.last_where(it => it.from <= shift.hours.from) else never
    run = sign_ups.run_to_add(db, shift.id, date, :onward)
    Regulars { crew: crew(date.weekday(), usual), run }
  }))
}

// Even the sample signs nobody up for a shift that has begun.
pub fn sign_up(places: Places, walker: SampleWalker, week: [Regulars], begun: Begun) -> Places {
  claim result.has_same_past(places, begun)

  var booked = copy places
  for shift in week {
    invariant booked.has_same_past(places, begun)

    if shift.crew.has(walker) and not begun.has(shift.run.shift_id, shift.run.from) {
      booked = booked.adding(shift.run)
    }
  }

  booked
}

table opening_hour(shift: UsualShift) -> Int {
  :morning   => 8
  :afternoon => 12
  :evening   => 16
}

// Each walker takes a dog about once an hour, and now and then one of them doesn't come.
fn Story.play_shift(edit self, calendar: Calendar, day: time.Date, shift: UsualShift) {
  var walkers = crew(day.weekday(), shift)
  if @rng.chance(0.15) { _ = walkers.swap_remove(@rng.below(walkers.size)) }
  for round in 0..4 {
    for walker in walkers {
      start = calendar.at_hour(day, opening_hour(shift)) + 55m * round + 1m * @rng.below(16)
      if start <= @now { @walk_a_dog(walker, start) }
    }
  }
}

fn Story.walk_a_dog(edit self, walker: SampleWalker, out_at: Moment) {
  weights = SampleDog.all.map(dog => @appeal(dog, walker, out_at))
  dog = SampleDog.all[@rng.weighted(weights) else return]
  mood = Mood.all[@rng.weighted(mood_weights(dog)) else return]
  note = if @rng.chance(0.4) { @rng.choice(remarks(mood)) else "" } else { "" }
  back = Return { at: out_at + 1m * @rng.between(18, 38), mood, note }
  @last_back[dog] = back.at

  var outing = Outing {
    dog_id: dog_id(dog),
    walker_id: walker_id(walker),
    logged_by: walker_id(walker),
    logged_at: out_at,
    original: Entry { out_at, back: if back.at <= @now { back } else { none } },
  }

  if back.at + 2h < @now and @rng.chance(0.04) { log_back_late(edit outing, back) }
  @outings.push(outing)
}

fn Story.appeal(self, dog: SampleDog, walker: SampleWalker, at: Moment) -> F64 {
  rested = at - (@last_back.get(dog) else arrival(dog, @now))
  is_missed = at > @now - 1h * dog.missed_hours
  if rested < 2h or is_missed or not covers(walker.level, dog.level) { return 0.0 }

  // Experienced walkers make a point of the dogs that only they can take.
  duty = if dog.level == walker.level { dog.level.rank } else { 1 }
  F64(dog.charm * duty * min(rested / 1h, 30))
}

fn mood_weights(dog: SampleDog) -> List<F64> {
  match dog.level {
    :green => [6.0, 4.0, 0.5, 0.0]
    :amber => [2.0, 4.0, 3.0, 0.5]
    :red => [1.0, 4.0, 1.0, 2.0]
  }
}

fn log_back_late(edit outing: Outing, back: Return) {
  outing.corrections.push(Correction {
    by: outing.walker_id,
    at: back.at + 95m,
    reason: "I forgot to log the return until I got home.",
    entry: outing.original,
  })

  outing.original = Entry {
    out_at: outing.original.out_at,
    back: Return { ..back, at: back.at + 90m },
  }
}
