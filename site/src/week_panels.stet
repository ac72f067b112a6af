// The smaller stories below the graphic.
import ../../share/levels { Level }
import ../../src/cards { Card, Trip }
import ../../src/week { Line }
import ./badges { LevelBadge }
import ./times

pub view OutNow(lines: List<Line>) {
  live out = lines.filter(line => line.dog.status is :out(_))

  <section class="out">
    <h2>"Out right now"</h2>
    if @out.is_empty() { <p class="muted">"Every dog is in its kennel."</p> }
    <ul class="list">
      for line in @out {
        if line.dog.status is :out(trip) { <TripRow dog={line.dog} trip={trip}/> }
      }
    </ul>
  </section>
}

view TripRow(dog: Card, trip: Trip) {
  <li>
    <div>
      <a href="/log/{trip.id}">{dog.name}</a>
      <small>"With {trip.walker} since {times.clock(trip.since)}"</small>
    </div>
    <span class="wait">{times.short(trip.length)}</span>
  </li>
}

// Outings for each day that a dog of this level was in the shelter. A dog that has only just come
// counts for a whole day, so that its first walk doesn't look like twenty.
fn daily_outings(lines: [Line], level: Level) -> F64? {
  bands = lines.filter(line => line.dog.level == level).map(line => copy line.band)
  if bands.is_empty() { return none }
  days = F64(bands.sum(band => max(band.minutes_here, 1440))) / 1440.0
  F64(bands.sum(band => band.cuts.size)) / days
}

pub view WalksByLevel(lines: List<Line>) {
  live most = Level.all.filter_map(level => daily_outings(lines, level)).max() else 0.0

  <section class="rates">
    <h2>"Who gets the walks"</h2>
    <p class="muted">"Outings per dog per day, by each dog's handling level today."</p>
    for level in Level.all {
      rate = daily_outings(lines, level) else continue
      <div class="rate">
        <LevelBadge level={level}/>
        <div>
          <span
            class="bar bar-{level.name}"
            style.width="{(rate / max(@most, 0.1) * 85.0).round()}%"
          ></span>
          <b>{rate.to_fixed(1)}</b>
        </div>
      </div>
    }
  </section>
}
