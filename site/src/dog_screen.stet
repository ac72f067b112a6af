// One dog: what walkers should know, its last few weeks, and its outings.
import locale
import widgets/tooltips
import ../../src/cards { Card }
import ../../src/dog_file { DogWeek }
import ./badges { LevelBadge, Wait }
import ./band_view { BandView, Days, Key }
import ./layout { Shell }
import ./outings_table { OutingsTable }
import ./times

view DogScreen(id: Text) at "/dogs/{id}" in Shell {
  live file = await Server.dog_file.get(id)
  live dog = @file.dog

  <title>{@dog.name}</title>
  <div class="lede">
    <p class="kicker">"Kennel {@dog.kennel} · arrived {locale.date(@file.arrived)}"</p>
    <h1>{headline(@dog)}</h1>
    if not @dog.advice.is_blank() { <p>{@dog.advice}</p> }
    <div class="row">
      <LevelBadge level={@dog.level}/>
      <span class="muted">{@dog.level.meaning}</span>
      if @dog.is_resting { <span class="badge warning">"On kennel rest"</span> }
    </div>
  </div>
  <Weeks weeks={@file.weeks}/>
  <h2>"Outings in these weeks"</h2>
  <OutingsTable records={@file.records} is_one_dog={true} empty="No outings have been logged."/>
}

fn headline(dog: Card) -> Text {
  match dog.status {
    :waiting(length) => "{dog.name} has been in the kennel for {times.in_words(length)}"
    :out(trip) => "{dog.name} is out with {trip.walker}"
    :left => "{dog.name} has left the shelter"
  }
}

view Weeks(weeks: List<DogWeek>) {
  live worst = weeks.max_by(week => week.band.worst?.length else 0s)?.axis.last_day

  <figure class="graphic">
    <figcaption><h2>"Week by week"</h2> <Key/></figcaption>
    <div class="bands">
      if weeks.first() is some(latest) { <Days axis={latest.axis} with_dates={false}/> }
      <p class="figure-title">"Longest"</p>
      for week in weeks key week.axis.last_day {
        (first, last) = (week.axis.first_day, week.axis.last_day)
        <div class="line">
          <p class="who">
            <a href="/week?ending={last}">
              "{locale.date(first, :month_and_day)} to {locale.date(last, :month_and_day)}"
            </a>
          </p>
          <BandView
            id="{last}"
            axis={week.axis}
            band={week.band}
            annotated={if last == @worst { week.band.worst } else { none }}
          />
          <p class="figure">
            if week.band.worst is some(piece) { <Wait length={piece.length}/> }
          </p>
        </div>
      }
    </div>
  </figure>
  <tooltips.Tooltips delay={50ms}/>
}
