// The front page: a headline, and one band for each dog across the week.
import icons { Icon }
import locale
import time { Date }
import widgets/tooltips
import ../../src/account
import ../../src/week { Line, Week }
import ./badges { LevelMark, Wait }
import ./band_view { BandView, Days, Key, NowLine }
import ./forgotten_dog { OverdueAlert }
import ./headline { figure, headline, standfirst }
import ./layout { Shell }
import ./setup_screen { GettingStarted, ZoneReminder }
import ./times
import ./week_panels { OutNow, WalksByLevel }

view WeekScreen(ending: Date? = none) at "/week" in Shell {
  live week = await Server.week.ending(ending)
  live me = await Server.account.me()

  <title>"The week in the kennels"</title>
  if @me.is_staff { <ZoneReminder/> }
  <Dateline week={@week}/>
  if @week.lines.is_empty() {
    <div class="empty">
      <Icon name={icons.dog}/>
      <h1>"No dogs were in the kennels this week"</h1>
      if @me.is_staff and @week.axis.now is not none { <GettingStarted/> }
    </div>
  } else {
    <div class="lede">
      <h1>{headline(@week)}</h1>
      <p>{standfirst(@week)}</p>
    </div>
    if @week.axis.now is not none {
      for line in @week.lines { <OverdueAlert dog={line.dog}/> }
    }
    <Graphic week={@week}/>
    <div class="columns">
      <WalksByLevel lines={@week.lines}/>
      if @week.axis.now is not none { <OutNow lines={@week.lines}/> }
    </div>
  }
}

view Dateline(week: Week) {
  (first, last) = (week.axis.first_day, week.axis.last_day)

  <div class="row dateline">
    if week.axis.now is none {
      <p class="kicker">"{locale.date(first, :month_and_day)} to {locale.date(last)}"</p>
    } else {
      <p class="kicker live">"Live · {times.day_and_clock(week.now)}"</p>
    }
    <div class="row end">
      if last.plus_days(-7) is some(earlier) {
        <a class="button ghost small" href="/week?ending={earlier}">
          <Icon name={icons.chevron_left}/>"Week before"
        </a>
      }
      if week.axis.now is none and last.plus_days(7) is some(later) {
        // The address of the live page has no date, so that it moves on at midnight.
        <a
          class="button ghost small"
          href={if later >= week.now.date { "/week" } else { "/week?ending={later}" }}
        >
          "Week after"
          <Icon name={icons.chevron_right}/>
        </a>
      }
    </div>
  </div>
}

view Graphic(week: Week) {
  <figure class="graphic">
    <figcaption>
      <h2>"Unbroken time in the kennel"</h2>
      <Key/>
    </figcaption>
    <div class="bands">
      <Days axis={week.axis}/>
      <p class="figure-title">
        if week.axis.now is none { "Longest" } else { "Waiting" }
      </p>
      for line in week.lines { <DogLine week={week} line={line}/> }
      <NowLine axis={week.axis}/>
    </div>
    <p class="source">
      "Nights count, and a stretch that began before the week is measured from its start. Outings are drawn at their corrected times. Source: "
      <a href="/log">"the volunteers' log"</a>
    </p>
  </figure>
  <tooltips.Tooltips delay={50ms}/>
}

view DogLine(week: Week, line: Line) {
  dog = line.dog

  <div class="line" class.is-annotated={line.is_annotated}>
    <p class="who">
      <LevelMark level={dog.level}/>
      <a href="/dogs/{dog.id}">{dog.name}</a>
      <small>
        if dog.is_resting and week.axis.now is not none { "resting" } else { {dog.kennel} }
      </small>
    </p>
    <BandView
      id={line.id}
      axis={week.axis}
      band={line.band}
      annotated={if line.is_annotated { line.band.worst } else { none }}
    />
    <p class="figure">
      if figure(week, line) is some(length) {
        <Wait length={length}/>
      } else if dog.status is :out(_) {
        <span class="out-now">"Out now"</span>
      } else if dog.status is :left {
        <span class="muted">"Left"</span>
      }
    </p>
  </div>
}
