// The staff's report on which shifts lack a qualified walker.
import locale
import ../../src/coverage { SittingReport, Slot, Walker }
import ./badges { LevelMark }
import ./layout { Shell }
import ./shift_story { gap_count, headline, name_of, sitting_count, standfirst, worst_first }
import ./times

view ShiftsScreen() at "/shifts" in Shell {
  live slots = await Server.coverage.slots()
  var chosen: Text? = none
  live ranked = worst_first(@slots)
  live shown = @ranked.first_where(slot => slot.id == @chosen) else @ranked.first()

  <title>"Shifts"</title>
  <div class="lede">
    <p class="kicker">"Shifts · the last four weeks"</p>
    <h1>{headline(@slots)}</h1>
    <p>{standfirst(@slots)}</p>
    <p><a href="/timetable">"Edit the timetable"</a></p>
  </div>
  if @shown is some(shown) {
    <div class="report">
      <figure class="graphic">
        <figcaption><h2>"Weeks with no qualified walker"</h2></figcaption>
        <Grid slots={@slots} shown={shown.id} on.choose={@chosen = value}/>
        <ul class="legend">
          for mark in Mark.all {
            <li><span class="mark mark-{mark.name}"></span>{mark.label}</li>
          }
        </ul>
        <p class="source">
          "Each square is one week, oldest first. A shift's walkers are those who took a dog out during it, and anyone on its rota who went out up to an hour early and was still out, with the clearances that they had then."
        </p>
      </figure>
      <Detail slot={shown}/>
    </div>
  }
}

table Mark    | label: Str {
  unqualified | "Nobody qualified"
  nobody      | "Nobody walked"
  covered     | "Covered"
  blank       | "No difficult dogs"
  closed      | "Closed"
}

fn mark_of(sitting: SittingReport) -> Mark {
  if sitting.closed_for is not none { return :closed }
  if not sitting.has_difficult_dogs { return :blank }
  if sitting.stranded.is_empty() { return :covered }
  if sitting.walkers.is_empty() { :nobody } else { :unqualified }
}

view Grid(slots: List<Slot>, shown: Text, on.choose: Text) {
  <div class="grid">
    for weekday in 1..=7 {
      <b>{locale.weekday_name(weekday, short: true)}</b>
      <div class="cells">
        if not slots.any(it => it.weekday == weekday) { <p class="muted closed">"No shifts"</p> }
        for slot in slots if slot.weekday == weekday {
          <Cell slot={slot} is_shown={slot.id == shown} on.choose={on.choose(slot.id)}/>
        }
      </div>
    }
  </div>
}

view Cell(slot: Slot, is_shown: Bool, on.choose) {
  (gaps, sittings) = (gap_count(slot), sitting_count(slot))

  <button
    class="plain cell"
    class.recurs={gaps >= 2}
    aria-label="{name_of(slot)}: {gaps} of {sittings}"
    aria-pressed={is_shown}
    on.click={on.choose()}
  >
    <span class="shift"><b>{slot.name}</b> <small>{times.hours(slot.hours)}</small></span>
    <span class="marks">
      for sitting in slot.sittings { <span class="mark mark-{mark_of(sitting).name}"></span> }
    </span>
    if gaps > 0 { <span class="count">"{gaps} of {sittings}"</span> }
  </button>
}

view Detail(slot: Slot) {
  sittings = slot.sittings.filter(it => mark_of(it) is not :blank or not it.absent.is_empty())

  <section class="graphic detail" aria-live="polite">
    <h2>{name_of(slot)}</h2>
    if sittings.is_empty() {
      <p class="muted">"There's nothing to report for this shift yet."</p>
    }
    for sitting in sittings.reversed() { <SittingItem sitting={sitting}/> }
  </section>
}

view SittingItem(sitting: SittingReport) {
  mark = mark_of(sitting)

  <div class="sitting">
    <p class="when">
      <span class="mark mark-{mark.name}"></span>
      <a href="/log?date={sitting.date}">{times.day(sitting.date)}</a>
      <small>{times.hours(sitting.hours)}</small>
      <span class="muted">
        {mark.label}
        if sitting.closed_for is some(reason) { ": {reason}" }
      </span>
    </p>
    if not sitting.walkers.is_empty() {
      <p class="names walkers">
        <small>"Walking"</small>
        <span>
          for walker in sitting.walkers { <Person person={walker}/> }
        </span>
      </p>
    }
    if not sitting.absent.is_empty() {
      <p class="names absent">
        <small>"Signed up, didn't walk"</small>
        <span>
          for person in sitting.absent { <Person person={person}/> }
        </span>
      </p>
    }
    if not sitting.stranded.is_empty() {
      <p class="names stranded">
        <small>"Stayed in"</small>
        <span>
          for dog in sitting.stranded {
            <span class="level"><LevelMark level={dog.level}/>{dog.name}</span>
          }
        </span>
      </p>
      <p class="remedy">
        if sitting.was_qualified_absent {
          <b>"Remind: "</b> "someone qualified had signed up."
        } else {
          <b>"Recruit: "</b> "nobody qualified had signed up."
        }
      </p>
    }
  </div>
}

view Person(person: Walker) {
  <span class="level">
    if person.clearance is some(level) { <LevelMark level={level}/> }
    {person.name}
  </span>
}
