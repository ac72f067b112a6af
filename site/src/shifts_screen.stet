// The staff's report on which shifts lack a qualified walker.
import locale
import ../../share/shifts { UsualShift }
import ../../src/coverage { Sitting, Slot }
import ./badges { LevelMark }
import ./layout { Shell }
import ./shift_story { gap_count, headline, name_of, sitting_count, standfirst, worst_first }
import ./times

view ShiftsScreen() at "/shifts" in Shell {
  live slots = await Server.coverage.slots()
  var chosen: Text? = none
  live ranked = worst_first(@slots)
  live shown = @ranked.first_where(slot => name_of(slot) == @chosen) else @ranked[0]

  <title>"Shifts"</title>
  <div class="lede">
    <p class="kicker">"Shifts · the last four weeks"</p>
    <h1>{headline(@slots)}</h1>
    <p>{standfirst(@slots)}</p>
  </div>
  <div class="report">
    <figure class="graphic">
      <figcaption><h2>"Weeks with no qualified walker"</h2></figcaption>
      <Grid slots={@slots} shown={name_of(@shown)} on.choose={@chosen = value}/>
      <ul class="legend">
        for mark in Mark.all {
          <li><span class="mark mark-{mark.name}"></span>{mark.label}</li>
        }
      </ul>
      <p class="source">
        "Each square is one week, oldest first. A shift's walkers are those who took a dog out during it, with the clearances that they had then."
      </p>
    </figure>
    <Detail slot={@shown}/>
  </div>
}

table Mark    | label: Str {
  unqualified | "Nobody qualified"
  nobody      | "Nobody walked"
  covered     | "Covered"
  blank       | "No difficult dogs"
}

fn mark_of(sitting: Sitting) -> Mark {
  if not sitting.has_difficult_dogs { return :blank }
  if sitting.stranded.is_empty() { return :covered }
  if sitting.walkers.is_empty() { :nobody } else { :unqualified }
}

view Grid(slots: List<Slot>, shown: Text, on.choose: Text) {
  <div class="grid">
    <span></span>
    for shift in UsualShift.all {
      <p class="shift"><b>{shift.label}</b> <small>{shift.hours}</small></p>
    }
    for slot in slots key (slot.weekday, Int(slot.shift)) {
      if slot.shift is :morning { <b>{locale.weekday_name(slot.weekday, short: true)}</b> }
      (gaps, sittings) = (gap_count(slot), sitting_count(slot))
      <button
        class="plain cell"
        class.recurs={gaps >= 2}
        aria-label="{name_of(slot)}: {gaps} of {sittings}"
        aria-pressed={name_of(slot) == shown}
        on.click={on.choose(name_of(slot))}
      >
        <span class="marks">
          for sitting in slot.sittings { <span class="mark mark-{mark_of(sitting).name}"></span> }
        </span>
        if gaps > 0 { <span class="count">"{gaps} of {sittings}"</span> }
      </button>
    }
  </div>
}

view Detail(slot: Slot) {
  <section class="graphic detail" aria-live="polite">
    <h2>{name_of(slot)}</h2>
    if sitting_count(slot) == 0 {
      <p class="muted">"There's nothing to report for this shift yet."</p>
    }
    for sitting in slot.sittings.reversed() if sitting.has_difficult_dogs {
      <SittingItem sitting={sitting}/>
    }
  </section>
}

view SittingItem(sitting: Sitting) {
  mark = mark_of(sitting)

  <div class="sitting">
    <p class="when">
      <span class="mark mark-{mark.name}"></span>
      <a href="/log?date={sitting.date}">{times.day(sitting.date)}</a>
      <span class="muted">{mark.label}</span>
    </p>
    if not sitting.walkers.is_empty() {
      <p class="names walkers">
        <small>"Walking"</small>
        <span>
          for walker in sitting.walkers {
            <span class="level">
              if walker.clearance is some(level) { <LevelMark level={level}/> }
              {walker.name}
            </span>
          }
        </span>
      </p>
    }
    if not sitting.stranded.is_empty() {
      <p class="names stranded">
        <small>"Stayed in"</small>
        <span>
          for dog in sitting.stranded {
            <span class="level"><LevelMark level={dog.level}/>{dog.name}</span>
          }
        </span>
      </p>
    }
  </div>
}
