// The parts of the graphic: the days along its top, a dog's band, and the key.
import locale
import ../../src/bands { Axis, AxisDay, Band, Cut, Piece }
import ./times

// The longer a stretch is, the darker it's drawn.
table Shade | least: Duration | label: Str {
  short     | 0h              | "Under 12 hours"
  long      | 12h             | "12 to 24"
  day       | 24h             | "24 to 48"
  days      | 48h             | "48 or more"
}

fn shade_of(length: Duration) -> Shade {
  Shade.all.last_where(it => it.least <= length) else :short
}

expect [719m, 12h, 1439m, 24h, 2879m, 48h].map(shade_of)
  == [:short, :long, :long, :day, :day, :days]

// The position in the week of the day that has this minute. The week's end belongs to its last day.
fn day_of(axis: Axis, minute: Int) -> Int {
  axis.days.find_where(day => minute < day.to) else axis.days.size - 1
}

// Every day is equally wide, even when the clocks change, since a dog's page draws several weeks
// under one row of days.
fn days_across(axis: Axis, minute: Int) -> F64 {
  i = day_of(axis, minute)
  AxisDay { from, to, .. } = axis.days[i]
  F64(i) + F64(minute - from) / F64(to - from)
}

// How much of a band's width lies between these two minutes of its week.
fn percent(axis: Axis, from: Int, to: Int) -> F64 {
  days = days_across(axis, to) - days_across(axis, from)
  (days * 10_000.0 / F64(axis.days.size)).round() / 100.0
}

// The days' names, and lines that run down behind all the bands in the same box.
pub view Days(axis: Axis, with_dates: Bool = true) {
  <div class="axis" aria-hidden="true">
    for day in axis.days key day.date {
      <div>
        <b>{locale.weekday_name(day.date.weekday(), short: true)}</b>
        if with_dates { <span>" {day.date.day}"</span> }
      </div>
    }
  </div>
}

pub view NowLine(axis: Axis) {
  if axis.now is some(now) {
    <div class="now" aria-hidden="true"><i style.left="{percent(axis, 0, now)}%"></i></div>
  }
}

// Tab stops at the latest stretch, and the arrow keys go to the others. The keyboard finds the
// outings in the log. No two bands on a screen may have the same `id`.
pub view BandView(id: Text, axis: Axis, band: Band, annotated: Piece? = none) {
  <div class="plot">
    if annotated is some(piece) { <Annotation axis={axis} piece={piece}/> }
    <div class="band" role="group" aria-label={summary(band)}>
      for i, piece in band.pieces key i {
        is_latest = i == band.pieces.size - 1
        tip = "{times.short(piece.length)} in the kennel, {period(axis, piece)}"
        <span
          id="stretch-{id}-{i}"
          role="img"
          aria-label={tip}
          tabindex={if is_latest { 0 } else { -1 }}
          on.keydown.left.prevent={if i > 0 { Window.focus("stretch-{id}-{i - 1}") }}
          on.keydown.right.prevent={if not is_latest { Window.focus("stretch-{id}-{i + 1}") }}
          class="piece shade-{shade_of(piece.length).name}"
          style.left="{percent(axis, 0, piece.from)}%"
          style.width="{percent(axis, piece.from, piece.to)}%"
          data-tip={tip}
        ></span>
      }
      for i, cut in band.cuts key i {
        when = "{times.day_and_clock(cut.began)}{times.end_caveat(cut.is_end_assumed)}"
        midnight = axis.days[day_of(axis, max(cut.from, cut.to - 1))].to
        <span
          class="cut"
          style.--room="{percent(axis, cut.from, midnight)}%"
          style.left="{percent(axis, 0, cut.from)}%"
          style.width="{percent(axis, cut.from, cut.to)}%"
          data-tip="{times.short(cut.length)} out with {cut.walker}, {when}"
        ></span>
      }
    </div>
  </div>
}

fn summary(band: Band) -> Text {
  outings = band.cuts.size.with_noun("outing", "outings")
  worst = band.worst else return outings
  "{outings}, and a longest stretch of {times.in_words(worst.length)}"
}

fn period(axis: Axis, piece: Piece) -> Text {
  is_in_week = piece.began.date >= axis.first_day
  start = if is_in_week {
    times.weekday_and_clock(piece.began)
  } else {
    times.day_and_clock(piece.began)
  }

  began = "{start}{if piece.is_start_assumed { " (assumed)" } else { "" }}"
  if piece.ended is some(ended) { return "from {began} to {times.weekday_and_clock(ended)}" }
  if axis.now is none { "from {began} to the week's end" } else { "since {began}, and counting" }
}

// The words start from whichever end of the stretch leaves them more room.
view Annotation(axis: Axis, piece: Piece) {
  (before, after) = (percent(axis, 0, piece.from), percent(axis, piece.to, axis.minutes))
  is_from_end = before > after

  <p
    class="annotation"
    class.from-end={is_from_end}
    style.margin-left="{if is_from_end { 0.0 } else { before }}%"
    style.margin-right="{if is_from_end { after } else { 0.0 }}%"
  >
    <span><b>{times.in_words(piece.length)}</b> " {period(axis, piece)}"</span>
  </p>
  <div class="bracket" style.margin-left="{before}%" style.margin-right="{after}%"></div>
}

pub view Key() {
  <ul class="key">
    for shade in Shade.all {
      <li><span class="swatch shade-{shade.name}"></span>{shade.label}</li>
    }
    <li><span class="swatch shade-short"><span class="cut"></span></span>"Outing"</li>
  </ul>
}
