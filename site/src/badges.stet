// Small marks that several screens use.
import ../../share/levels { Level }
import ../../share/moods { Mood }
import ./times

// Each level has its own shape too, so that it can be told without its color.
pub view LevelMark(level: Level) {
  <span class="level-mark level-{level.name}" role="img" aria-label="{level.label} level"></span>
}

pub view LevelBadge(level: Level) {
  <span class="level">
    <span class="level-mark level-{level.name}"></span>
    {level.label}
  </span>
}

pub view ClearanceBadge(clearance: Level?) {
  if clearance is some(level) {
    <LevelBadge level={level}/>
  } else {
    <span class="badge warning">"Not cleared"</span>
  }
}

pub view MoodBadge(mood: Mood) {
  <span
    class="badge"
    class.success={mood is :great}
    class.warning={mood is :nervous}
    class.danger={mood is :hard}
  >
    {mood.label}
  </span>
}

// A waiting clock, which turns red after a day.
pub view Wait(length: Duration) {
  <span class="wait" class.too-long={length >= 24h}>{times.short(length)}</span>
}
