// One day's outings.
import icons { Icon }
import locale
import time { Date }
import ../../src/log
import ./correction_forms { MissedWalkButton }
import ./layout { Shell }
import ./outings_table { OutingsTable }

view LogScreen(date: Date? = none) at "/log" in Shell {
  live day = await Server.log.day(date)
  live count = @day.records.count(record => record.standing is not none)

  <title>"Log"</title>
  <header>
    <hgroup>
      <h1>"The log"</h1>
      <p>"{locale.date(@day.date, :full)}: {@count.with_noun("outing", "outings")}"</p>
    </hgroup>
    <div class="row">
      if @day.date.plus_days(-1) is some(earlier) {
        <a class="button" href="/log?date={earlier}">
          <Icon name={icons.chevron_left}/>"Day before"
        </a>
      }
      if @day.date < @day.today and @day.date.plus_days(1) is some(later) {
        <a class="button" href="/log?date={later}">"Day after"<Icon name={icons.chevron_right}/></a>
      }
      // Going to another day's log closes the form, but midnight doesn't.
      <MissedWalkButton
        key={date}
        earlier_day={if @day.date < @day.today { @day.date } else { none }}
      />
    </div>
  </header>
  <OutingsTable
    records={@day.records}
    is_one_dog={false}
    empty="No outings were logged on this day."
  />
}
