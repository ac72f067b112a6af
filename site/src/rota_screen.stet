// The next two weeks' shifts, made for a phone.
import ../../src/account
import ../../src/closures { Closed }
import ../../src/rota { RotaDay, RotaSitting }
import ./badges { LevelMark }
import ./closing_forms { CloseButton, ReopenButton }
import ./layout { Shell }
import ./rota_story {
  staff_headline, staff_standfirst, uncovered, volunteer_headline, volunteer_standfirst,
}
import ./sign_up_forms { PeopleButton, PlaceMenu, title_of }
import ./times

view RotaScreen() at "/rota" in Shell {
  live me = await Server.account.me()
  live days = await Server.rota.days()

  <title>"Rota"</title>
  <div class="lede">
    <p class="kicker">"Rota · the next two weeks"</p>
    if @me.is_staff {
      <h1>{staff_headline(@days)}</h1>
      <p>{staff_standfirst(@days)}</p>
      <p><a href="/timetable">"Edit the timetable"</a></p>
    } else {
      <h1>{volunteer_headline(@days)}</h1>
      <p>{volunteer_standfirst(@days)}</p>
    }
  </div>
  <div class="shifts-by-day">
    for i, day in @days {
      <Day day={day} is_today={i == 0} is_staff={@me.is_staff}/>
    }
  </div>
}

view Day(day: RotaDay, is_today: Bool, is_staff: Bool) {
  <section class="day">
    <header>
      <h2>
        if is_today { "Today · " }
        {times.day(day.date)}
      </h2>
      if is_staff {
        match day.closed_for {
          some(reason) => <ReopenButton closed={Closed { date: day.date, reason }}/>
          none => <CloseButton date={day.date}/>
        }
      }
    </header>
    if day.closed_for is some(reason) { <p class="closure"><b>"Closed: "</b>{reason}</p> }
    if day.sittings.is_empty() { <p class="muted">"No shifts"</p> }
    <ul class="list">
      for sitting in day.sittings {
        if sitting.closed_for is not none {
          <ClosedRow sitting={sitting} days_reason={day.closed_for}/>
        } else {
          <OpenRow sitting={sitting}/>
        }
      }
    </ul>
  </section>
}

// A shift that stayed closed when its date was reopened gives its own reason.
view ClosedRow(sitting: RotaSitting, days_reason: Text?) {
  <li class="sitting closed" aria-label={title_of(sitting)}>
    <div>
      <p class="title"><b>{sitting.name}</b></p>
      <small class="facts">
        "{times.hours(sitting.hours)} · Closed"
        if sitting.closed_for is some(reason) and reason != days_reason { ": {reason}" }
      </small>
    </div>
    if sitting.mine.is_weekly and not sitting.has_begun and sitting.for_staff is none {
      <PlaceMenu sitting={sitting} place={sitting.mine} about={title_of(sitting)}/>
    }
  </li>
}

view OpenRow(sitting: RotaSitting) {
  dogs = uncovered(sitting)

  <li class="sitting" class.begun={sitting.has_begun} aria-label={title_of(sitting)}>
    <div>
      <p class="title">
        <b>{sitting.name}</b>
        if sitting.mine.is_coming {
          <span class="badge success">
            if sitting.mine.is_weekly { "You're on, weekly" } else { "You're on" }
          </span>
        }
        if sitting.needs_you { <span class="badge danger">"Needs you"</span> }
      </p>
      <small class="facts">"{times.hours(sitting.hours)} · {head_count(sitting)}"</small>
      if sitting.for_staff is some(details) and not details.coming.is_empty() {
        <p class="names coming">
          for person in details.coming {
            <span class="level">
              if person.clearance is some(level) {
                <LevelMark level={level}/>{person.name}
              } else {
                "{person.name} (not cleared)"
              }
            </span>
          }
        </p>
      }
      if not dogs.is_empty() {
        <p class="names uncovered">
          <b>"Uncovered"</b>
          for dog in dogs {
            <span class="level"><LevelMark level={dog.level}/>{dog.name}</span>
          }
        </p>
      }
    </div>
    if sitting.has_begun {
      <span class="muted">"Begun"</span>
    } else if sitting.for_staff is some(details) {
      <PeopleButton sitting={sitting} coming={details.coming}/>
    } else {
      <PlaceMenu sitting={sitting} place={sitting.mine} about={title_of(sitting)}/>
    }
  </li>
}

fn head_count(sitting: RotaSitting) -> Text {
  count = if sitting.head_count == 0 { "Nobody" } else { "{sitting.head_count}" }
  if sitting.has_begun { "{count} signed up" } else { "{count} coming" }
}
