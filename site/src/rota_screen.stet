// The next two weeks' shifts, made for a phone.
import ../../src/account
import ../../src/closures { Closed }
import ../../src/rota { RotaDay, Session }
import ./badges { LevelMark }
import ./closing_forms { CloseButton, ReopenButton }
import ./layout { Shell }
import ./rota_story {
  staff_headline, staff_standfirst, uncovered, volunteer_headline, volunteer_standfirst,
}
import ./sign_up_forms { PeopleButton, PlaceMenu, title_of }
import ./times

view RotaScreen() at "/rota" in Shell {
  live me = await Server.account.me()
  live days = await Server.rota.days()

  <title>"Rota"</title>
  <div class="lede">
    <p class="kicker">"Rota · the next two weeks"</p>
    if @me.is_staff {
      <h1>{staff_headline(@days)}</h1>
      <p>{staff_standfirst(@days)}</p>
      <p><a href="/timetable">"Edit the timetable"</a></p>
    } else {
      <h1>{volunteer_headline(@days)}</h1>
      <p>{volunteer_standfirst(@days)}</p>
    }
  </div>
  <div class="days">
    for i, day in @days {
      <Day day={day} is_today={i == 0} is_staff={@me.is_staff}/>
    }
  </div>
}

view Day(day: RotaDay, is_today: Bool, is_staff: Bool) {
  <section class="day">
    <header>
      <h2>
        if is_today { "Today · " }
        {times.day(day.date)}
      </h2>
      if is_staff {
        match day.closed_for {
          some(reason) => <ReopenButton closed={Closed { date: day.date, reason }}/>
          none => <CloseButton date={day.date}/>
        }
      }
    </header>
    if day.closed_for is some(reason) { <p class="closure"><b>"Closed: "</b>{reason}</p> }
    if day.sessions.is_empty() { <p class="muted">"No shifts"</p> }
    <ul class="list">
      for session in day.sessions {
        if session.closed_for is not none {
          <ClosedRow session={session} days_reason={day.closed_for}/>
        } else {
          <SessionRow session={session}/>
        }
      }
    </ul>
  </section>
}

// A shift that stayed closed when its date was reopened gives its own reason.
view ClosedRow(session: Session, days_reason: Text?) {
  <li class="session closed" aria-label={title_of(session)}>
    <div>
      <p class="title"><b>{session.name}</b></p>
      <small class="facts">
        "{times.hours(session.hours)} · Closed"
        if session.closed_for is some(reason) and reason != days_reason { ": {reason}" }
      </small>
    </div>
    if session.mine.is_weekly and not session.has_begun and session.for_staff is none {
      <PlaceMenu session={session} place={session.mine} about={title_of(session)}/>
    }
  </li>
}

view SessionRow(session: Session) {
  dogs = uncovered(session)

  <li class="session" class.begun={session.has_begun} aria-label={title_of(session)}>
    <div>
      <p class="title">
        <b>{session.name}</b>
        if session.mine.is_coming {
          <span class="badge success">
            if session.mine.is_weekly { "You're on, weekly" } else { "You're on" }
          </span>
        }
        if session.needs_you { <span class="badge danger">"Needs you"</span> }
      </p>
      <small class="facts">"{times.hours(session.hours)} · {head_count(session)}"</small>
      if session.for_staff is some(details) and not details.coming.is_empty() {
        <p class="names coming">
          for person in details.coming {
            <span class="level">
              if person.clearance is some(level) {
                <LevelMark level={level}/>{person.name}
              } else {
                "{person.name} (not cleared)"
              }
            </span>
          }
        </p>
      }
      if not dogs.is_empty() {
        <p class="names uncovered">
          <b>"Uncovered"</b>
          for dog in dogs {
            <span class="level"><LevelMark level={dog.level}/>{dog.name}</span>
          }
        </p>
      }
    </div>
    if session.has_begun {
      <span class="muted">"Begun"</span>
    } else if session.for_staff is some(details) {
      <PeopleButton session={session} coming={details.coming}/>
    } else {
      <PlaceMenu session={session} place={session.mine} about={title_of(session)}/>
    }
  </li>
}

fn head_count(session: Session) -> Text {
  count = if session.head_count == 0 { "Nobody" } else { "{session.head_count}" }
  if session.has_begun { "{count} signed up" } else { "{count} coming" }
}
