// A volunteer's own screen, made for a phone: the dog to take next, or the one that's out with
// them.
import calls { Seen }
import icons { Icon }
import widgets/dialog
import ../../share/levels { Level }
import ../../src/account
import ../../src/cards { Card, Trip }
import ../../src/corrections { Version }
import ../../src/walks { Board }
import ./badges { LevelBadge, LevelMark, MoodBadge, Wait }
import ./forgotten_dog { OverdueAlert }
import ./layout { Shell }
import ./return_form { ReturnForm }
import ./times

view WalkScreen() at "/walk" in Shell {
  live me = await Server.account.me()
  live board = await Server.walks.board()

  <title>"Walk a dog"</title>
  <div class="phone">
    // The dog that's out with them comes first, so that nothing pushes its last outing out of
    // sight.
    if @board.out_with_me is some(dog) and dog.status is :out(trip) {
      <OnTheWalk key={trip.id} dog={dog} trip={trip} may_correct={@me.may_see_dogs}/>
    }
    for dog in @board.unavailable { <OverdueAlert dog={dog}/> }
    if @board.out_with_me is none {
      if @board.clearance is some(level) {
        <Choices board={@board} level={level}/>
      } else {
        <div class="empty">
          <Icon name={icons.hourglass}/>
          <h1>"You aren't cleared to walk yet"</h1>
          <p>"Once the staff give you a handling level, your first dog will appear here."</p>
          if @me.is_staff { <a class="button" href="/team">"Set your clearance"</a> }
        </div>
      }
    }
  </div>
}

view Choices(board: Board, level: Level) {
  if board.offered is some(dog) {
    <Offer key={dog.id} dog={dog}/>
  } else {
    <div class="empty">
      <h1>"No dog is waiting for you"</h1>
      <p>"There's none in the kennels right now that you can take out."</p>
    </div>
  }
  <p class="muted clearance">"You're cleared up to " <LevelBadge level={level}/></p>
  if not board.also_available.is_empty() {
    <h2>"Also waiting"</h2>
    <ul class="list available">
      for dog in board.also_available {
        <DogRow dog={dog} remark="">
          <button
            aria-label="Take {dog.name} out"
            on.click={_ = await Server.walks.take_out(dog.id)}
          >
            "Take out"
          </button>
        </DogRow>
      }
    </ul>
  }
  if not board.unavailable.is_empty() {
    <h2>"Not available to you"</h2>
    <ul class="list unavailable">
      for dog in board.unavailable { <DogRow dog={dog} remark={why_not(dog)}/> }
    </ul>
  }
}

fn why_not(dog: Card) -> Text {
  if dog.status is :out(trip) { return "Out with {trip.walker}" }
  if dog.is_resting { "On kennel rest" } else { "Needs {dog.level.label} clearance" }
}

view DogRow(dog: Card, remark: Str, children: view()) {
  <li>
    <LevelMark level={dog.level}/>
    <div>
      <a href="/dogs/{dog.id}">{dog.name}</a>
      <small>
        if remark.is_empty() { "Kennel {dog.kennel}" } else { {remark} }
      </small>
    </div>
    if dog.status is :waiting(length) { <Wait length={length}/> }
    children()
  </li>
}

view Offer(dog: Card) {
  <article class="card stack ticket">
    <DogHeading dog={dog} kicker="Your longest-waiting dog"/>
    if dog.status is :waiting(length) {
      <p class="clock"><Wait length={length}/> <span>" in the kennel"</span></p>
    }
    <Advice dog={dog}/>
    <LastSaid dog={dog}/>
    <button class="primary big" on.click={_ = await Server.walks.take_out(dog.id)}>
      "Take {dog.name} out"
    </button>
  </article>
}

view OnTheWalk(dog: Card, trip: Trip, may_correct: Bool) {
  // They may have taken the dog from far down a list.
  task start_at_the_top { Window.scroll("html", 0, 0) }

  <article class="card stack ticket is-out">
    <DogHeading dog={dog} kicker="Out with you"/>
    <p class="clock">
      <span class="wait">{times.short(trip.length)}</span>
      <span>" since {times.clock(trip.since)}"</span>
    </p>
    <LastSaid dog={dog}/>
    <Advice dog={dog}/>
    <ReturnForm id={trip.id} name={dog.name} length={trip.length} may_correct={may_correct}/>
  </article>
  <button class="ghost" on.click={await take_back(dog.name, trip.id)}>
    "We didn't go out after all"
  </button>
}

// Logging the dog back instead would restart its clock, though it never left the kennel.
fn take_back(name: Text, id: Text) {
  detail = "The entry will be struck out, and the waiting clock will carry on from where it was."
  if await dialog.confirm(
    "Did {name} stay in the kennel?",
    detail: detail,
    accept: "Strike it out",
  ) {
    // allow(unchecked-edit): The server refuses this unless the dog is still out.
    await Server.corrections.strike(Seen.of(Version { id, is_open: true }), "We didn't go out.")
  }
}

view DogHeading(dog: Card, kicker: Str) {
  <div class="heading">
    <div>
      <p class="kicker">{kicker}</p>
      <h1>{dog.name}</h1>
      <LevelBadge level={dog.level}/>
    </div>
    <p class="kennel"><small>"Kennel "</small> <b>{dog.kennel}</b></p>
  </div>
}

view Advice(dog: Card) {
  if not dog.advice.is_blank() { <p class="advice">{dog.advice}</p> }
}

view LastSaid(dog: Card) {
  if dog.last is some(last) {
    caveat = times.end_caveat(last.is_end_assumed)
    <p class="last">
      if last.mood is some(mood) { <MoodBadge mood={mood}/> }
      <span>" Last out with {last.walker}, {times.day_and_clock(last.back)}{caveat}."</span>
      if not last.note.is_blank() { <i>" “{last.note}”"</i> }
    </p>
  }
}
