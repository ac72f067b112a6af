// The warning about a dog that hasn't been logged back, and the way to say that it's in its kennel.
import widgets/dialog
import widgets/toasts
import ../../share/overdue { assumed_length, is_overdue }
import ../../src/cards { Card }
import ../../src/walks
import ./times

// This draws nothing for any other dog.
pub view OverdueAlert(dog: Card) {
  if dog.status is :out(trip) and is_overdue(trip.length) {
    <div class="alert warning">
      <div class="row">
        <span>
          "{dog.name} went out with {trip.walker} {times.in_words(trip.length)} ago, and hasn't been logged back. "
          <a href="/log/{trip.id}">"Open the outing"</a>
        </span>
        <FoundButton key={trip.id} id={trip.id} name={dog.name}/>
      </div>
    </div>
  }
}

pub view FoundButton(id: Text, name: Text) {
  <button on.click={await confirm_found(id, name)}>"I found {name} in the kennel"</button>
}

fn confirm_found(id: Text, name: Text) {
  if await dialog.confirm(
    "Have you seen {name} in the kennel?",
    detail: "The log will say that you did, and assume that the outing ended after {times.in_words(assumed_length)}.",
    accept: "Yes, I've seen {name}",
  ) {
    await Server.walks.mark_found(id)
    toasts.show("{name} is back on the waiting list. Thank you!", kind: :success)
  }
}
