// How staff close a date on the rota, and reopen it.
import calls
import locale
import time { Date }
import widgets/dialog
import ../../src/closures { Closed, Closing }
import ./layout { Field }
import ./times

pub view CloseButton(date: Date) {
  var is_asking = false

  <button class="ghost small" aria-label="Close {times.day(date)}" on.click={@is_asking = true}>
    "Close"
  </button>
  if @is_asking { <CloseDialog date={date} on.close={@is_asking = false}/> }
}

view CloseDialog(date: Date, on.close) {
  live closing = Server.closures.preview(date)

  if @closing is some(closing) {
    <dialog.Dialog aria-label="Close a date" on.close={on.close()}>
      <CloseForm closing={closing} on.close={on.close()}/>
    </dialog.Dialog>
  }
}

view CloseForm(closing: Closing, on.close) {
  live decision = calls.deciding_on(closing)

  <form
    on.submit={
      await Server.closures.close(@decision.seen, form)
      on.close()
    }
  >
    <h2>"Close {times.day(closing.date)} to volunteers?"</h2>
    <p>{losses(closing)}</p>
    if not closing.staying_open.is_empty() {
      <p class="alert warning">
        "A shift that has begun with someone on it stays open: {locale.list(closing.staying_open)}."
      </p>
    }
    <Field label="Reason" name="reason" required autocomplete="off"/>
    <p class="muted">
      "Everyone who sees the rota sees the reason. A shift that has begun can't be reopened."
    </p>
    <footer>
      <button type="button" on.click={on.close()}>"Cancel"</button>
      <button class="danger">"Close this date"</button>
    </footer>
  </form>
}

fn losses(closing: Closing) -> Text {
  if closing.losing.is_empty() { return "This cancels nobody's place." }
  names = locale.list(closing.losing)
  "This cancels the places of {names} on that date, even if you reopen it. Weekly places carry on in other weeks."
}

pub view ReopenButton(closed: Closed) {
  live decision = calls.deciding_on(closed)

  <button
    class="ghost small"
    aria-label="Reopen {times.day(closed.date)}"
    on.click={await Server.closures.reopen(@decision.seen)}
  >
    "Reopen"
  </button>
}
