// The dialogs that put the log right.
import calls
import editing { Draft }
import time { Date }
import widgets/dialog
import widgets/toasts
import ../../share/moods { Mood }
import ../../src/corrections { Choices, Telling, Version }
import ./layout { Field }

pub view CorrectDialog(id: Text, telling: Telling, is_end_assumed: Bool, on.close) {
  var draft = Draft.of(telling)

  <dialog.Dialog aria-label="Correct this outing" on.close={on.close()}>
    <form
      edits={edit @draft}
      key={id}
      on.submit={
        await Server.corrections.correct(id, form)
        on.close()
      }
    >
      <h2>"Correct this outing"</h2>
      <p class="muted">"The original stays in the log, and the charts follow the new times."</p>
      if is_end_assumed {
        <p class="alert warning">
          "The end is assumed. Check it, since it will be saved as the real one."
        </p>
      }
      <TellingFields telling={edit @draft}/>
      <Field label="Reason" name="reason" required autocomplete="off"/>
      <footer>
        <button type="button" on.click={on.close()}>"Cancel"</button>
        <button class="primary">"Save correction"</button>
      </footer>
    </form>
  </dialog.Dialog>
}

pub view StrikeDialog(version: Version, on.close) {
  live decision = calls.deciding_on(version)

  <dialog.Dialog aria-label="Strike out this outing" on.close={on.close()}>
    <form
      on.submit={
        await Server.corrections.strike(@decision.seen, form)
        on.close()
      }
    >
      <h2>"Strike out this outing?"</h2>
      <p class="muted">"It stays in the log, but the dog's clock runs as if it never happened."</p>
      <Field label="Reason" name="reason" required autocomplete="off"/>
      <footer>
        <button type="button" on.click={on.close()}>"Cancel"</button>
        <button class="danger">"Strike it out"</button>
      </footer>
    </form>
  </dialog.Dialog>
}

// `earlier_day` is none on today's log.
pub view MissedWalkButton(earlier_day: Date?) {
  var choices: Choices? = none

  <button on.click={@choices = await Server.corrections.choices(earlier_day)}>
    "Add a missed walk"
  </button>
  if @choices is some(choices) {
    <MissedWalkDialog choices={choices} on.close={@choices = none}/>
  }
}

view MissedWalkDialog(choices: Choices, on.close) {
  var draft = Draft<Telling>.blank().preset((edit new) => new.set(choices.suggested))

  <dialog.Dialog aria-label="Add a missed walk" on.close={on.close()}>
    <form
      edits={edit @draft}
      key={1}
      on.submit={
        _ = await Server.corrections.add_missed(form)
        toasts.show("The walk has been added.", kind: :success)
        on.close()
      }
    >
      <h2>"Add a missed walk"</h2>
      <div class="pair">
        <label>
          "Which dog"
          <select name="dog_id" required>
            <option value="">"Choose…"</option>
            for dog in choices.dogs { <option value={dog.id}>{dog.name}</option> }
          </select>
        </label>
        if not choices.other_walkers.is_empty() {
          <label>
            "Who walked"
            <select name="walker_id">
              <option value="">"Me"</option>
              for walker in choices.other_walkers {
                <option value={walker.id}>{walker.name}</option>
              }
            </select>
          </label>
        }
      </div>
      <TellingFields telling={edit @draft}/>
      <footer>
        <button type="button" on.click={on.close()}>"Cancel"</button>
        <button class="primary">"Add to the log"</button>
      </footer>
    </form>
  </dialog.Dialog>
}

view TellingFields(edit telling: Draft<Telling>) {
  <Field label="Went out" type="datetime-local" value={edit @telling.out} required/>
  <Field label="Came back" type="datetime-local" value={edit @telling.back} required/>
  <label>
    "How did it go?"
    <select value={edit @telling.mood} required>
      if @telling.mood.text().is_empty() { <option value="">"Choose…"</option> }
      for mood in Mood.all { <option value={mood.name}>{mood.label}</option> }
    </select>
  </label>
  <label>"Note for the next walker" <textarea value={edit @telling.note}></textarea></label>
}
