// The form that logs a dog back, with how it went.
import widgets/toasts
import ../../share/moods { Mood }
import ../../src/walks

pub view ReturnForm(id: Text, name: Text) {
  <form
    on.submit={
      await Server.walks.bring_back(id, form)
      toasts.show("{name} is back in the kennel. Thank you!", kind: :success)
    }
  >
    <fieldset name="mood" class="choices">
      <legend>"How did it go?"</legend>
      for mood in Mood.all {
        <label><input type="radio" name="mood" value={mood.name} required/> {mood.label}</label>
      }
    </fieldset>
    <label>
      "Note for the next walker" <textarea name="note" placeholder="Optional"></textarea>
    </label>
    <button class="primary big">"Log {name} back"</button>
  </form>
}
