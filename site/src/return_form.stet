// The form that logs a dog back, with how it went.
import router
import widgets/toasts
import ../../share/moods { Mood }
import ../../share/overdue { is_overdue }
import ../../src/walks

// Someone who has lost their clearance can end their outing, but can't correct it afterward.
pub view ReturnForm(id: Text, name: Text, length: Duration, may_correct: Bool) {
  <form
    on.submit={
      await Server.walks.bring_back(id, form)
      toasts.show("{name} is back in the kennel. Thank you!", kind: :success)
      if is_overdue(length) and may_correct { router.push("/log/{id}") }
    }
  >
    if is_overdue(length) {
      <p class="alert warning">
        "Did {name} come back earlier? Log it now, and "
        if may_correct { "then correct the time." } else { "ask staff to correct the time." }
      </p>
    }
    <fieldset name="mood" class="choices">
      <legend>"How did it go?"</legend>
      for mood in Mood.all {
        <label><input type="radio" name="mood" value={mood.name} required/> {mood.label}</label>
      }
    </fieldset>
    <label>
      "Note for the next walker" <textarea name="note" placeholder="Optional"></textarea>
    </label>
    <button class="primary big">"Log {name} back"</button>
  </form>
}
