// The dialogs in which staff add a dog and edit one.
import calls
import editing { Draft }
import widgets/dialog
import ../../share/levels { Level }
import ../../src/dogs { Details, Profile }
import ./layout { Field }

pub view NewDogDialog(on.close) {
  var draft = Draft<Details>.blank()

  <dialog.Dialog aria-label="Add a dog" on.close={on.close()}>
    <form
      edits={edit @draft}
      key={1}
      on.submit={
        _ = await Server.dogs.add(form)
        on.close()
      }
    >
      <h2>"Add a dog"</h2>
      <DogFields dog={edit @draft}/>
      <footer>
        <button type="button" on.click={on.close()}>"Cancel"</button>
        <button class="primary">"Add"</button>
      </footer>
    </form>
  </dialog.Dialog>
}

pub view EditDogDialog(profile: Profile, on.close) {
  var draft = Draft.of(profile.details)
  live decision = calls.deciding_on(profile)

  <dialog.Dialog aria-label="Edit a dog" on.close={on.close()}>
    <form
      edits={edit @draft}
      key={profile.id}
      on.submit={
        await Server.dogs.update(profile.id, form)
        on.close()
      }
    >
      <h2>"Edit {profile.details.name}"</h2>
      <DogFields dog={edit @draft}/>
      <footer>
        <button
          type="button"
          class="ghost"
          on.click={
            is_leaving = not profile.has_left
            if not is_leaving and not await confirm_never_left(profile.details.name) { return }
            await Server.dogs.set_left(@decision.seen, is_leaving)
            on.close()
          }
        >
          if profile.has_left { "Mark as still here" } else { "Mark as adopted or moved" }
        </button>
        <button type="button" class="end" on.click={on.close()}>"Cancel"</button>
        <button class="primary">"Save"</button>
      </footer>
    </form>
  </dialog.Dialog>
}

// The date that the dog left is forgotten, so marking it as gone again wouldn't undo this.
fn confirm_never_left(name: Text) -> Bool {
  await dialog.confirm(
    "Has {name} been here all along?",
    detail: "All the time since {name} was marked as gone will count as time in the kennel, in the graphic and the report on shifts. That can't be undone. If {name} went away and has come back, add a new dog instead.",
    accept: "{name} never left",
  )
}

view DogFields(edit dog: Draft<Details>) {
  <div class="pair">
    <Field label="Name" value={edit @dog.name} required autocomplete="off"/>
    <Field label="Kennel" value={edit @dog.kennel} required autocomplete="off"/>
  </div>
  <label>
    "Handling level"
    <select value={edit @dog.level}>
      for level in Level.all {
        <option value={level.name}>"{level.label}: {level.meaning}"</option>
      }
    </select>
  </label>
  <label>"Advice for walkers" <textarea value={edit @dog.advice}></textarea></label>
  <label>
    <input type="checkbox" checked={edit @dog.is_resting}/>
    "On kennel rest, so nobody may take it out"
  </label>
}
