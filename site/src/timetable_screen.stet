// Where staff set each weekday's shifts.
import calls
import editing { Draft }
import icons { Icon }
import locale
import widgets/dialog
import ../../share/shifts { most_shifts }
import ../../src/timetable { Details, Listed }
import ./layout { Field, Shell }
import ./times

view TimetableScreen() at "/timetable" in Shell {
  live current = await Server.timetable.current()
  var adding_to: Int? = none
  var edited_id: Text? = none

  <title>"Timetable"</title>
  <hgroup>
    <h1>"Timetable"</h1>
    <p>"These are the shifts from {times.day(@current.since)}. A change never affects today."</p>
  </hgroup>
  <div class="shifts-by-day">
    for weekday in 1..=7 {
      <Weekday
        name={locale.weekday_name(weekday)}
        shifts={@current.shifts.filter(shift => shift.weekday == weekday)}
        on.add={@adding_to = weekday}
        on.edit={@edited_id = value}
      />
    }
  </div>

  if @adding_to is some(weekday) {
    <NewShiftDialog weekday={weekday} on.close={@adding_to = none}/>
  }
  if @current.shifts.first_where(shift => shift.id == @edited_id) is some(shift) {
    <EditShiftDialog shift={shift} on.close={@edited_id = none}/>
  }
}

view Weekday(name: Text, shifts: List<Listed>, on.add, on.edit: Text) {
  <section class="day">
    <header>
      <h2>{name}</h2>
      if shifts.size < most_shifts {
        <button class="ghost small" aria-label="Add a {name} shift" on.click={on.add()}>
          <Icon name={icons.plus}/>"Add a shift"
        </button>
      }
    </header>
    if shifts.is_empty() { <p class="muted">"No shifts"</p> }
    <ul class="list">
      for shift in shifts {
        <li>
          <div>{shift.details.name} <small>{times.hours(shift.hours)}</small></div>
          <button class="small" aria-label="Edit {title_of(shift)}" on.click={on.edit(shift.id)}>
            "Edit"
          </button>
        </li>
      }
    </ul>
  </section>
}

fn title_of(shift: Listed) -> Text {
  "{locale.weekday_name(shift.weekday)}'s {shift.details.name}"
}

view NewShiftDialog(weekday: Int, on.close) {
  var draft = Draft<Details>.blank()

  <dialog.Dialog aria-label="Add a shift" on.close={on.close()}>
    <form
      edits={edit @draft}
      key={weekday}
      on.submit={
        _ = await Server.timetable.add(weekday, form)
        on.close()
      }
    >
      <h2>"Add a {locale.weekday_name(weekday)} shift"</h2>
      <ShiftFields shift={edit @draft}/>
      <footer>
        <button type="button" on.click={on.close()}>"Cancel"</button>
        <button class="primary">"Add"</button>
      </footer>
    </form>
  </dialog.Dialog>
}

view EditShiftDialog(shift: Listed, on.close) {
  var draft = Draft.of(shift.details)
  live decision = calls.deciding_on(shift)

  <dialog.Dialog aria-label="Edit a shift" on.close={on.close()}>
    <form
      edits={edit @draft}
      key={shift.id}
      on.submit={
        await Server.timetable.update(shift.weekday, shift.id, form)
        on.close()
      }
    >
      <h2>"Edit {title_of(shift)}"</h2>
      <ShiftFields shift={edit @draft}/>
      <footer>
        <button
          type="button"
          class="ghost"
          on.click={
            if await confirm_removal(shift) {
              await Server.timetable.remove(@decision.seen)
              on.close()
            }
          }
        >
          "Remove this shift"
        </button>
        <button type="button" class="end" on.click={on.close()}>"Cancel"</button>
        <button class="primary">"Save"</button>
      </footer>
    </form>
  </dialog.Dialog>
}

fn confirm_removal(shift: Listed) -> Bool {
  places = if shift.signed_up.is_empty() {
    "Nobody has signed up for it after today."
  } else {
    "This cancels the places of {locale.list(shift.signed_up)}, from tomorrow on."
  }

  await dialog.confirm(
    "Remove {title_of(shift)}?",
    detail: "{places} Tomorrow it leaves the report too. That can't be undone.",
    accept: "Remove",
    is_destructive: true,
  )
}

view ShiftFields(edit shift: Draft<Details>) {
  <Field label="Name" value={edit @shift.name} required autocomplete="off"/>
  <div class="pair">
    <Field label="Starts" type="time" value={edit @shift.start} required/>
    <Field label="Ends" type="time" value={edit @shift.end} required/>
  </div>
  <p class="muted">"A shift can end at midnight, but can't run past it."</p>
}
