// One outing: its original entry, and each correction since.
import ../../share/overdue { is_overdue }
import ../../src/corrections { Version }
import ../../src/log { Record, Revision, ShownEntry, ShownFinding }
import ./badges { MoodBadge }
import ./correction_forms { CorrectDialog, StrikeDialog }
import ./forgotten_dog { FoundButton }
import ./layout { Shell }
import ./outings_table { span_of }
import ./return_form { ReturnForm }
import ./times

view OutingScreen(id: Text) at "/log/{id}" in Shell {
  live record = await Server.log.record(id)

  <title>"{@record.dog} with {@record.walker}"</title>
  <div class="stack column">
    <hgroup>
      <p class="kicker">"Outing"</p>
      <h1><a href="/dogs/{@record.dog_id}">{@record.dog}</a> " with {@record.walker}"</h1>
    </hgroup>
    <ol class="revisions">
      <RevisionItem
        revision={@record.original}
        verb="Logged"
        returned_by={@record.returned_by}
        found={@record.found}
        stands={@record.corrections.is_empty()}
      />
      for i, correction in @record.corrections key i {
        <RevisionItem
          revision={correction}
          verb={if correction.entry is none { "Struck out" } else { "Corrected" }}
          stands={i == @record.corrections.size - 1}
        />
      }
    </ol>
    if @record.is_open and @record.standing is some(open) and is_overdue(open.length) {
      <div class="row"><FoundButton id={id} name={@record.dog}/></div>
    }
    if @record.may_change and @record.standing is some(entry) {
      <Actions record={@record} entry={entry}/>
    }
  </div>
}

view Actions(record: Record, entry: ShownEntry) {
  var is_correcting = false
  var is_striking = false
  live version = Version {
    id: record.id,
    is_open: record.is_open,
    corrections: record.corrections.size,
  }

  if record.is_open {
    <div class="card">
      <ReturnForm id={record.id} name={record.dog} length={entry.length} may_correct={true}/>
    </div>
  }
  <div class="row">
    if not record.is_open {
      <button class="primary" on.click={@is_correcting = true}>"Correct"</button>
    }
    <button on.click={@is_striking = true}>"Strike out"</button>
  </div>
  if @is_correcting and entry.telling is some(saved) {
    <CorrectDialog
      id={record.id}
      telling={saved}
      is_end_assumed={entry.is_end_assumed}
      on.close={@is_correcting = false}
    />
  }
  if @is_striking {
    <StrikeDialog version={@version} on.close={@is_striking = false}/>
  }
}

view RevisionItem(
  revision: Revision,
  verb: Str,
  stands: Bool,
  returned_by: Text? = none,
  found: ShownFinding? = none,
) {
  <li class.stands={stands}>
    <p class="muted">
      "{verb} by {revision.by}, {times.day_and_clock(revision.at)}"
      if returned_by is some(name) { ", and logged back by {name}" }
    </p>
    if revision.entry is some(entry) {
      span = span_of(entry, with_day: true)
      <p class="when">
        if stands { {span} } else { <del>{span}</del> }
      </p>
      if entry.telling is some(telling) {
        <p>
          if telling.mood is some(mood) { <MoodBadge mood={mood}/> }
          " {times.short(entry.length)}"
          if not telling.note.is_blank() { <i>" “{telling.note}”"</i> }
        </p>
      }
    } else {
      <p class="when">"This outing doesn't count"</p>
    }
    if found is some(finding) {
      <p>"Found in the kennel by {finding.by}, {times.day_and_clock(finding.at)}"</p>
    }
    if not revision.reason.is_empty() { <p>"Reason: {revision.reason}"</p> }
  </li>
}
