// The people who walk dogs, and what each is cleared for. All of this is for staff.
import calls { Seen }
import zone { LocalTime }
import server/backend { Now, Staff, Tx }
import ../share/levels { Level }
import ./access
import ./account { name_of }
import ./calendar { to_minute }
import ./cancellations
import ./state { State }

pub data Volunteer { key id: Text, name: Text, clearance: Level? }

pub data ClearanceChange { at: LocalTime, by: Text, clearance: Level? }

// The changes are newest first.
pub data VolunteerFile { volunteer: Volunteer, changes: List<ClearanceChange> }

export query list(staff: Staff, db: State) -> List<Volunteer> {
  access.people(db, staff)
    .map((id, name) => Volunteer { id, name, clearance: db.clearance_of(id).latest() })
}

export query file(staff: Staff, db: State, now: Now, id: Text) -> VolunteerFile {
  name = access.person(db, staff, id)
  (history, calendar) = (db.clearance_of(id), db.calendar(now))
  VolunteerFile {
    volunteer: Volunteer { id, name, clearance: history.latest() },
    changes: history.changes.reversed().map(change => ClearanceChange {
      at: calendar.local(change.since),
      by: name_of(db, change.by),
      clearance: change.value,
    }),
  }
}

// Someone who is looking at an old clearance can't undo a colleague's change without knowing.
export mutation set_clearance(
  staff: Staff,
  edit db: State,
  edit tx: Tx,
  seen: Seen<Volunteer>,
  clearance: Level?,
) {
  id = seen.value.id
  name = access.person(db, staff, id)
  var history = db.clearance_of(id)
  seen.check_unchanged(Volunteer { id, name, clearance: history.latest() })
  if clearance is none { cancellations.cancel_ahead(edit db, tx.now, id) }
  history.set(clearance, to_minute(tx.now), tx.user_id)
  db.clearances.put(id, history)
}
