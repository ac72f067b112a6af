// The rules for people's names and clearances, and for the staff's notes about them.
import server/saved_state { Tx }
import ./calendar { to_minute }
import ./state { State, is_by_staff }

pub fn check_names(before: State, after: State, edit tx: Tx) {
  is_staff = is_by_staff(tx)

  only_own_name = after.names.all_changes(before.names, (id, _, _) => id == tx.user_id)
  tx.guard_rule("only staff can set someone else's name", only_own_name or is_staff)

  walkers_stay = after.names.all_changes(before.names, (id, _, name) => {
    name is not none or not after.has_outings(id)
  })

  kept_walkers = tx.keeps_rule("a walker in the log keeps their name", walkers_stay)
  proved require kept_walkers

  names_stay = after.names.all_changes(before.names, (id, _, name) => {
    name is not none or not after.sign_ups.has(id)
  })

  kept_names = tx.keeps_rule("someone on the rota keeps their name", names_stay)
  proved require kept_names
}

// Past walks and shifts are judged by these, so even staff can only change one from this minute on.
pub fn check_clearances(before: State, after: State, edit tx: Tx) {
  (is_staff, minute) = (is_by_staff(tx), to_minute(tx.now))

  only_staff_clear = after.clearances.all_changes(before.clearances, (_, _, _) => is_staff)
  kept_clearances = tx.keeps_rule("only staff change a clearance", only_staff_clear)
  proved require kept_clearances

  clearances_follow = after.clearances.all_changes(before.clearances, (id, _, _) => {
    before.is_made_up(id) or keeps_clearance(before, after, id, tx.user_id, minute)
  })

  kept_past_clearances = tx.keeps_rule("a clearance's past is never rewritten", clearances_follow)
  proved require kept_past_clearances
}

// A clearance goes when an invitation is withdrawn, if no walk depends on it.
fn keeps_clearance(before: State, after: State, id: Str, by: Str, minute: Moment) -> Bool {
  history = after.clearances.get(id) else return not after.has_outings(id)
  history.follows(before.clearance_of(id), by, minute)
}

pub fn check_notes(before: State, after: State, edit tx: Tx) {
  is_staff = is_by_staff(tx)

  only_staff_note = after.notes.all_changes(before.notes, (_, _, _) => is_staff)
  kept_notes = tx.keeps_rule("only staff write or delete a note", only_staff_note)
  proved require kept_notes
}
