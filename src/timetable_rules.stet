// The rules for when shifts run: the shelter's time zone, and its timetable.
import server/saved_state { Tx }
import ./shift { history_key }
import ./state { State, is_by_staff }

pub fn check_time_zone(before: State, after: State, edit tx: Tx) {
  is_staff = is_by_staff(tx)

  may_set_zone = is_staff or after.time_zone == before.time_zone
  kept_zone = tx.keeps_rule("only staff change the time zone", may_set_zone)
  proved require kept_zone

  same_clock = after.clock_reached == before.clock_reached
    and (after.time_zone == before.time_zone or before.is_brand_new())
  goes_forward = same_clock or (is_staff and after.clock_reached == before.furthest_clock(tx.now))
  kept_clock = tx.keeps_rule("a new time zone reopens no shift", goes_forward)
  proved require kept_clock
}

pub fn check_timetable(before: State, after: State, edit tx: Tx) {
  is_staff = is_by_staff(tx)

  only_staff_plan = after.timetable.all_changes(before.timetable, (_, _, _) => is_staff)
  kept_timetable = tx.keeps_rule("only staff change the timetable", only_staff_plan)
  proved require kept_timetable

  plans_follow = after.timetable.all_changes(before.timetable, (weekday, _, _) => {
    // Only a brand-new shelter's first zone can make this earlier than it was before the change.
    since = history_key(after.first_unbegun_date(tx.now))
    after.plans_of(weekday).follows(before.plans_of(weekday), tx.user_id, since)
  })

  kept_past_plans = tx.keeps_rule("the timetable only changes from tomorrow", plans_follow)
  proved require kept_past_plans
}
