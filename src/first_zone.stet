// A brand-new shelter's first time zone. UTC was only a stand-in until then, so this is the one
// time that the clock really goes back, and whatever was saved by UTC's clock has to go back with
// it.
import time { Date }
import server/backend { Tx }
import ./closure { Closure }
import ./history { Change }
import ./places { Begun }
import ./rota_rules { keeps_closed_shifts_empty, keeps_rota_in_step }
import ./shift { history_key }
import ./state { State }

pub fn adopt(edit db: State, tx: Tx, zone_name: Str) {
  proved require db.is_brand_new()
  claim identical(db, State {
    ..old db,
    time_zone: db.time_zone,
    timetable: db.timetable,
    closures: db.closures,
  })

  claim keeps_rota_in_step(old db, db, tx.now) and keeps_closed_shifts_empty(old db, db)

  db.time_zone = zone_name
  bring_timetable_forward(edit db, db.first_unbegun_date(tx.now), tx.user_id)
  release_unbegun_shifts(edit db, db.begun(tx.now))
}

// A change that was waiting for a later date counts from tomorrow.
fn bring_timetable_forward(edit db: State, tomorrow: Date, by: Str) {
  claim identical(db, State { ..old db, timetable: db.timetable })
  claim every weekday: Int {
    db.plans_of(weekday).follows(old db.plans_of(weekday), by, history_key(tomorrow))
  }

  claim every weekday in 1..=7 {
    plans = db.plans_of(weekday)
    identical(plans.latest(), old db.plans_of(weekday).latest()) and every moment: Moment {
      if history_key(tomorrow) <= moment { identical(plans.at(moment), plans.latest()) }
    }
  }

  since = history_key(tomorrow)
  for weekday in 1..=7 {
    var history = db.plans_of(weekday)
    if history.changes.all(change => change.since <= since) { continue }
    history.changes.push(Change { since, by, value: history.latest() })
    db.timetable.put(weekday, history)
  }
}

// A shift that was left as it was, when its date was closed or reopened, may not have begun after
// all. It then follows its date again.
fn release_unbegun_shifts(edit db: State, begun: Begun) {
  claim identical(db, State { ..old db, closures: db.closures })
  claim every date: Date {
    identical(db.closure_on(date), only_begun(old db.closure_on(date), begun, date))
  }

  dates = db.closures.all().keys()
  spec start = db
  for done, date in dates {
    invariant every it: Date {
      was = start.closure_on(it)
      identical(
        db.closure_on(it),
        if dates[..done].has(it) { only_begun(was, begun, it) } else { was },
      )
    }

    db.closures.put(date, only_begun(db.closure_on(date), begun, date))
  }
}

fn only_begun(closure: Closure, begun: Begun, date: Date) -> Closure {
  claim result.reason == closure.reason
  claim every shift_id: Text {
    result.reason_for(shift_id)
      == if begun.has(shift_id, date.day_number()) {
        closure.reason_for(shift_id)
      } else {
        closure.reason
      }
  }

  unchanged = closure.unchanged.filter(it => begun.has(it.shift_id, date.day_number()))
  Closure { ..closure, unchanged }
}
