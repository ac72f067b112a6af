// Reading the log. Each outing comes with its original entry and every correction.
import time { Date, Seconds }
import zone { LocalTime }
import server/backend { Now, User }
import ./access { Viewer }
import ./account { name_of }
import ./calendar { Calendar, days_after }
import ./corrections { Telling, telling_of }
import ./outing { Entry, Outing }
import ./state { State }

// `telling` is none if the dog hadn't been logged back, and `length` is then the time so far.
pub data ShownEntry { out: LocalTime, length: Seconds, telling: Telling?, is_end_assumed: Bool }

// One step in an outing's history. A strike has no entry, and the original has no reason.
pub data Revision { by: Text, at: LocalTime, reason: Text, entry: ShownEntry? }

pub data ShownFinding { by: Text, at: LocalTime }

pub data Record {
  key id: Text,
  dog_id: Text,
  dog: Text,
  walker: Text,
  standing: ShownEntry?,
  original: Revision,
  returned_by: Text?,  // Who logged the dog back, if that isn't who logged it out.
  found: ShownFinding?,
  corrections: List<Revision>,
  is_open: Bool,
  was_added_later: Bool,
  may_change: Bool,
}

pub data Day { date: Date, today: Date, records: List<Record> }

// The outings that began on a day, or else today, latest first.
export query day(user: User, db: State, now: Now, date: Date?) -> Day {
  (viewer, calendar) = (access.viewer(db, user), db.calendar(now))
  shown = calendar.day_or_today(date)
  (from, to) = (calendar.start_of(shown), calendar.start_of(days_after(shown, 1)))
  outings = access.outings_between(db, viewer, from, to)
  records = outings.reversed().map(((id, outing)) => Record(db, calendar, viewer, id, outing))
  Day { date: shown, today: calendar.today(), records }
}

export query record(user: User, db: State, now: Now, id: Text) -> Record {
  viewer = access.viewer(db, user)
  Record(db, db.calendar(now), viewer, id, access.outing(db, viewer, id))
}

pub fn Record.new(
  db: State,
  calendar: Calendar,
  viewer: Viewer,
  id: Str,
  outing: Outing,
) -> Record {
  // The original stays in view, however many corrections follow it.
  claim if succeeds {
    result.original.by == name_of(db, outing.logged_by)
      and result.original.at == calendar.local(outing.logged_at)
      and tells(calendar, result.original.entry, outing.original)
  }

  // Nobody is shown as the author of a return that someone else logged.
  claim if succeeds and outing.returned_by is some(returner) and returner != outing.logged_by {
    result.returned_by == name_of(db, returner)
  }

  // It says who found the dog and when, even after a correction, and otherwise names no finder.
  claim if succeeds {
    result.found?.by == outing.found.map(it => name_of(db, it.by))
      and result.found?.at == outing.found.map(it => calendar.local(it.at))
  }

  // Each correction is beside it, in order, with who made it, when and why.
  claim if succeeds {
    result.corrections.size == outing.corrections.size
      and every i, correction in outing.corrections {
        result.corrections[i].by == name_of(db, correction.by)
          and result.corrections[i].at == calendar.local(correction.at)
          and result.corrections[i].reason == correction.reason
          and tells(calendar, result.corrections[i].entry, correction.entry)
      }
  }

  Record {
    id,
    dog_id: outing.dog_id,
    dog: access.dog(db, viewer, outing.dog_id).name,
    walker: name_of(db, outing.walker_id),
    standing: outing.standing().map(entry => show(calendar, entry)),
    original: Revision {
      by: name_of(db, outing.logged_by),
      at: calendar.local(outing.logged_at),
      reason: "",
      entry: show(calendar, outing.original),
    },
    returned_by: if outing.returned_by is some(returner) and returner != outing.logged_by {
      name_of(db, returner)
    } else {
      none
    },
    found: outing.found.map(it => ShownFinding {
      by: name_of(db, it.by),
      at: calendar.local(it.at),
    }),
    corrections: outing.corrections.map(correction => Revision {
      by: name_of(db, correction.by),
      at: calendar.local(correction.at),
      reason: correction.reason,
      entry: correction.entry.map(entry => show(calendar, entry)),
    }),
    is_open: outing.is_open(),
    was_added_later: outing.logged_at > outing.original.out_at,
    may_change: access.may_change(db, viewer.id, viewer.is_staff, outing),
  }
}

fn show(calendar: Calendar, entry: Entry) -> ShownEntry {
  ShownEntry {
    out: calendar.local(entry.out_at),
    length: entry.back.map(back => back.at - entry.out_at) else calendar.time_since(entry.out_at),
    telling: telling_of(calendar, entry),
    is_end_assumed: entry.is_end_assumed(),
  }
}

// Whether what's shown has the entry's times, by the shelter's clock, its mood and its note, and
// calls its end assumed just if it is.
spec fn tells(calendar: Calendar, shown: ShownEntry?, entry: Entry?) -> Bool {
  shown?.out == entry.map(it => calendar.local(it.out_at))
    and shown?.telling?.back == (entry?.back).map(it => calendar.local(it.at))
    and shown?.telling?.mood == entry?.back?.mood
    and shown?.telling?.note == entry?.back?.note
    and shown?.is_end_assumed == entry?.is_end_assumed()
}
