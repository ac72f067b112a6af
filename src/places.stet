// One person's places on the rota, as they're saved. Each date is its `day_number`.
import time

// They're on this shift each week from `from`, and before `until`. With no `until`, it never ends.
pub data Run { shift_id: Text, from: Int, until: Int? } where @until is not some(end) or @from < end

// A shift comes round once a week, so these seven days hold just this one date of it. Dropping a
// shorter run from a weekly one would leave a piece that starts before its next date, which
// `settled` would then take for a place on a shift that had begun.
pub fn Run.once(shift_id: Str, date: time.Date) -> Run {
  from = Int(date.day_number())
  Run { shift_id, from, until: from + 7 }
}

pub fn Run.onward(shift_id: Str, date: time.Date) -> Run {
  Run { shift_id, from: date.day_number(), until: none }
}

pub fn Run.has(self, shift_id: Str, day: Int) -> Bool {
  @shift_id == shift_id and @from <= day and (@until is not some(end) or day < end)
}

fn Run.part_before(self, day: Int) -> Run? {
  if day <= @from { return none }
  Run { ..self, until: min(@until else day, day) }
}

fn Run.part_from(self, day: Int) -> Run? {
  if @until is some(end) and end <= day { return none }
  Run { ..self, from: max(@from, day) }
}

// Which shifts have begun: every one before `day`, and on that day, those with these ids.
pub data Begun { day: time.DayNumber, shift_ids: List<Text> }

// The shift hasn't begun on this day, or on any later one.
pub fn Begun.first_open(self, shift_id: Str) -> Int {
  if @shift_ids.has(shift_id) { @day + 1 } else { @day }
}

pub fn Begun.has(self, shift_id: Str, day: Int) -> Bool { day < @first_open(shift_id) }

pub data Places { runs: List<Run> = [] }

pub fn Places.has(self, shift_id: Str, day: Int) -> Bool {
  @runs.any(run => run.has(shift_id, day))
}

pub fn Places.is_weekly(self, shift_id: Str) -> Bool {
  @runs.any(run => run.shift_id == shift_id and run.until is none)
}

// Whatever it overlaps is cut away first, so signing up again and again doesn't grow the list.
pub fn Places.adding(self, added: Run) -> Places {
  claim every shift_id: Text, day: Int {
    result.has(shift_id, day) == (@has(shift_id, day) or added.has(shift_id, day))
  }

  Places { runs: @dropping(added).runs + [added] }
}

pub fn Places.dropping(self, dropped: Run) -> Places {
  claim every shift_id: Text, day: Int {
    result.has(shift_id, day) == (@has(shift_id, day) and not dropped.has(shift_id, day))
  }

  claim every begun: Begun {
    if result.has_any_ahead(begun) { @has_any_ahead(begun) }
  }

  earlier = @runs.filter_map(run => {
    if run.shift_id == dropped.shift_id { run.part_before(dropped.from) } else { run }
  })

  later = @runs.filter_map(run => {
    if run.shift_id == dropped.shift_id { run.part_from(try dropped.until) } else { none }
  })

  Places { runs: earlier + later }
}

pub fn Places.dropping_all(self, dropped: [Run]) -> Places {
  claim every shift_id: Text, day: Int {
    result.has(shift_id, day)
      == (@has(shift_id, day) and not dropped.any(run => run.has(shift_id, day)))
  }

  claim every begun: Begun {
    if result.has_any_ahead(begun) { @has_any_ahead(begun) }
  }

  claim every begun: Begun {
    if dropped.all(run => not begun.has(run.shift_id, run.from)) {
      result.has_same_past(self, begun)
    }
  }

  var kept = copy self
  for run in dropped { kept = kept.dropping(run) }
  kept
}

// Just the places from this day on.
pub fn Places.since(self, first: Int) -> Places {
  claim every shift_id: Text, day: Int {
    result.has(shift_id, day) == (@has(shift_id, day) and first <= day)
  }

  Places { runs: @runs.filter_map(run => run.part_from(first)) }
}

// Just the places on shifts that have begun.
pub fn Places.settled(self, begun: Begun) -> Places {
  claim every shift_id: Text, day: Int {
    result.has(shift_id, day) == (@has(shift_id, day) and begun.has(shift_id, day))
  }

  claim not result.has_any_ahead(begun)

  Places { runs: @runs.filter_map(run => run.part_before(begun.first_open(run.shift_id))) }
}

pub fn Places.has_any_ahead(self, begun: Begun) -> Bool {
  @runs.any(run => run.until is not some(end) or begun.first_open(run.shift_id) < end)
}

pub spec fn Places.has_same_past(self, other: Places, begun: Begun) -> Bool {
  every shift_id: Text, day: Int {
    if begun.has(shift_id, day) { @has(shift_id, day) == other.has(shift_id, day) }
  }
}
