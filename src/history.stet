// A value that staff can change, such as a clearance, with what it was at each earlier time. Past
// outings and shifts are judged by what held then, so today's change doesn't rewrite last week.

pub data Change<T> { since: Moment, by: Text, value: T }

pub data History<T> { first: T, changes: List<Change<T>> = [] }

pub fn History.latest<T: Copy>(self) -> T {
  claim identical(
    result,
    if @changes.is_empty() { @first } else { @changes[@changes.size - 1].value },
  )

  if @changes.last() is some(change) { change.value } else { @first }
}

pub fn History.at<T: Copy>(self, moment: Moment) -> T {
  // The rules and the code both call this, so only these claims would notice a mistake in it.
  claim if @changes.all(change => moment < change.since) { identical(result, @first) }
  claim every i, change in @changes {
    if change.since <= moment and every j in i + 1..@changes.size { moment < @changes[j].since } {
      identical(result, change.value)
    }
  }

  if @changes.last_where(it => it.since <= moment) is some(change) { change.value } else { @first }
}

pub proof fn History.holds_between<T: Copy>(self, from: Moment, to: Moment) {
  require from <= to and every change in @changes { not (from < change.since <= to) }
  claim identical(@at(from), @at(to))
}

// Setting the value that it already has leaves no trace.
pub fn History.set<T: Copy + Equal>(edit self, take value: T, since: Moment, by: Str) {
  claim @latest() == value
  claim @follows(old self, by, since)

  if value != @latest() { @changes.push(Change { since, by, value }) }
}

// Whether this is `earlier` with at most one more change, which `by` made at `now`.
pub fn History.follows<T: Copy + Equal>(self, earlier: History<T>, by: Str, now: Moment) -> Bool {
  // Whatever held at an earlier moment still held then.
  claim if result {
    every moment: Moment {
      if moment < now { @at(moment) == earlier.at(moment) }
    }
  }

  // Leaving it alone, or setting it, always passes.
  claim if identical(self, earlier) { result }
  claim if identical(@first, earlier.first)
      and identical(@changes, earlier.changes + [Change { since: now, by, value: @latest() }]) {
    result
  }

  change = Change { since: now, by, value: @latest() }
  self == earlier or self == History { ..earlier, changes: earlier.changes + [change] }
}

test "a change holds from its own moment until the next one" {
  start = Moment.epoch()
  var level = History { first: 1 }
  level.set(2, start + 1h, "ann")
  level.set(2, start + 2h, "bo")
  level.set(3, start + 3h, "ann")
  expect [59m, 1h, 179m, 3h].map(later => level.at(start + later)) == [1, 2, 2, 3]
  expect level.latest() == 3 and level.changes.size == 2
}
