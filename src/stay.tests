import ./dog { Handling }
import ./history { History }
import ./outing { Correction, Return }
import ./stretches { Stretch, stretches }

fn minute(count: Int) -> Moment { Moment.epoch() + 1m * count }

fn entry(out: Int, back: Int?) -> Entry {
  Entry {
    out_at: minute(out),
    back: back.map(at => Return { at: minute(at), mood: :fine, note: "" }),
  }
}

// The dog arrives at minute 0.
fn stay_with(outings: [Outing], left: Int? = none) -> Stay {
  handling = History { first: Handling { level: :green } }
  dog = Dog {
    name: "Rex",
    kennel: "A1",
    advice: "",
    handling,
    arrived_at: minute(0),
    left_at: left.map(minute),
  }

  Stay("rex", dog, outings.map(outing => (Text("id"), copy outing)))
}

fn outing(original: Entry, corrected: [Entry?] = []) -> Outing {
  corrections =
    corrected.map(it => Correction { by: "ann", at: minute(99), reason: "A slip", entry: it })
  Outing {
    dog_id: "rex",
    walker_id: "ann",
    logged_by: "ann",
    logged_at: minute(0),
    original,
    corrections,
  }
}

fn spans(stay: Stay, until: Int) -> List<(Int, Int)> {
  stretches(stay, minute(until)).map(it => (it.from.ms() / 60_000, it.to.ms() / 60_000))
}

test "stretches run between outings, whatever order those were logged in" {
  stay = stay_with([outing(entry(50, 60)), outing(entry(10, 20)), outing(entry(20, 25))])
  expect spans(stay, 100) == [(0, 10), (25, 50), (60, 100)]
  expect spans(stay, 55) == [(0, 10), (25, 50)]
  expect spans(stay, 40) == [(0, 10), (25, 40)]
  expect stay.waiting_since() == minute(60)
}

test "an outing that ends in the minute that it began still restarts the clock" {
  stay = stay_with([outing(entry(30, 30)), outing(entry(30, 30)), outing(entry(0, 0))])
  expect spans(stay, 100) == [(0, 30), (30, 100)]
  expect spans(stay, 30) == [(0, 30)]
  expect stay.waiting_since() == minute(30)
}

test "only an outing's last correction counts" {
  moved = outing(entry(10, 20), [entry(70, 80), entry(30, 40)])
  struck = outing(entry(50, 60), [none])
  expect spans(stay_with([moved, struck]), 100) == [(0, 30), (40, 100)]
  expect stay_with([moved, struck]).waiting_since() == minute(40)
}

test "a dog that's out, or has left, has no clock" {
  out = stay_with([outing(entry(30, none)), outing(entry(30, 30))])
  expect spans(out, 100) == [(0, 30)] and out.waiting_since() is none
  expect spans(stay_with([], left: 70), 100) == [(0, 70)]
  expect stay_with([], left: 70).waiting_since() is none
  expect stay_with([]).waiting_since() == minute(0)
}
