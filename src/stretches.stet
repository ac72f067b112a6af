// Unbroken time in the kennel, which is what the graphic measures.
import ./stay { Stay, Walk }

pub data Stretch { from: Moment, to: Moment }

pub fn Stretch.length(self) -> Duration { @to - @from }

// The dog's stretches in the kennel, from its arrival until `until`, earliest first.
pub fn stretches(stay: Stay, until: Moment) -> List<Stretch> {
  // They cover just the moments when the dog was in the shelter and wasn't out.
  claim every moment: Moment {
    is_in_any(result, moment)
      == (stay.dog.arrived_at <= moment
        and moment < until
        and (stay.dog.left_at is not some(left_at) or moment < left_at)
        and not is_out_at(stay.walks, moment))
  }

  // Nothing but an outing cuts one short, so a long wait is never shown as two lesser ones.
  claim every stretch in result {
    stretch.to == until
      or stretch.to == stay.dog.left_at
      or any walk in stay.walks { walk.entry.out_at == stretch.to }
  }

  // None is empty, and each is over before the next begins, so no time is counted twice.
  claim every stretch in result { stretch.from < stretch.to }
  claim every j in 0..result.size, i in 0..j { result[i].to <= result[j].from }

  // Any outing restarts the clock, even one that ends in the minute that it began.
  claim every stretch in result, walk in stay.walks {
    not (stretch.from < walk.entry.out_at < stretch.to)
  }

  end = min(until, stay.dog.left_at else until)
  var found = List<Stretch>(), from = stay.dog.arrived_at
  for done, walk in stay.walks {
    invariant from >= stay.dog.arrived_at
    invariant every moment: Moment {
      is_in_any(found, moment)
        == (stay.dog.arrived_at <= moment < min(from, end) and not is_out_at(stay.walks, moment))
    }

    invariant every i in 0..done { stay.walks[i].entry.is_over_by(from) }

    to = min(walk.entry.out_at, end)
    if from < to { found.push(Stretch { from, to }) }
    back = walk.entry.back else return found
    from = max(from, back.at)
  }

  if from < end { found.push(Stretch { from, to: end }) }
  found
}

// The graphic and the headline agree: a waiting dog's last stretch is the time on its clock.
pub proof fn last_stretch_is_the_clock(stay: Stay, now: Moment) {
  claim if stay.waiting_since() is some(since) and since < now {
    stretches(stay, now).last() == Stretch { from: since, to: now }
  }
}

spec fn is_in_any(found: [Stretch], moment: Moment) -> Bool {
  any stretch in found { stretch.from <= moment < stretch.to }
}

spec fn is_out_at(walks: [Walk], moment: Moment) -> Bool {
  any walk in walks {
    walk.entry.out_at <= moment and (walk.entry.back is not some(back) or moment < back.at)
  }
}
