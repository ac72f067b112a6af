// The words at the top of the front page.
import locale
import ../../src/cards { Card }
import ../../src/week { Line, Week }
import ./times

// The figure that a line is ranked by: this week, the dog's clock, and before, its worst stretch.
pub fn figure(week: Week, line: Line) -> Duration? {
  if week.axis.now is none { return line.band.worst?.length }
  if line.dog.status is :waiting(length) { length } else { none }
}

pub fn headline(week: Week) -> Text {
  longest = week.lines.filter_map(line => figure(week, line)).max()
    else return "No dog is waiting in a kennel"
  names = week.lines.filter(line => figure(week, line) == longest).map(line => copy line.dog.name)
  verb = if week.axis.now is none {
    "waited"
  } else if names.size == 1 {
    "has waited"
  } else {
    "have waited"
  }

  length = times.in_words(longest).replace(" ", "\u{a0}")  // A line never breaks inside this.
  "{list_of(names)} {verb} longest: {length} without leaving the kennel"
}

fn list_of(names: List<Text>) -> Text {
  if names.size <= 3 { locale.list(names) } else { "{names[0]} and {names.size - 1} others" }
}

pub fn standfirst(week: Week) -> Text {
  first = week.lines.first() else return ""
  sentences = [last_out(week, first.dog), over_a_day(week), favorite(week)]
  sentences.filter_map(sentence => sentence).join(" ")
}

fn last_out(week: Week, dog: Card) -> Text? {
  if week.axis.now is none or dog.status is not :waiting(_) { return none }
  rest = if dog.is_resting { ", and is on kennel rest" } else { "" }
  last = dog.last else return "{dog.name} hasn't been out since arriving{rest}."
  caveat = times.end_caveat(last.is_end_assumed)
  "{dog.name} was last out on {times.day(last.back.date)}{caveat}, with {last.walker}{rest}."
}

fn over_a_day(week: Week) -> Text? {
  is_past = week.axis.now is none
  dogs = week.lines.count(line => is_past or line.dog.status is not :left)
  count = week.lines.count(line => (figure(week, line) else 0s) >= 24h)
  verb = if is_past {
    "waited"
  } else if count == 1 {
    "has been waiting"
  } else {
    "have been waiting"
  }

  if count == 0 { return none }
  "{count} of {dogs.with_noun("dog", "dogs")} {verb} a day or more."
}

fn favorite(week: Week) -> Text? {
  most = try week.lines.map(line => line.band.cuts.size).max()
  names = week.lines.filter(line => line.band.cuts.size == most).map(line => copy line.dog.name)
  if most < 2 or names.size == week.lines.size { return none }
  "{list_of(names)} went out most, {most} times in the week."
}
