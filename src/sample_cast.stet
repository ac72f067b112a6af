// The made-up dogs and volunteers of the sample shelter.
import ../share/levels { Level }
import ../share/moods { Mood }
import ../share/shifts { UsualShift }
import ./dog { DogName, Kennel, Remark }
import ./state { NoteText, UserName }

// `charm` is how likely a walker is to pick the dog. Nobody has picked it in the last
// `missed_hours`.
pub table SampleDog | title: DogName | kennel: Kennel | level: Level | charm: Int | days_here: Int
    | missed_hours: Int {
  biscuit | "Biscuit" | "A1" | :green | 60 | 34 | 0
  waffles | "Waffles" | "A2" | :green | 40 | 26 | 0
  poppy   | "Poppy"   | "A3" | :green | 30 | 19 | 0
  moose   | "Moose"   | "A4" | :amber | 14 | 34 | 0
  olive   | "Olive"   | "A5" | :green | 14 | 33 | 0
  ziggy   | "Ziggy"   | "A6" | :green | 20 | 4  | 0
  hazel   | "Hazel"   | "B1" | :green | 9  | 34 | 0
  tank    | "Tank"    | "B2" | :red   | 14 | 34 | 0
  pepper  | "Pepper"  | "B3" | :amber | 11 | 34 | 0
  otis    | "Otis"    | "B4" | :green | 7  | 34 | 0
  luna    | "Luna"    | "B5" | :amber | 9  | 24 | 0
  scout   | "Scout"   | "B6" | :green | 10 | 12 | 0
  mabel   | "Mabel"   | "C1" | :green | 5  | 34 | 0
  rocco   | "Rocco"   | "C2" | :red   | 9  | 34 | 38
  fern    | "Fern"    | "C3" | :amber | 5  | 30 | 26
  juniper | "Juniper" | "C4" | :amber | 3  | 34 | 66
}

pub table SampleDog.advice(self) -> Remark {
  :biscuit => "A golden mix who loves everyone. Will carry his own lead."
  :waffles => "A corgi. Rolls over at the gate until someone rubs her belly."
  :poppy   => "A spaniel puppy. Keep walks short, and watch what she eats."
  :moose   => "A mastiff, gentle but very strong. Use the front-clip harness."
  :olive   => "A beagle. Let her sniff, and allow extra time."
  :ziggy   => "A terrier, new this week. Happiest with a tennis ball."
  :hazel   => "A quiet Labrador. Likes the creek path."
  :tank    => "Lunges at other dogs. Leave by the side gate, with two leads."
  :pepper  => "A cattle dog who chases bicycles. Stay off the road."
  :otis    => "An old basset. Slow and steady, with no stairs."
  :luna    => "A husky who can back out of a collar. Check the harness twice."
  :scout   => "A collie mix. Knows sit, down and paw."
  :mabel   => "Twelve years old and deaf. Let her see you before you clip on."
  :rocco   => "Guards food and toys. Muzzle trained, so put it on in the kennel."
  :fern    => "A greyhound who freezes at loud noises. Wait, and don't pull."
  :juniper => "The shy one at the end. Crouch side-on, and let her come to you."
}

pub table SampleWalker | full_name: UserName | level: Level {
  maya                 | "Maya Okafor"       | :red
  tom                  | "Tom Lindqvist"     | :red
  ines                 | "Inés Duarte"       | :red
  priya                | "Priya Raman"       | :amber
  jonah                | "Jonah Weiss"       | :amber
  grace                | "Grace Kim"         | :amber
  leo                  | "Leo Martin"        | :green
  hana                 | "Hana Sato"         | :green
  walt                 | "Walt Brennan"      | :green
  dee                  | "Dee Coleman"       | :green
}

// Who usually comes, from Monday, which is 1. Some shifts have nobody for the difficult dogs.
pub table crew(weekday: Int, shift: UsualShift) -> List<SampleWalker> {
  1 or 3 or 5 | :morning   => [:maya, :walt, :priya]
  2 or 4      | :morning   => [:tom, :walt]
  7           | :morning   => [:grace, :leo, :hana]
  _           | :morning   => [:ines, :leo, :hana]
  3           | :afternoon => [:jonah, :dee]
  1 or 5      | :afternoon => [:tom, :dee]
  _           | :afternoon => [:ines, :jonah]
  2 or 4      | :evening   => [:leo, :hana]
  1 or 3      | :evening   => [:ines, :grace]
  _           | :evening   => [:maya, :priya]
}

pub table remarks(mood: Mood) -> List<Remark> {
  :great   => ["Loose lead all the way round.", "Played fetch in the yard.", "Didn't want to come in."]
  :fine    => ["Pulled at first, then settled.", "A quick loop, in the rain.", "Drank plenty after."]
  :nervous => ["Took a while to leave the kennel.", "Spooked by a truck.", "Wouldn't take treats."]
  :hard    => ["Barked at a dog by the gate.", "Grabbed the lead, so we came back early."]
}

pub table SampleWalker.staff_note(self) -> NoteText? {
  :hana  => "Shadowed two Amber walks and did well. Clearing her would help Tuesday and Thursday evenings."
  :jonah => "Very patient with Juniper. Has asked about the Red course."
  :walt  => "Recovering from a shoulder injury, so keep him on Green for now."
  else   => none
}
