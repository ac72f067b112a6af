// A dog, as it's saved.
import ../share/levels { Level }
import ./history { History }

// A form shows the message that follows each `where`.
pub type DogName = Text
  where not it.is_blank() and it.char_count() <= 30, "Enter a name of up to 30 characters."

pub type Kennel = Text
  where not it.is_blank() and it.char_count() <= 10, "Enter a kennel of up to 10 characters."

pub type Remark = Text where it.char_count() <= 500, "Keep this to 500 characters."

// What decides who may take a dog out. Nobody may while it's on kennel rest, as after an operation.
pub data Handling { level: Level, is_resting: Bool = false }

pub data Dog {
  name: DogName,
  kennel: Kennel,
  advice: Remark,  // What a walker should know.
  handling: History<Handling>,
  arrived_at: Moment,
  left_at: Moment? = none,
}
