// How an outing went.

pub table Mood | label: Str {
  great        | "Great"
  fine         | "Fine"
  nervous      | "Nervous"
  hard         | "Hard going"
}
