// How hard a dog is to handle. A person's clearance is the highest level that they may take out.

pub table Level | rank: Int | label: Str | meaning: Str {
  green         | 1         | "Green"    | "Easy on the lead"
  amber         | 2         | "Amber"    | "Shy, strong or jumpy"
  red           | 3         | "Red"      | "For experienced handlers"
}
