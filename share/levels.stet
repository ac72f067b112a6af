// How hard a dog is to handle. A person's clearance is the highest level that they may take out.

pub table Level | rank: Int | label: Str | meaning: Str {
  green         | 1         | "Green"    | "Easy on the lead"
  amber         | 2         | "Amber"    | "Shy, strong or jumpy"
  red           | 3         | "Red"      | "For experienced handlers"
}

// Whether someone with this clearance may handle a dog at this level.
pub fn covers(clearance: Level?, level: Level) -> Bool {
  // Callers and their claims both rely on this, so the whole table is spelled out here.
  claim result == match level {
    :green => clearance is not none
    :amber => clearance is some(:amber | :red)
    :red => clearance is some(:red)
  }

  clearance is some(highest) and highest.rank >= level.rank
}
