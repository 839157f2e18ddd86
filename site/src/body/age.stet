import json { Json }

// The `size` is a share of the grown-up's. `clumsiness` is how much a tug sets the joints swaying.
// `lessons` is how many different gestures it has to do at that age, before it moves on.
pub table Age | label: Str  | size: F64 | clumsiness: F64 | lessons: Int {
  newborn     | "Newborn"   | 0.76      | 0.075           | 2
  toddler     | "Toddler"   | 0.84      | 0.06            | 3
  youngster   | "Youngster" | 0.92      | 0.045           | 4
  trouper     | "Trouper"   | 1.0       | 0.025           | 5
}

pub Age is Json

pub table next_age(age: Age) -> Age? {
  :newborn   => :toddler
  :toddler   => :youngster
  :youngster => :trouper
  :trouper   => none
}
