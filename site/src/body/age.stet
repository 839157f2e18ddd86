import json { Json }

// The `size` is a share of the grown-up's. `clumsiness` is how much a tug sets the joints swaying.
pub table Age | label: Str  | size: F64 | clumsiness: F64 {
  newborn     | "Newborn"   | 0.76      | 0.075
  toddler     | "Toddler"   | 0.84      | 0.06
  youngster   | "Youngster" | 0.92      | 0.045
  trouper     | "Trouper"   | 1.0       | 0.025
}

pub Age is Json

pub table next_age(age: Age) -> Age? {
  :newborn   => :toddler
  :toddler   => :youngster
  :youngster => :trouper
  :trouper   => none
}
