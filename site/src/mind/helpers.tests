import ../point { Point, at }
import ../senses { Cord, Pulls, Tug, part_count, slack }
import ./memory { Memories }

pub fn pulling(cord: Cord, pull: Int) -> Pulls {
  var pulls = slack
  pulls[Int(cord)] = pull
  pulls
}

// A tug of one string, in which the hand was seen at `x` and nothing else moved.
pub fn hand_tug(cord: Cord, pull: Int, x: F64) -> Tug {
  Tug { pulls: pulling(cord, pull), seen: [at(x, 0.0), Point {}, Point {}, Point {}] }
}

pub fn remembering(tugs: [Tug]) -> Memories {
  var memories = Memories()
  for tug in tugs { memories.remember(tug) }
  memories
}
