// All that passes between the puppet's mind and its body: pulls go one way, and what it sees and
// feels comes back. The files in mind/ import this, and nothing from body/.
import json { Json }
import ./point { Point }

pub const cord_count = 8

// The strings, from left to right along the control bar.
pub table Cord | label: Str | color: Literal {
  red          | "Red"      | "#ff6b5e"
  orange       | "Orange"   | "#ffa14a"
  yellow       | "Yellow"   | "#ffe066"
  green        | "Green"    | "#7fdc7a"
  teal         | "Teal"     | "#45d6cf"
  blue         | "Blue"     | "#6aa9ff"
  violet       | "Violet"   | "#b894ff"
  pink         | "Pink"     | "#ff94cf"
}

// How far a string is drawn in, as a percentage.
pub type Pull = Int where 0 <= it <= 100

// A pull for each string, in the order of Cord.
pub type Pulls = [Pull; cord_count]

pub const slack: Pulls = [0; cord_count]

pub fn effort(pulls: Pulls) -> Int { pulls.sum(pull => Int(pull)) }

// For each string, whether it won't budge. The puppet feels this as it tugs, but not the reason.
pub type Stuck = [Bool; cord_count]

pub const all_free: Stuck = [false; cord_count]

pub const part_count = 4

// The parts that the puppet watches. Each is at the tip of a limb.
pub table Part | label: Str   | limb: Str   | color: Literal {
  hand         | "hand"       | "arm"       | "#ffd479"
  nose         | "nose"       | "body"      | "#ff9fb2"
  front_foot   | "front foot" | "front leg" | "#86e3c3"
  back_foot    | "back foot"  | "back leg"  | "#9dbcff"
}

pub Part is Json

// Where each part was seen, in the order of Part.
pub type Sight = [Point; part_count]

// One thing that the puppet tried, and what it saw and felt happen.
pub data Tug { pulls: Pulls, seen: Sight, stuck: Stuck = all_free }
pub Tug is Json

pub fn Tug.place(self, part: Part) -> Point { @seen[Int(part)] }
