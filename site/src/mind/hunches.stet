// What the puppet thinks each string does. It fits a straight line through its memories of each
// part, and trusts the recent and undoubted ones most.
import ../point { Point }
import ../senses { Cord, Part, Pulls, cord_count, part_count }
import ./memory { Memory }

// A string that moves a part less than this, when it's pulled all the way, seems to do nothing.
const noticeable = 28.0

// Each tug counts for this share of the one after it.
const fading = 0.985

// This pulls each slope toward zero, so that a string that's hardly been tried gets no credit.
const caution = 0.04

// For each part and each string, how far a full pull seems to move the part.
pub type Hunches { effects: [[F64; cord_count]; part_count] }

pub fn Hunches.new(memories: [Memory]) -> Hunches {
  var effects = [[0.0; cord_count]; part_count]
  for p, part in Part.all {
    for c, slope in slopes(memories, part) { effects[p][c] = slope.length() }
  }

  Hunches { effects }
}

pub fn Hunches.effect(self, cord: Cord, part: Part) -> F64 { @effects[Int(part)][Int(cord)] }

// The part that a string seems to move most, if it seems to move any.
pub fn Hunches.part_moved_by(self, cord: Cord) -> Part? {
  part = try Part.all.max_by(part => @effect(cord, part))
  if @effect(cord, part) < noticeable { none } else { part }
}

// How far a part might move if the pulls changed from one set to another.
pub fn Hunches.shift(self, part: Part, from: Pulls, to: Pulls) -> F64 {
  var total = 0.0
  for i, effect in @effects[Int(part)] { total += effect * F64((Int(to[i]) - from[i]).abs()) }
  total / 100.0
}

// The line has a term for each string, and a last one for where the part rests.
const term_count = cord_count + 1

// The normal equations of a weighted least-squares fit.
data Equations { left: [[F64; term_count]; term_count], right: [Point; term_count] }

fn equations(memories: [Memory], part: Part) -> Equations {
  var left = [[0.0; term_count]; term_count], right = [Point {}; term_count], freshness = 1.0
  for memory in reverse memories {
    weight = freshness / (1.0 + memory.doubt(part) / 25.0).powi(3)
    var terms = [1.0; term_count]
    for i, pull in memory.tug.pulls { terms[i] = F64(pull) / 100.0 }
    for row, term in terms {
      right[row] += memory.tug.place(part) * (weight * term)
      for column, other in terms { left[row][column] += weight * term * other }
    }

    freshness *= fading
  }

  for i in 0..cord_count { left[i][i] += caution }
  left[cord_count][cord_count] += 1e-9
  Equations { left, right }
}

// Solves by Gauss-Jordan elimination. The matrix is positive definite, so no pivot is zero.
fn slopes(memories: [Memory], part: Part) -> List<Point> {
  var system = equations(memories, part)
  for pivot in 0..term_count {
    for row in 0..term_count {
      if row == pivot { continue }
      factor = system.left[row][pivot] / system.left[pivot][pivot]
      for column in 0..term_count {
        system.left[row][column] -= factor * system.left[pivot][column]
      }

      system.right[row] -= system.right[pivot] * factor
    }
  }

  List.filled_by(cord_count, i => system.right[i] / system.left[i][i])
}
