// What the puppet thinks each string does. It fits a straight line through its memories of each
// part, and trusts the recent and undoubted ones most.
import ../point { Point }
import ../senses { Cord, Part, Pulls, cord_count, part_count }
import ./memory { Memory }

// A string that moves a part less than this, when it's pulled all the way, seems to do nothing.
const noticeable = 28.0

// Each tug counts for this share of the one after it.
const fading = 0.985

// This pulls each slope toward zero, so that a string that's hardly been tried gets no credit.
const caution = 0.04

// For each string, `effects` has how far a full pull seems to move a part. `scatter` is how much
// the part usually strays from where those would put it.
data Fit { effects: [F64; cord_count] = [0.0; cord_count], scatter: F64 = 0.0 }

// There's a fit for each part.
pub type Hunches { fits: [Fit; part_count] }

pub fn Hunches.new(memories: [Memory]) -> Hunches {
  var fits = [Fit {}; part_count]
  for i, part in Part.all { fits[i] = fit(memories, part) }
  Hunches { fits }
}

pub fn Hunches.effect(self, cord: Cord, part: Part) -> F64 { @fits[Int(part)].effects[Int(cord)] }

// The part that a string moves most clearly, if it seems to move any. A part that's been flailing
// about seems to answer to every string, so its scatter counts against it.
pub fn Hunches.part_moved_by(self, cord: Cord) -> Part? {
  moved = Part.all.filter(part => {
    @effect(cord, part) >= max(noticeable, 2.5 * @fits[Int(part)].scatter)
  })

  moved.max_by(part => @effect(cord, part) / (4.0 + @fits[Int(part)].scatter))
}

// How far a part might move if the pulls changed from one set to another.
pub fn Hunches.shift(self, part: Part, from: Pulls, to: Pulls) -> F64 {
  var total = 0.0
  for i, effect in @fits[Int(part)].effects { total += effect * F64((Int(to[i]) - from[i]).abs()) }
  total / 100.0
}

// The line has a term for each string, and a last one for where the part rests.
const term_count = cord_count + 1

data Sample { terms: [F64; term_count], place: Point, weight: F64 }

// Later tugs have nothing to say about a string that was stuck in them. So each string has a
// freshness that fades only while it's free, and a memory is as fresh as any string that it pulled.
fn samples_of(memories: [Memory], part: Part) -> List<Sample> {
  var samples = List<Sample>(), freshness = 1.0, cord_freshness = [1.0; cord_count]
  for memory in reverse memories {
    var terms = [1.0; term_count], freshest = freshness
    for i, pull in memory.tug.pulls {
      terms[i] = F64(pull) / 100.0
      if pull > 0 { freshest = max(freshest, cord_freshness[i]) }
      if not memory.tug.stuck[i] { cord_freshness[i] *= fading }
    }

    weight = freshest / (1.0 + memory.doubt(part) / 25.0).powi(3)
    samples.push(Sample { terms, place: memory.tug.place(part), weight })
    freshness *= fading
  }

  samples
}

fn fit(memories: [Memory], part: Part) -> Fit {
  samples = samples_of(memories, part)
  slopes = least_squares(samples)
  var effects = [0.0; cord_count], squares = 0.0, weights = 1e-9
  for i in 0..cord_count { effects[i] = slopes[i].length() }
  for sample in samples {
    var fitted = Point {}
    for i, term in sample.terms { fitted += slopes[i] * term }
    squares += sample.weight * fitted.distance(sample.place).powi(2)
    weights += sample.weight
  }

  Fit { effects, scatter: (squares / weights).sqrt() }
}

// Solves the normal equations by elimination. Their matrix is positive definite, so no pivot is 0.
fn least_squares(samples: [Sample]) -> List<Point> {
  var left = [[0.0; term_count]; term_count], right = [Point {}; term_count]
  for i in 0..term_count {
    left[i][i] = if i < cord_count { caution } else { 1e-9 }
  }

  for sample in samples {
    for row, term in sample.terms {
      right[row] += sample.place * (sample.weight * term)
      for column, other in sample.terms { left[row][column] += sample.weight * term * other }
    }
  }

  for pivot in 0..term_count {
    for row in 0..term_count {
      if row == pivot { continue }
      factor = left[row][pivot] / left[pivot][pivot]
      for column in 0..term_count { left[row][column] -= factor * left[pivot][column] }
      right[row] -= right[pivot] * factor
    }
  }

  List.filled_by(term_count, i => right[i] / left[i][i])
}
