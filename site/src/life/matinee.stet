// A matinee's own copy of the bill, and how each act has gone so far.
import ./act { Act }

// There's a verdict for each act that's over, which is true if it went right.
pub type Matinee { pub readonly acts: List<Act>, pub readonly verdicts: List<Bool> = [] }
  claim @verdicts.size <= @acts.size

pub fn Matinee.new(acts: List<Act>) -> Matinee { Matinee { acts } }

// The first act that has no verdict.
pub fn Matinee.act_due(self) -> Act? { @acts.get(@verdicts.size) }

pub fn Matinee.record(edit self, went_right: Bool) {
  require @verdicts.size < @acts.size

  @verdicts.push(went_right)
}
