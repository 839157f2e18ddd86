// A show or a matinee: its own copy of its acts, and how each has gone so far.
import ./act { Act }
import ./gesture { Gesture }

// There's a verdict for each act that's over, which is true if it went right.
pub type Performance { pub readonly acts: List<Act>, pub readonly verdicts: List<Bool> = [] }
  claim @verdicts.size <= @acts.size

pub fn Performance.new(acts: List<Act>) -> Performance { Performance { acts } }

// A show has every gesture in turn, and ends with the bow.
pub fn show_acts() -> List<Act> {
  [:gesture(:wave), :gesture(:reach), :gesture(:kick), :gesture(:jig), :gesture(:bow)]
}

pub fn Performance.has(self, act: Act) -> Bool { @acts.any(other => other.is_same_as(act)) }

// The first act that has no verdict.
pub fn Performance.act_due(self) -> Act? { @acts.get(@verdicts.size) }

pub fn Performance.record(edit self, went_right: Bool) {
  require @verdicts.size < @acts.size

  @verdicts.push(went_right)
}

pub fn Performance.was_faultless(self) -> Bool { @act_due() is none and not @verdicts.has(false) }

pub fn Performance.fluffed_gestures(self) -> List<Gesture> {
  var fluffed = List<Gesture>()
  for i, went_right in @verdicts {
    if not went_right and @acts[i] is :gesture(gesture) { fluffed.push(gesture) }
  }

  fluffed
}
