// What the page says about a mark: where it is, and why it didn't move.
import ../life/trick { Beat }
import ../point { Point }
import ../state

pub fn whereabouts(beat: Beat) -> Text {
  across = if beat.x < 0 { "behind" } else { "ahead" }
  "{beat.x.abs()} {across}, {beat.y.abs()} {if beat.y > 0 { "down" } else { "up" }}"
}

pub live move_refusal = if state.gripped_mark is some((index, beat)) {
  state.grip?.refused.map(move => explain(move, index, beat))
} else {
  none
}

fn explain(move: state.Move, index: Size, beat: Beat) -> Text {
  never_touch = "Pip's {beat.part.label} could never touch mark {index + 1}"
  match move {
    :drop => "{never_touch} there, so it has gone back."
    :nudge(step) => "{never_touch} any {way(beat, step)}."
  }
}

fn way(beat: Beat, step: Point) -> Str {
  if step.y < 0.0 { return "higher" }
  if step.y > 0.0 { return "lower" }
  if step.x * F64(beat.x) < 0.0 { "further in" } else { "further out" }
}
