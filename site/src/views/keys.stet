// The keys that move a toy or a mark, on the stage or on a mark's button.
import ../point { Point, at }
import ../state

table arrow_step(key: Str) -> Point? {
  "ArrowLeft"  => at(-12.0, 0.0)
  "ArrowRight" => at(12.0, 0.0)
  "ArrowUp"    => at(0.0, -12.0)
  "ArrowDown"  => at(0.0, 12.0)
  else         => none
}

// With Shift, a mark takes a small step. A toy has none.
fn mark_step(event: KeyEvent) -> Point? {
  step = try arrow_step(event.key)
  if event.shift { step / step.length() } else { step }
}

pub fn press_on_stage(event: KeyEvent) {
  if state.draft is not none { return press_on_draft_mark(event) }
  if state.grip is some(grip) { return press_on_lesson_mark(event, grip.index) }
  press_on_toy(event)
}

fn press_on_toy(event: KeyEvent) {
  place = state.toy_place else return
  step = arrow_step(event.key) else return
  event.prevent_default()
  state.move_toy(place + step)
}

// A draft isn't checked until it's kept, so its mark may go out of reach. One of its marks is
// always chosen, so Escape does nothing.
pub fn press_on_draft_mark(event: KeyEvent) {
  draft = state.draft else return
  step = mark_step(event) else return
  event.prevent_default()
  state.move_draft_mark(draft.beats[draft.chosen].place(1.0) + step)
}

// A lesson's mark is saved at each step, so a step out of reach is refused. A lesson needs no
// chosen mark, so Escape lets go of it.
pub fn press_on_lesson_mark(event: KeyEvent, index: Size) {
  if event.key == "Escape" { return state.release_lesson_mark() }
  step = mark_step(event) else return
  event.prevent_default()

  // A held key would only be refused again, and the search is slow at the very edge.
  if event.repeat and state.grip?.refused is not none { return }
  state.nudge_lesson_mark(index, step)
}
