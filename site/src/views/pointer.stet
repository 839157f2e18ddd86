// What a mouse, a finger or a pen does on the stage.
import ../paint/theater { origin, width }
import ../point { Point, at }
import ../state
import ./targets { Target, draft_mark_at, target_at }

// A pointer that's down, what it came down on, and where that was in the window.
data Press { pointer: Int, target: Target, start: Point }

var press: Press? = none
pub var hovered = Target.nothing
pub live is_dragging = @press is some(held) and held.target.can_be_dragged()

// The event gives pixels on the screen, and the stage may be drawn at any size.
fn on_stage(event: PointerEvent) -> Point { at(event.x, event.y) * (width / event.width) - origin }

// A finger or a pen may be about to scroll the page, so it moves nothing until it has tapped,
// unless it comes down on something to drag.
fn may_scroll(event: PointerEvent) -> Bool { event.touch or event.pen }

fn in_window(event: PointerEvent) -> Point { at(event.client_x, event.client_y) }

// A finger may wobble by this many pixels as it taps.
const tap_slop = 10.0

fn is_swiping(event: PointerEvent, start: Point) -> Bool {
  may_scroll(event) and in_window(event).distance(start) > tap_slop
}

// Brings the draft's chosen mark, or else the toy, to a press on the bare stage, and says which.
fn bring_to(event: PointerEvent) -> ignorable Target {
  if state.draft is some(draft) {
    state.move_draft_mark(on_stage(event) / state.motion.size)
    return :draft_mark(draft.chosen, Point {})
  }

  if state.toy_place is none { return :nothing }
  state.move_toy(on_stage(event))
  :toy(Point {})
}

fn target_of(event: PointerEvent) -> Target {
  if state.draft is some(draft) {
    return draft_mark_at(on_stage(event), draft, state.motion.size)
  }

  target_at(on_stage(event), state.nursery, state.motion, state.grip?.index)
}

pub fn put_down(event: PointerEvent) {
  if event.button != 0 or @press is not none { return }
  var target = target_of(event)
  if target == :nothing and not may_scroll(event) { target = bring_to(event) }
  @press = Press { pointer: event.id, target, start: in_window(event) }
  if target is :lesson_mark(beat, _) { return state.pick_up_lesson_mark(beat) }
  state.release_lesson_mark()
  if target is :draft_mark(beat, _) { state.choose_beat(beat) }
}

pub fn slide(event: PointerEvent) {
  if @press is none { @hovered = target_of(event) }
  held = @press else return
  if held.pointer != event.id { return }
  match held.target {
    :toy(offset) => state.move_toy(on_stage(event) + offset)
    :draft_mark(_, offset) => state.move_draft_mark((on_stage(event) + offset) / state.motion.size)
    :lesson_mark(_, offset) =>
      state.carry_lesson_mark((on_stage(event) + offset) / state.motion.size)

    // A browser doesn't cancel every swipe, such as one that's short.
    :nothing | :reel(_) | :limb(_) => if is_swiping(event, held.start) { @press = none }
  }
}

// A reel or a limb acts on release, so that a finger that goes on to scroll does nothing.
pub fn lift(event: PointerEvent) {
  ended = @press else return
  if ended.pointer != event.id { return }
  @press = none
  match ended.target {
    :reel(cord) => state.toggle_tie(cord)
    :limb(part) => state.toggle_steady(part)
    :lesson_mark(_, _) => state.end_lesson_drag(true)
    :nothing => if may_scroll(event) { bring_to(event) }
    :toy(_) | :draft_mark(_, _) => {}
  }
}

// A lesson's mark goes back. A toy or a draft's mark has already moved, and stays where it is.
pub fn interrupt(event: PointerEvent) {
  if @press?.pointer != event.id { return }
  @press = none
  state.end_lesson_drag(false)
}
