// The stage, which is two canvases: the theater behind, and all that moves in front. While a mark
// is chosen, a third over them shades where its part could get to.
import browser
import ../life/trick { Beat }
import ../paint/marks { Grip, paint_range }
import ../paint/scene { paint_scene }
import ../paint/theater { height, origin, paint_theater, sharpness, width }
import ../point { Point, at }
import ../state
import ./targets { Target, draft_mark_at, target_at }

// A hidden tab gets no frames, so a long gap counts as a short one.
const longest_frame_ms = 250.0

fn animate(canvas: HTMLCanvasElement) {
  pen = canvas.get_context("2d") else return
  var last_frame = await Window.next_frame()
  loop {
    now = await Window.next_frame()
    state.pass_time(min(now - last_frame, longest_frame_ms) / 1000.0)
    last_frame = now
    shows_thoughts = state.shows_thoughts and not state.nursery.is_performing()
    paint_scene(
      pen,
      state.nursery,
      state.draft,
      state.grip,
      state.motion,
      now / 1000.0,
      shows_thoughts,
    )
  }
}

// The event gives pixels on the screen, and the stage may be drawn at any size.
fn on_stage(event: PointerEvent) -> Point { at(event.x, event.y) * (width / event.width) - origin }

table nudge(key: Str) -> Point? {
  "ArrowLeft"  => at(-12.0, 0.0)
  "ArrowRight" => at(12.0, 0.0)
  "ArrowUp"    => at(0.0, -12.0)
  "ArrowDown"  => at(0.0, 12.0)
  else         => none
}

fn nudge_toy(event: KeyEvent) {
  place = state.toy_place else return
  step = nudge(event.key) else return
  event.prevent_default()
  state.move_toy(place + step)
}

fn mark_step(event: KeyEvent) -> Point? {
  step = try nudge(event.key)
  if event.shift { step / step.length() } else { step }
}

pub fn nudge_draft_mark(event: KeyEvent) {
  draft = state.draft else return
  step = mark_step(event) else return
  event.prevent_default()
  state.move_draft_mark(draft.beats[draft.chosen].place(1.0) + step)
}

pub fn nudge_lesson_mark(event: KeyEvent, index: Size) {
  if event.key == "Escape" { return state.release_lesson_mark() }
  beat = state.lesson_trick?.beats.get(index) else return
  step = mark_step(event) else return
  event.prevent_default()
  if state.grip?.carried is not none { return }

  // A held key would only be refused again, and the search is slow at the very edge.
  if event.repeat and state.grip?.refusal is not none { return }
  state.grip_lesson_mark(index)
  reason = "Pip's {beat.part.label} could never touch mark {index + 1} any {way(beat, step)}."
  state.move_lesson_mark(index, beat.place(1.0) + step, reason)
}

fn way(beat: Beat, step: Point) -> Str {
  if step.y < 0.0 { return "higher" }
  if step.y > 0.0 { return "lower" }
  if step.x * F64(beat.x) < 0.0 { "further in" } else { "further out" }
}

fn press_key(event: KeyEvent) {
  if state.draft is not none { return nudge_draft_mark(event) }
  if state.grip is some(grip) { nudge_lesson_mark(event, grip.index) } else { nudge_toy(event) }
}

// Ends a drag. The mark stays chosen, and is back where it hung unless it's dropped within reach.
fn end_drag(is_dropped: Bool) {
  some(Grip { index, carried: some(beat), .. }) = state.grip else return
  state.grip_lesson_mark(index)
  reason = "Pip's {beat.part.label} could never touch mark {index + 1} there, so it has gone back."
  if is_dropped { state.move_lesson_mark(index, beat.place(1.0), reason) }
}

// A finger or a pen may be about to scroll the page, so it moves nothing until it has tapped,
// unless it comes down on something to drag.
fn may_scroll(event: PointerEvent) -> Bool { event.touch or event.pen }

fn in_window(event: PointerEvent) -> Point { at(event.client_x, event.client_y) }

// A finger may wobble by this many pixels as it taps.
const tap_slop = 10.0

fn is_swiping(event: PointerEvent, start: Point) -> Bool {
  may_scroll(event) and in_window(event).distance(start) > tap_slop
}

// Brings the draft's chosen mark, or else the toy, to a press on the bare stage, and says which.
fn bring_to(event: PointerEvent) -> ignorable Target {
  if state.draft is some(draft) {
    state.move_draft_mark(on_stage(event) / state.motion.size)
    return :draft_mark(draft.chosen, Point {})
  }

  if state.toy_place is none { return :nothing }
  state.move_toy(on_stage(event))
  :toy(Point {})
}

// A pointer that's down, what it came down on, and where that was in the window.
data Press { pointer: Int, target: Target, start: Point }

pub view Stage() {
  var press: Press? = none
  var hovered = Target.nothing
  live age = state.nursery.life.puppet.age
  live chosen_part = if state.grip is some(grip) and state.lesson_trick is some(trick) {
    trick.beats[grip.index].part
  } else {
    state.draft.map(draft => draft.beats[draft.chosen].part)
  }

  live is_draggable = state.draft is not none or state.toy_place is not none

  fn target_of(event: PointerEvent) -> Target {
    if state.draft is some(draft) {
      return draft_mark_at(on_stage(event), draft, state.motion.size)
    }

    target_at(on_stage(event), state.nursery, state.motion, state.grip?.index)
  }

  fn put_down(event: PointerEvent) {
    if event.button != 0 or @press is not none { return }
    var target = target_of(event)
    if target == :nothing and not may_scroll(event) { target = bring_to(event) }
    @press = Press { pointer: event.id, target, start: in_window(event) }
    if target is :lesson_mark(beat, _) { return state.pick_up_lesson_mark(beat) }
    state.release_lesson_mark()
    if target is :draft_mark(beat, _) { state.choose_beat(beat) }
  }

  fn slide(event: PointerEvent) {
    if @press is none { @hovered = target_of(event) }
    held = @press else return
    if held.pointer != event.id { return }
    match held.target {
      :toy(offset) => state.move_toy(on_stage(event) + offset)
      :draft_mark(_, offset) =>
        state.move_draft_mark((on_stage(event) + offset) / state.motion.size)
      :lesson_mark(_, offset) =>
        state.carry_lesson_mark((on_stage(event) + offset) / state.motion.size)

      // A browser doesn't cancel every swipe, such as one that's short.
      :nothing | :reel(_) | :limb(_) => if is_swiping(event, held.start) { @press = none }
    }
  }

  // A reel or a limb acts on release, so that a finger that goes on to scroll does nothing.
  fn lift(event: PointerEvent) {
    ended = @press else return
    if ended.pointer != event.id { return }
    @press = none
    match ended.target {
      :reel(cord) => state.toggle_tie(cord)
      :limb(part) => state.toggle_steady(part)
      :lesson_mark(_, _) => end_drag(true)
      :nothing => if may_scroll(event) { bring_to(event) }
      :toy(_) | :draft_mark(_, _) => {}
    }
  }

  fn interrupt(event: PointerEvent) {
    if @press?.pointer != event.id { return }
    @press = none
    end_drag(false)
  }

  <div class="stage">
    <canvas
      aria-hidden="true"
      width={width * sharpness}
      height={height * sharpness}
      on.mount={if element.get_context("2d") is some(pen) { paint_theater(pen) }}
    ></canvas>
    <canvas
      id="scene"
      role="img"
      aria-label="Pip, a wooden marionette, holding up its own control bar on a stage. The arrow keys move its toy, or the chosen mark of a trick."
      width={width * sharpness}
      height={height * sharpness}
      tabindex="0"
      class.has-toy={@is_draggable}
      class.over-toy={@hovered.can_be_dragged()}
      class.over-puppet={@hovered is :reel(_) | :limb(_)}
      on.mount={await animate(element)}
      on.keydown={press_key(event)}
      on.pointerdown={put_down(event)}
      on.pointermove={slide(event)}
      on.pointerup={lift(event)}
      on.pointercancel={interrupt(event)}
      // The stage can fill a phone's screen, so only a finger that's dragging is kept from
      // scrolling.
      on.touchstart={
        if @press is some(held) and held.target.can_be_dragged() { event.prevent_default() }
      }
    ></canvas>
    if @chosen_part is some(part) {
      <canvas
        key={(part, @age)}
        class="range"
        aria-hidden="true"
        width={width}
        height={height}
        on.mount={if element.get_context("2d") is some(pen) { paint_range(pen, part, @age.size) }}
      ></canvas>
    }
  </div>
}
