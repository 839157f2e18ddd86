// The stage, which is two canvases: the theater behind, and all that moves in front. While a mark
// is chosen, a third over them shades where its part could get to.
import browser
import ../paint/marks { paint_range }
import ../paint/scene { paint_scene }
import ../paint/theater { height, paint_theater, sharpness, width }
import ../state
import ./keys
import ./pointer

// A hidden tab gets no frames, so a long gap counts as a short one.
const longest_frame_ms = 250.0

fn animate(canvas: HTMLCanvasElement) {
  pen = canvas.get_context("2d") else return
  var last_frame = await Window.next_frame()
  loop {
    now = await Window.next_frame()
    state.pass_time(min(now - last_frame, longest_frame_ms) / 1000.0)
    last_frame = now
    shows_thoughts = state.shows_thoughts and not state.nursery.is_performing()
    paint_scene(
      pen,
      state.nursery,
      state.draft,
      state.gripped_mark,
      state.motion,
      now / 1000.0,
      shows_thoughts,
    )
  }
}

pub view Stage() {
  live age = state.nursery.life.puppet.age
  live chosen_part =
    state.gripped_mark?.1.part else state.draft.map(draft => draft.beats[draft.chosen].part)
  live is_draggable = state.draft is not none or state.toy_place is not none

  <div class="stage">
    <canvas
      aria-hidden="true"
      width={width * sharpness}
      height={height * sharpness}
      on.mount={if element.get_context("2d") is some(pen) { paint_theater(pen) }}
    ></canvas>
    <canvas
      id="scene"
      role="img"
      aria-label="Pip, a wooden marionette, holding up its own control bar on a stage. The arrow keys move its toy, or the chosen mark of a trick."
      width={width * sharpness}
      height={height * sharpness}
      tabindex="0"
      class.has-toy={@is_draggable}
      class.over-toy={pointer.hovered.can_be_dragged()}
      class.over-puppet={pointer.hovered is :reel(_) | :limb(_)}
      on.mount={await animate(element)}
      on.keydown={keys.press_on_stage(event)}
      on.pointerdown={pointer.put_down(event)}
      on.pointermove={pointer.slide(event)}
      on.pointerup={pointer.lift(event)}
      on.pointercancel={pointer.interrupt(event)}
      // The stage can fill a phone's screen, so only a finger that's dragging is kept from
      // scrolling.
      on.touchstart={if pointer.is_dragging { event.prevent_default() }}
    ></canvas>
    if @chosen_part is some(part) {
      <canvas
        key={(part, @age)}
        class="range"
        aria-hidden="true"
        width={width}
        height={height}
        on.mount={if element.get_context("2d") is some(pen) { paint_range(pen, part, @age.size) }}
      ></canvas>
    }
  </div>
}
