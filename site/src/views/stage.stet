// The stage, which is two canvases: the theater behind, and all that moves in front.
import browser
import ../paint/scene { paint_scene }
import ../paint/theater { height, paint_theater, sharpness, width }
import ../state

// A hidden tab gets no frames, so a long gap counts as a short one.
const longest_frame_ms = 250.0

fn animate(canvas: HTMLCanvasElement) {
  pen = canvas.get_context("2d") else return
  var last_frame = await Window.next_frame()
  loop {
    now = await Window.next_frame()
    state.pass_time(min(now - last_frame, longest_frame_ms) / 1000.0)
    last_frame = now
    paint_scene(pen, state.nursery, state.motion, now / 1000.0)
  }
}

pub view Stage() {
  <div class="stage">
    <canvas
      aria-hidden="true"
      width={width * sharpness}
      height={height * sharpness}
      on.mount={if element.get_context("2d") is some(pen) { paint_theater(pen) }}
    ></canvas>
    <canvas
      id="scene"
      role="img"
      aria-label="Pip, a wooden marionette, holding up its own control bar on a stage"
      width={width * sharpness}
      height={height * sharpness}
      on.mount={await animate(element)}
    ></canvas>
  </div>
}
