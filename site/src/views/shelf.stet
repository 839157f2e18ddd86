// The toy shelf.
import browser
import ../life/gesture { Gesture }
import ../paint/brush { placed }
import ../paint/toys { paint_toy }
import ../point { at }
import ../state

fn paint_icon(canvas: HTMLCanvasElement, gesture: Gesture) {
  pen = canvas.get_context("2d") else return
  placed(pen, at(52.0, 52.0), 0.0, 2.0, () => paint_toy(pen, gesture, 0.0))
}

pub view Shelf() {
  <div class="shelf" role="group" aria-label="Toys">
    for gesture in Gesture.all {
      <button
        class="plain"
        class.learned={state.nursery.life.has_tick(:gesture(gesture))}
        aria-label={gesture.toy}
        aria-pressed={state.nursery.is_teaching(:gesture(gesture))}
        on.click={state.toggle_lesson(:gesture(gesture))}
      >
        <canvas
          aria-hidden="true"
          width="104"
          height="104"
          on.mount={paint_icon(element, gesture)}
        ></canvas>
        {gesture.toy}
        <small>{gesture.label}</small>
      </button>
    }
  </div>
}
