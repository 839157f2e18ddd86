// The marks of the trick that's being taught, each with a button for moving it by keyboard.
import ../life/trick { Trick }
import ../state
import ./keys
import ./mark_words { whereabouts }

pub view LessonMarks(trick: Trick) {
  <section class="hung-marks" aria-label="The marks of {trick.name}">
    <ol>
      for i, beat in trick.beats key i {
        <li>
          <button
            class="small toggle"
            aria-pressed={state.grip?.index == i}
            aria-describedby="hung-mark-{i} hung-mark-keys"
            on.focus={state.grip_lesson_mark(i)}
            on.click={state.grip_lesson_mark(i)}
            on.keydown={keys.press_on_lesson_mark(event, i)}
          >
            <span class="swatch" style.background-color={beat.part.color}></span>"Mark {i + 1}"
          </button>
          <span id="hung-mark-{i}">{beat.part.label}</span>
          <span class="whereabouts" aria-live="polite">
            {whereabouts(if state.grip?.index == i { state.grip?.carried else beat } else { beat })}
          </span>
        </li>
      }
    </ol>
    <p id="hung-mark-keys" class="hint">
      "Drag a mark on the stage, or choose it and use the arrow keys, with Shift for small steps. "
      "Escape lets go of it."
    </p>
    <p role="alert">{mark_words.move_refusal else ""}</p>
  </section>
}
