// The card on which a trick is drafted. Its marks are on the stage.
import icons { Icon }
import ../body/skeleton { Hook }
import ../life/draft { Draft, Refusal, longest_name, most_tricks }
import ../life/trick { Beat, Trick, fewest_beats, most_beats }
import ../senses { Part }
import ../state
import ./keys
import ./mark_words { whereabouts }

// If another tab has saved over the trick that this draft was kept as, that one is `lost`.
pub view Inventor(draft: Draft, lost: Trick?) {
  var was_refused = false
  live refusal = if @was_refused { draft.refusal(state.nursery.life.tricks) } else { none }

  fn keep() {
    @was_refused = true
    if state.keep_draft() { Window.focus("invent") }
  }

  fn cancel() {
    state.cancel_draft()
    Window.focus("invent")
  }

  // It's no form, since Enter in a field would keep the trick too soon. After that, only its marks
  // can be changed.
  <section class="inventor" aria-labelledby="inventor-title">
    <h2 id="inventor-title">"A new trick"</h2>
    if lost is some(trick) {
      <p class="not-kept" role="alert">"{not_kept(trick)} Here is its draft, to keep again."</p>
    }
    for trick in state.workbench.waiting_tricks() key trick {
      <p class="not-kept" role="alert">"{not_kept(trick)} Its draft will open after this one."</p>
    }
    <label>
      "Name"
      <input
        autofocus
        autocomplete="off"
        value={draft.name}
        on.input={state.rename_draft(value)}
        on.keydown.enter.prevent={focus_chosen_mark()}
      />
    </label>
    <ol>
      for i, beat in draft.beats key i { <BeatRow draft={draft} index={i} beat={beat}/> }
    </ol>
    <p id="mark-keys" class="hint">
      "Press on the stage to place the chosen mark, or move it with the arrow keys, and Shift for "
      "small steps. Its part can touch all that's shaded, though the edge is hard to learn."
    </p>
    <p role="alert">
      if @refusal is some(refusal) { {explain(refusal)} }
    </p>
    <footer>
      <button
        class="small"
        disabled={draft.beats.size >= most_beats}
        on.click={
          state.add_beat()
          focus_chosen_mark()
        }
      >
        "Add a beat"
      </button>
      <button class="small ghost" on.click={cancel()}>"Cancel"</button>
      <button class="small primary" on.click={keep()}>"Keep the trick"</button>
    </footer>
  </section>
}

view BeatRow(draft: Draft, index: Size, beat: Beat) {
  live is_in_reach = beat.can_be_touched(Hook.all)

  <li on.focusin={state.choose_beat(index)}>
    <button
      id="mark-{index}"
      class="small toggle"
      aria-pressed={index == draft.chosen}
      aria-describedby="mark-keys"
      on.click={state.choose_beat(index)}
      on.keydown={keys.press_on_draft_mark(event)}
    >
      <span class="swatch" style.background-color={beat.part.color}></span>"Mark {index + 1}"
    </button>
    <select
      aria-label="Part for mark {index + 1}"
      value={beat.part}
      on.change={state.set_part(index, value)}
    >
      for part in Part.all { <option value={part.name}>{part.label}</option> }
    </select>
    <span class="whereabouts" class.wrong={not @is_in_reach} aria-live="polite">
      {whereabouts(beat)}
      if not @is_in_reach { ", out of reach" }
    </span>
    <button
      class="small ghost icon"
      aria-label="Remove mark {index + 1}"
      disabled={draft.beats.size == 1}
      on.click={
        state.remove_beat(index)
        focus_chosen_mark()
      }
    >
      <Icon name={icons.x}/>
    </button>
  </li>
}

fn focus_chosen_mark() {
  if state.draft is some(draft) { Window.focus("mark-{draft.chosen}") }
}

fn not_kept(trick: Trick) -> Text { "{trick.name} wasn't kept, since another tab saved over it." }

fn explain(refusal: Refusal) -> Text {
  match refusal {
    :name_blank | :name_too_long => "A trick needs a name of 1 to {longest_name} characters."
    :name_taken => "A gesture or a trick on the shelf already has that name."
    :beat_count => "A trick needs {fewest_beats} to {most_beats} beats."
    :out_of_reach(beat) =>
      "Pip could never touch mark {beat + 1} with that part. Move it into the shade."
    :shelf_full => "The shelf already has {most_tricks} tricks. Retire one to make room."
  }
}
