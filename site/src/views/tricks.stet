// The part of the shelf that has the caretaker's own tricks.
import icons { Icon }
import ../life/act { Act }
import ../life/trick { Trick }
import ../state

pub view Tricks() {
  <section class="tricks" aria-labelledby="tricks-title" tabindex="-1">
    <h2 id="tricks-title">"Tricks"</h2>
    <button
      id="invent"
      class="small"
      disabled={state.draft is not none}
      on.click={state.begin_draft()}
    >
      "Invent a trick"
    </button>
    if not state.nursery.life.tricks.is_empty() {
      <ul>
        for trick in state.nursery.life.tricks { <ShelvedTrick trick={trick}/> }
      </ul>
    }
  </section>
}

view ShelvedTrick(trick: Trick) {
  live act = Act.trick(trick)
  live is_learned = state.nursery.life.has_tick(@act)
  live next = if state.nursery.is_teaching(@act) { state.nursery.lesson?.beat } else { none }

  <li>
    <button
      class="plain trick"
      class.learned={@is_learned}
      aria-label="Teach {trick.name}"
      aria-describedby="trick-{trick.id}"
      aria-pressed={@next is not none}
      on.click={state.toggle_lesson(@act)}
    >
      <span class="name">{trick.name}</span>
      <small id="trick-{trick.id}">
        if @next is some(beat) {
          "Next: {beat + 1}, {trick.beats[beat].part.label}"
        } else {
          "{trick.beats.size} beats"
        }
      </small>
    </button>
    <button
      class="small ghost icon"
      aria-label="Retire {trick.name}"
      title="Retire"
      on.click={state.retire(trick)}
    >
      <Icon name={icons.x}/>
    </button>
  </li>
}
