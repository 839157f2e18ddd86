// How good the puppet is in each place, and where it has lately improved.
import ../mind/curiosity { Progress, lately }
import ../state

pub view Practice() {
  <p class="hint">
    "With no toy to tempt it, Pip practices wherever its last {lately} tugs have helped most. "
    "That's the bright end of each bar."
  </p>
  <ul class="patches">
    for progress in state.stock { <PatchRow progress={progress}/> }
  </ul>
}

view PatchRow(progress: Progress) {
  live is_current = state.nursery.turn?.intent.purpose == some(:practice(progress.patch))

  <li aria-current={@is_current}>
    <span class="name">{progress.patch.label}</span>
    <span class="bar" aria-hidden="true">
      <span
        style.width="{progress.skill - progress.gain}%"
        style.background-color={progress.patch.part.color}
      ></span>
      <span class="gained" style.width="{progress.gain}%"></span>
    </span>
    <span class="skill">"{progress.skill}%"</span>
    <span class="gain">
      if progress.gain > 0 { "+{progress.gain}" }
    </span>
  </li>
}
