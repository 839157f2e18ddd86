// The caretaker's controls for the limbs and the strings.
import icons { Icon }
import ../body/skeleton { Hook }
import ../senses { Cord, Part }
import ../state

pub view Steadying() {
  <div class="steadying" role="group" aria-label="Steady a limb">
    <h2>"Steady a limb"</h2>
    <button class="link" disabled={not state.rig.is_helped()} on.click={state.let_go()}>
      "Let go and untie all"
    </button>
    for part in Part.all {
      <button
        class="small toggle"
        aria-label="Steady the {part.limb}"
        aria-pressed={state.rig.is_steadied(part)}
        on.click={state.toggle_steady(part)}
      >
        {part.limb}
      </button>
    }
  </div>
}

pub view Strings() {
  <div class="string headings" aria-hidden="true">
    <span>"String"</span>
    <span>"Really tied to"</span>
    <span>"Pip thinks it moves"</span>
  </div>
  <ul class="strings">
    for cord in Cord.all { <StringRow cord={cord}/> }
  </ul>
}

view StringRow(cord: Cord) {
  live hook = state.rig.hook(cord)
  live hunch = state.hunches.part_moved_by(cord)
  live is_snapped = state.rig.is_snapped(cord)
  live is_wrong = @hunch is some(part) and (not @hook.moves(part) or @is_snapped)

  <li class="string" class.snapped={@is_snapped}>
    <span class="name">
      <span class="swatch" style.background-color={cord.color}></span>{cord.label}
    </span>
    <select
      aria-label="Where the {cord.name} string is tied"
      value={@hook}
      on.change={state.rehook(cord, value)}
    >
      for choice in Hook.all { <option value={choice.name}>{choice.label}</option> }
    </select>
    <span class="hunch" class.wrong={@is_wrong} class.muted={@hunch is none}>
      if @hunch is some(part) { {part.label} } else { "no idea" }
      if @is_wrong {
        <Icon name={icons.x}/><span class="sr-only">" (wrong)"</span>
      }
    </span>
    <button
      class="small toggle"
      aria-label="Tie off the {cord.name} string"
      aria-pressed={state.rig.is_tied(cord)}
      on.click={state.toggle_tie(cord)}
    >
      "Tie off"
    </button>
  </li>
}
