// The caretaker's controls for the limbs and the strings.
import icons { Icon }
import ../body/skeleton { Hook, hook_count }
import ../senses { Cord, Part }
import ../state

pub view Steadying() {
  <div class="steadying" role="group" aria-label="Steady a limb">
    <h2>"Steady a limb"</h2>
    <button class="link" disabled={not state.rig.is_helped()} on.click={state.let_go()}>
      "Let go and untie all"
    </button>
    for part in Part.all {
      <button
        class="small toggle"
        aria-label="Steady the {part.limb}"
        aria-pressed={state.rig.is_steadied(part)}
        on.click={state.toggle_steady(part)}
      >
        {part.limb}
      </button>
    }
  </div>
}

pub view Strings() {
  <div class="string headings" aria-hidden="true">
    <span>"String"</span>
    <span>"Really tied to"</span>
    <span>"Pip thinks it moves"</span>
  </div>
  <ul class="strings">
    for cord in Cord.all { <StringRow cord={cord}/> }
  </ul>
  <p id="hook-keys" class="hint">
    "By keyboard, choose a hook and press Enter to move the string, or Escape to cancel."
  </p>
}

view StringRow(cord: Cord) {
  live hook = state.rig.hook(cord)
  live hunch = state.hunches.part_moved_by(cord)
  live is_snapped = state.rig.is_snapped(cord)
  live is_wrong = @hunch is some(part) and (not @hook.moves(part) or @is_snapped)

  <li class="string" class.snapped={@is_snapped}>
    <span class="name">
      <span class="swatch" style.background-color={cord.color}></span>{cord.label}
    </span>
    <HookList cord={cord}/>
    <span class="hunch" class.wrong={@is_wrong} class.muted={@hunch is none}>
      if @hunch is some(part) { {part.label} } else { "no idea" }
      if @is_wrong {
        <Icon name={icons.x}/><span class="sr-only">" (wrong)"</span>
      }
    </span>
    <button
      class="small toggle"
      aria-label="Tie off the {cord.name} string"
      aria-pressed={state.rig.is_tied(cord)}
      on.click={state.toggle_tie(cord)}
    >
      "Tie off"
    </button>
  </li>
}

// How many hooks a key goes along a list that's closed.
table stride(key: Str) -> Int? {
  "ArrowDown" or "ArrowRight" => 1
  "ArrowUp" or "ArrowLeft"    => -1
  "End" or "PageDown"         => hook_count
  "Home" or "PageUp"          => -hook_count
  else                        => none
}

// Every move is a swap, so the hooks that the keyboard passes on its way mustn't count as moves.
// While the list is closed, keys only change `shown`, until Enter confirms that.
view HookList(cord: Cord) {
  var choice: Hook? = none
  var is_typing = false
  live shown = @choice else state.rig.hook(cord)
  live is_unconfirmed = @shown != state.rig.hook(cord)

  fn drop_choice() {
    @choice = none
    @is_typing = false
  }

  fn move_to(hook: Hook) {
    drop_choice()
    state.rehook(cord, hook)
  }

  fn press(event: KeyEvent) {
    // An open list's keys go to its options, and change nothing until one is picked.
    if not event.target_is_self { return }
    if stride(event.key) is some(hooks) and not event.alt {
      event.prevent_default()
      @choice = Hook.all[(Int(@shown) + hooks).clamp(0, hook_count - 1)]
    } else if event.key == "Enter" and @is_unconfirmed {
      event.prevent_default()
      move_to(@shown)
    } else if event.key == "Escape" {
      drop_choice()
    } else {
      @is_typing = true
    }
  }

  <select
    aria-label="Where the {cord.name} string is tied"
    aria-describedby="hook-keys"
    class.unconfirmed={@is_unconfirmed}
    value={@shown}
    on.keydown={press(event)}
    on.keyup={@is_typing = false}
    on.pointerdown={drop_choice()}
    on.blur={drop_choice()}
    on.change={if @is_typing { @choice = value } else { move_to(value) }}
  >
    for hook in Hook.all { <option value={hook.name}>{hook.label}</option> }
  </select>
}
