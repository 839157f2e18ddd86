// What the page knows, and what its controls ask of the nursery.
import random
import storage
import widgets/dialog
import widgets/toasts
import ./body/skeleton { Hook, at_rest }
import ./life/act { Act }
import ./life/draft { Draft }
import ./life/life { Life }
import ./life/nursery { Nursery }
import ./life/trick { Beat, Trick }
import ./life/turn { Result }
import ./life/workbench { Workbench }
import ./mind/curiosity { take_stock }
import ./music
import ./paint/motion { Motion }
import ./point { Point }
import ./senses { Cord, Part, slack }

part state/saving, state/clock, state/drafting, state/grip

live saved = storage.slot("marionette", Life {}, on.outside_change: follow_other_tab())

pub var nursery = restore()

// After every event and frame, what's saved is the puppet that's on the stage.
tested claim @saved.value == @nursery.life

pub var shows_thoughts = true
pub live rig = @nursery.life.puppet.rig

pub live toy_place = @nursery.lesson?.lure.toy_place()

pub live hunches = @nursery.life.puppet.hunches()
pub live stock = take_stock(@nursery.life.puppet.memories.all, @nursery.life.puppet.size())

pub fn show_thoughts(is_on: Bool) { @shows_thoughts = is_on }

// Choosing the toy or the trick that's already out puts it away.
pub fn toggle_lesson(act: Act) {
  @nursery.dangle(if @nursery.is_teaching(act) { none } else { copy act })
  @linger = 0.0
  release_lesson_mark()
}

pub fn move_toy(place: Point) { @nursery.move_toy(place) }
pub fn toggle_tie(cord: Cord) { tend((edit it) => it.toggle_tie(cord)) }
pub fn toggle_steady(part: Part) { tend((edit it) => it.toggle_steady(part)) }
pub fn let_go() { tend((edit it) => it.let_go()) }
pub fn rehook(cord: Cord, hook: Hook) { tend((edit it) => it.rehook(cord, hook)) }
pub fn replace_snapped() { tend((edit it) => it.replace_snapped()) }
pub fn add_act(act: Act) { tend((edit it) => it.add_act(act)) }
pub fn move_act(from: Size, to: Size) { tend((edit it) => it.move_act(from, to)) }
pub fn remove_act(index: Size) { tend((edit it) => it.remove_act(index)) }

pub action retire(trick: Trick) {
  skip if running

  detail =
    "It will leave the shelf and the bill for good. If it has a photo, that stays in the album."
  if await dialog.confirm(
    "Retire {trick.name}?",
    detail: detail,
    accept: "Retire",
    is_destructive: true,
  ) {
    // Another tab may have retired it meanwhile, and then there's nothing to save.
    if @nursery.life.is_shelved(trick) { tend((edit it) => it.retire(trick)) }
  }
}

pub fn grow() {
  if not tend((edit it) => it.grow()) { return }
  celebrate(3.0)
  music.twang()
}

pub fn encore(act: Act) {
  @nursery.encore(act)
  get_going()
}

pub fn start_show() {
  if tend((edit it) => it.start_show()) { get_going() }
}

pub fn start_matinee() {
  if tend((edit it) => it.start_matinee()) { get_going() }
}
