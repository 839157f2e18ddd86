// What the page knows, and the clock that keeps the puppet tugging.
import random
import storage
import widgets/dialog
import widgets/toasts
import ./body/skeleton { Hook, at_rest }
import ./life/act { Act }
import ./life/draft { Draft }
import ./life/life { Life }
import ./life/nursery { Nursery }
import ./life/trick { Trick }
import ./life/turn { Result }
import ./life/workbench { Workbench }
import ./mind/curiosity { take_stock }
import ./music
import ./paint/marks { Grip }
import ./paint/motion { Motion }
import ./point { Point }
import ./senses { Cord, Part, slack }

const seconds_per_tug = 1.3

// Within a tug, the puppet lets its strings out, pulls, sees where it has landed, and holds still.
const pull_begins = 0.2
const landing = 0.68

pub table Pace | label: Str   | speed: F64 {
  paused       | "Pause"      | 0.0
  gentle       | "Gentle"     | 1.0
  brisk        | "Brisk"      | 3.0
  racing       | "Time-lapse" | 10.0
}

live saved = storage.slot("marionette", Life {}, on.outside_change: follow_other_tab())

// The page opened on a save that it couldn't read, and is waiting for leave to replace it. A save
// that's damaged later doesn't count, since the puppet on the stage is a good copy.
pub var is_save_unread = @saved.is_unreadable

pub var nursery = restore()
pub var motion = Motion(@nursery.life.puppet.size())
pub var pace = Pace.gentle
pub var shows_thoughts = true
pub var workbench = Workbench()
pub live draft = @workbench.open_sheet()?.draft

// After every event and frame, what's saved is the puppet that's on the stage.
tested claim @saved.value == @nursery.life

pub live rig = @nursery.life.puppet.rig

pub live toy_place = @nursery.lesson?.lure.toy_place()

// The trick whose marks can be moved. While there's a draft, only its own can be.
pub live lesson_trick = if @draft is none and @nursery.lesson?.lure is some(:marks(trick)) {
  trick
} else {
  none
}

// A lesson can end in many ways, so a grip is cleared when the next lesson or a draft begins.
var latest_grip: Grip? = none
pub live grip = if @lesson_trick is none { none } else { @latest_grip }

pub live hunches = @nursery.life.puppet.hunches()
pub live stock = take_stock(@nursery.life.puppet.memories.all, @nursery.life.puppet.size())

var rng = random.new(Random.below(1_000_000_000))

// How far through the present tug it is, from 0 to 1.
var phase = 0.0

// How many more seconds it holds a pose that deserves a look.
var linger = 0.0

pub fn set_pace(chosen: Pace) { @pace = chosen }
pub fn show_thoughts(is_on: Bool) { @shows_thoughts = is_on }

// Choosing the toy or the trick that's already out puts it away.
pub fn toggle_lesson(act: Act) {
  @nursery.dangle(if @nursery.is_teaching(act) { none } else { copy act })
  @linger = 0.0
  release_lesson_mark()
}

pub fn move_toy(place: Point) { @nursery.move_toy(place) }
pub fn toggle_tie(cord: Cord) { tend((edit it) => it.toggle_tie(cord)) }
pub fn toggle_steady(part: Part) { tend((edit it) => it.toggle_steady(part)) }
pub fn let_go() { tend((edit it) => it.let_go()) }
pub fn rehook(cord: Cord, hook: Hook) { tend((edit it) => it.rehook(cord, hook)) }
pub fn replace_snapped() { tend((edit it) => it.replace_snapped()) }
pub fn add_act(act: Act) { tend((edit it) => it.add_act(act)) }
pub fn move_act(from: Size, to: Size) { tend((edit it) => it.move_act(from, to)) }
pub fn remove_act(index: Size) { tend((edit it) => it.remove_act(index)) }

pub fn grip_lesson_mark(index: Size) { @latest_grip = Grip { index } }
pub fn release_lesson_mark() { @latest_grip = none }

// Begins a drag. The trick doesn't change until the mark is dropped.
pub fn pick_up_lesson_mark(index: Size) {
  @latest_grip = Grip { index, carried: @lesson_trick?.beats.get(index) }
}

pub fn carry_lesson_mark(place: Point) {
  if edit @latest_grip is some(held) { held.carried = held.carried.map(it => it.moved_to(place)) }
}

// Hangs one of the lesson's marks at a grown-up's place, or else shows the reason why not.
pub fn move_lesson_mark(index: Size, place: Point, reason: Str) {
  trick = @lesson_trick else return
  if trick.beats[index].moved_to(place).can_be_touched(Hook.all) {
    tend((edit it) => it.move_lesson_mark(index, place))
  } else {
    @latest_grip = Grip { index, refusal: reason }
  }
}

pub fn begin_draft() {
  @workbench.begin()
  release_lesson_mark()
}

pub fn cancel_draft() { @workbench.discard_and_go_on() }
pub fn rename_draft(name: Str) { redraft((edit it) => it.name = copy name) }
pub fn add_beat() { redraft((edit it) => it.add_beat()) }
pub fn remove_beat(index: Size) { redraft((edit it) => it.remove_beat(index)) }
pub fn choose_beat(index: Size) { redraft((edit it) => it.chosen = index) }
pub fn set_part(index: Size, part: Part) { redraft((edit it) => it.beats[index].part = part) }
pub fn move_draft_mark(place: Point) { redraft((edit it) => it.move_chosen_mark(place)) }

fn redraft(change: pure fn(edit Draft)) { @workbench.change_open_draft(change) }

// Says whether the trick is on the shelf. If it isn't, the draft stays.
pub fn keep_draft() -> Bool {
  present = @draft else return false
  if present.refusal(@nursery.life.tricks) is not none { return false }
  if not tend((edit it) => _ = it.invent(present)) { return false }
  trick = @nursery.life.tricks.last() else panic("it has just been shelved")
  @workbench.keep_and_go_on(trick)
  true
}

pub action retire(trick: Trick) {
  skip if running

  detail =
    "It will leave the shelf and the bill for good. If it has a photo, that stays in the album."
  if await dialog.confirm(
    "Retire {trick.name}?",
    detail: detail,
    accept: "Retire",
    is_destructive: true,
  ) {
    // Another tab may have retired it meanwhile, and then there's nothing to save.
    if @nursery.life.is_shelved(trick) { tend((edit it) => it.retire(trick)) }
  }
}

// Makes a change that should outlast a reload, and says whether it stands.
fn tend(change: pure fn(edit Nursery)) -> ignorable Bool {
  change(edit @nursery)
  is_kept = save()
  if not is_kept {
    toasts.show("Pip had moved on in another tab, so that change wasn't made.")
  }

  is_kept
}

fn restore() -> Nursery { Nursery(@saved.value) }

// Says whether the puppet on the stage stands.
fn save() -> ignorable Bool { not @is_save_unread and write_save() }

// A tab that's asleep doesn't hear of another's saves. If this finds one, it leaves that alone and
// returns false, and the slot calls `follow_other_tab`.
fn write_save() -> Bool {
  proved require not @is_save_unread

  (known, life) = (@saved.value, @nursery.life)
  @saved.change(stored => {
    is_up_to_date = stored == known
    if is_up_to_date { stored = copy life }
    is_up_to_date
  })
}

// Two tabs that both played would keep saving over each other, so this one gives way.
fn follow_other_tab() {
  @workbench.take_back_lost(@nursery.life, @saved.value)
  @nursery = restore()
  if not @saved.is_unreadable { @is_save_unread = false }
  if @pace != :paused {
    toasts.show("Pip is playing in another tab, so it's paused here.")
  }

  @pace = :paused
}

pub action start_over() {
  skip if running

  detail = "Pip will forget everything, and its album will be emptied."
  if await dialog.confirm(
    "Carve a new puppet?",
    detail: detail,
    accept: "Start over",
    is_destructive: true,
  ) {
    carve()
  }
}

// As on a first visit, there's nothing to write until the newborn has tugged or been tended.
pub fn replace_unread_save() {
  @is_save_unread = false
  carve()
}

fn carve() {
  if not tend((edit it) => it = Nursery(Life { next_trick_id: it.life.next_trick_id })) { return }
  @pace = :gentle
  @workbench.discard_all()
}

pub fn grow() {
  if not tend((edit it) => it.grow()) { return }
  celebrate(3.0)
  music.twang()
}

pub fn encore(act: Act) {
  @nursery.encore(act)
  get_going()
}

pub fn start_show() {
  if tend((edit it) => it.start_show()) { get_going() }
}

pub fn start_matinee() {
  if tend((edit it) => it.start_matinee()) { get_going() }
}

fn get_going() {
  @linger = 0.0
  if @pace == :paused { @pace = :gentle }
}

// It holds its pose under the confetti, which is left out for those who prefer less motion.
fn celebrate(seconds: F64) {
  @linger = seconds
  music.fanfare()
  if not Window.matches_media("(prefers-reduced-motion: reduce)") { @motion.cheer() }
}

pub fn pass_time(seconds: F64) {
  // A performance is there to be watched, so it's never hurried.
  speed = if @nursery.routine is none { @pace.speed } else { min(@pace.speed, 1.0) }
  time = seconds * speed / seconds_per_tug
  @linger = max(@linger - seconds, 0.0)
  if advance_turn(time) {
    save()
    if @nursery.turn?.landing is some(landed) { react_to(landed.result) }
  }

  // While it's paused, the limbs still swing to a stop.
  is_letting_out = @phase < pull_begins and @nursery.turn?.follows_on != true
  (pose, pulls) = if is_letting_out { (at_rest, slack) } else { @nursery.heading() }
  swing_time = max(time, seconds / seconds_per_tug)
  @motion.advance(pose, pulls, swing_time)
  if @nursery.lesson is some(lesson) { @motion.flutter(lesson.beat, swing_time) }
  @motion.age(@nursery.life.puppet.size(), seconds)
}

// Says whether a tug has landed.
fn advance_turn(time: F64) -> Bool {
  claim if old @pace == :paused or old @is_save_unread {
    Nursery.begin_turn never called and Nursery.land_turn never called
  }

  claim result == Nursery.land_turn called

  if @pace == :paused or @is_save_unread or @linger > 0.0 { return false }
  if @nursery.turn is none or @phase >= 1.0 {
    @nursery.begin_turn(edit @rng)
    @phase = 0.0
  }

  before = @phase
  @phase += time
  if before < pull_begins <= @phase and @pace != :racing { music.strum(@nursery.heading().1) }
  has_landed = before < landing <= @phase
  if has_landed { @nursery.land_turn() }
  has_landed
}

fn react_to(result: Result) {
  match result {
    :first(act) => {
      celebrate(2.2)
      toasts.show("Pip's first {act.name()} is in the album.", kind: :success)
    }
    :nailed(_) => {
      @linger = 1.2
      music.chime()
    }
    :botched(_) => {
      @linger = 1.8
      music.twang()
    }
    :fluke | :touched | :again(_) => music.chime()
    :ovation => celebrate(5.0)
    :played | :missed => {}
  }
}
