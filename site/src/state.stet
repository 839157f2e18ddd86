// What the page knows, and the clock that keeps the puppet tugging.
import random
import widgets/toasts
import ./body/skeleton { Hook, at_rest }
import ./life/gesture { Gesture }
import ./life/life { Life }
import ./life/nursery { Nursery, Result }
import ./mind/curiosity { take_stock }
import ./paint/motion { Motion }
import ./point { Point }
import ./senses { Cord, Part, slack }

const seconds_per_tug = 1.3

// Within a tug, the puppet lets its strings out, pulls, sees where it has landed, and holds still.
const pull_begins = 0.2
const landing = 0.68

pub table Pace | label: Str   | speed: F64 {
  paused       | "Pause"      | 0.0
  gentle       | "Gentle"     | 1.0
  brisk        | "Brisk"      | 3.0
  racing       | "Time-lapse" | 10.0
}

pub var nursery = Nursery(Life {})
pub var motion = Motion(@nursery.life.puppet.size())
pub var pace = Pace.gentle
pub var shows_thoughts = true

pub live rig = @nursery.life.puppet.rig
pub live hunches = @nursery.life.puppet.hunches()
pub live stock = take_stock(@nursery.life.puppet.memories.all, @nursery.life.puppet.size())

var rng = random.new(Random.below(1_000_000_000))

// How far through the present tug it is, from 0 to 1.
var phase = 0.0

// How many more seconds it holds a pose that deserves a look.
var linger = 0.0

pub fn set_pace(chosen: Pace) { @pace = chosen }
pub fn show_thoughts(is_on: Bool) { @shows_thoughts = is_on }

// Choosing the toy that's already out puts it away.
pub fn toggle_toy(gesture: Gesture) {
  @nursery.dangle(if @nursery.lesson?.gesture == gesture { none } else { gesture })
}

pub fn move_toy(place: Point) { @nursery.move_toy(place) }
pub fn toggle_tie(cord: Cord) { @nursery.toggle_tie(cord) }
pub fn toggle_steady(part: Part) { @nursery.toggle_steady(part) }
pub fn let_go() { @nursery.let_go() }
pub fn rehook(cord: Cord, hook: Hook) { @nursery.rehook(cord, hook) }
pub fn replace_snapped() { @nursery.replace_snapped() }

pub fn grow() {
  @nursery.grow()
  @motion.cheer()
}

pub fn encore(gesture: Gesture) {
  @nursery.encore(gesture)
  if @pace == :paused { @pace = :gentle }
}

pub fn start_show() {
  @nursery.start_show()
  if @pace == :paused { @pace = :gentle }
}

pub fn pass_time(seconds: F64) {
  // A performance is there to be watched, so it's never hurried.
  speed = if @nursery.routine is none { @pace.speed } else { min(@pace.speed, 1.0) }
  time = seconds * speed / seconds_per_tug
  @linger = if @nursery.turn is none { 0.0 } else { max(@linger - seconds, 0.0) }
  if @pace != :paused and @linger == 0.0 { advance_turn(time) }

  // While it's paused, the limbs still swing to a stop.
  is_letting_out = @phase < pull_begins and @nursery.turn?.follows_on != true
  (pose, pulls) = if is_letting_out { (at_rest, slack) } else { @nursery.heading() }
  @motion.advance(pose, pulls, max(time, seconds / seconds_per_tug))
  @motion.age(@nursery.life.puppet.size(), seconds)
}

fn advance_turn(time: F64) {
  if @nursery.turn is none or @phase >= 1.0 {
    @nursery.begin_turn(edit @rng)
    @phase = 0.0
  }

  before = @phase
  @phase += time
  if before < landing <= @phase {
    @nursery.land_turn()
    if @nursery.turn?.landing is some(landed) { react_to(landed.result) }
  }
}

fn react_to(result: Result) {
  match result {
    :first(gesture) => {
      @linger = 2.2
      @motion.cheer()
      toasts.show("Pip's first {gesture.name} is in the album.", kind: :success)
    }
    :nailed(_) | :botched(_) => @linger = 1.2
    :ovation => {
      @linger = 5.0
      @motion.cheer()
    }
    else => {}
  }
}
