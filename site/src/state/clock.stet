// The clock that keeps the puppet tugging.
part of state

const seconds_per_tug = 1.3

// Within a tug, the puppet lets its strings out, pulls, sees where it has landed, and holds still.
const pull_begins = 0.2
const landing = 0.68

pub table Pace | label: Str   | speed: F64 {
  paused       | "Pause"      | 0.0
  gentle       | "Gentle"     | 1.0
  brisk        | "Brisk"      | 3.0
  racing       | "Time-lapse" | 10.0
}

pub var motion = Motion(@nursery.life.puppet.size())
pub var pace = Pace.gentle

var rng = random.new(Random.below(1_000_000_000))

// How far through the present tug it is, from 0 to 1.
var phase = 0.0

// How many more seconds it holds a pose that deserves a look.
var linger = 0.0

pub fn set_pace(chosen: Pace) { @pace = chosen }

fn get_going() {
  @linger = 0.0
  if @pace == :paused { @pace = :gentle }
}

// It holds its pose under the confetti, which is left out for those who prefer less motion.
fn celebrate(seconds: F64) {
  @linger = seconds
  music.fanfare()
  if not Window.matches_media("(prefers-reduced-motion: reduce)") { @motion.cheer() }
}

pub fn pass_time(seconds: F64) {
  // A performance is there to be watched, so it's never hurried.
  speed = if @nursery.routine is none { @pace.speed } else { min(@pace.speed, 1.0) }
  time = seconds * speed / seconds_per_tug
  @linger = max(@linger - seconds, 0.0)
  if advance_turn(time) {
    save()
    if @nursery.turn?.landing is some(landed) { react_to(landed.result) }
  }

  // While it's paused, the limbs still swing to a stop.
  is_letting_out = @phase < pull_begins and @nursery.turn?.follows_on != true
  (pose, pulls) = if is_letting_out { (at_rest, slack) } else { @nursery.heading() }
  swing_time = max(time, seconds / seconds_per_tug)
  @motion.advance(pose, pulls, swing_time)
  if @nursery.lesson is some(lesson) { @motion.flutter(lesson.beat, swing_time) }
  @motion.age(@nursery.life.puppet.size(), seconds)
}

// Says whether a tug has landed.
fn advance_turn(time: F64) -> Bool {
  claim if old @pace == :paused or old @is_save_unread {
    Nursery.begin_turn never called and Nursery.land_turn never called
  }

  claim result == Nursery.land_turn called

  if @pace == :paused or @is_save_unread or @linger > 0.0 { return false }
  if @nursery.turn is none or @phase >= 1.0 {
    @nursery.begin_turn(edit @rng)
    @phase = 0.0
  }

  before = @phase
  @phase += time
  if before < pull_begins <= @phase and @pace != :racing { music.strum(@nursery.heading().1) }
  has_landed = before < landing <= @phase
  if has_landed { @nursery.land_turn() }
  has_landed
}

fn react_to(result: Result) {
  match result {
    :first(act) => {
      celebrate(2.2)
      toasts.show("Pip's first {act.name()} is in the album.", kind: :success)
    }
    :nailed(_) => {
      @linger = 1.2
      music.chime()
    }
    :botched(_) => {
      @linger = 1.8
      music.twang()
    }
    :fluke | :touched | :again(_) => music.chime()
    :ovation => celebrate(5.0)
    :played | :missed => {}
  }
}
