// Moving the marks of a trick's lesson. Each move is checked for reach, and saved at once.
part of state

// The trick whose marks can be moved. While there's a draft, only its own can be.
pub live lesson_trick = if @draft is none and @nursery.lesson?.lure is some(:marks(trick)) {
  trick
} else {
  none
}

// A lesson can end in many ways, so a grip is cleared when the next lesson or a draft begins.
var latest_grip: Grip? = none
pub live grip = if @lesson_trick is none { none } else { @latest_grip }

pub fn grip_lesson_mark(index: Size) { @latest_grip = Grip { index } }
pub fn release_lesson_mark() { @latest_grip = none }

// Begins a drag. The trick doesn't change until the mark is dropped.
pub fn pick_up_lesson_mark(index: Size) {
  @latest_grip = Grip { index, carried: @lesson_trick?.beats.get(index) }
}

pub fn carry_lesson_mark(place: Point) {
  if edit @latest_grip is some(held) { held.carried = held.carried.map(it => it.moved_to(place)) }
}

// Hangs one of the lesson's marks at a grown-up's place, or else shows the reason why not.
pub fn move_lesson_mark(index: Size, place: Point, reason: Str) {
  trick = @lesson_trick else return
  if trick.beats[index].moved_to(place).can_be_touched(Hook.all) {
    tend((edit it) => it.move_lesson_mark(index, place))
  } else {
    @latest_grip = Grip { index, refusal: reason }
  }
}
