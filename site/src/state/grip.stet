// Moving the marks of a trick's lesson. Each move is checked for reach, and saved at once.
part of state

// The two ways to move a mark: by the end of a drag, or by one step of a key.
pub type Move = drop | nudge(step: Point)

// The mark that the caretaker has chosen. During a drag, `carried` is where it has been taken so
// far. `refused` is its latest move, if that wasn't made.
pub data Grip { index: Size, carried: Beat? = none, refused: Move? = none }

// The trick whose marks can be moved. While there's a draft, only its own can be.
pub live lesson_trick = if @draft is none and @nursery.lesson?.lure is some(:marks(trick)) {
  trick
} else {
  none
}

// A lesson can end in many ways, so a grip is cleared when the next lesson or a draft begins.
var latest_grip: Grip? = none
pub live grip = if @lesson_trick is none { none } else { @latest_grip }

// The chosen mark's position in its trick, and its beat as it's shown, which may be in mid-drag.
pub live gripped_mark = if @grip is some(grip) and @lesson_trick is some(trick) {
  some((grip.index, grip.carried else trick.beats[grip.index]))
} else {
  none
}

pub fn grip_lesson_mark(index: Size) { @latest_grip = Grip { index } }
pub fn release_lesson_mark() { @latest_grip = none }

// Begins a drag. The trick doesn't change until the mark is dropped.
pub fn pick_up_lesson_mark(index: Size) {
  @latest_grip = Grip { index, carried: @lesson_trick?.beats.get(index) }
}

pub fn carry_lesson_mark(place: Point) {
  if edit @latest_grip is some(held) { held.carried = held.carried.map(it => it.moved_to(place)) }
}

// Ends a drag. The mark stays chosen, and is back where it hung unless it's dropped within reach.
pub fn end_lesson_drag(is_dropped: Bool) {
  some(Grip { index, carried: some(beat), .. }) = @grip else return
  grip_lesson_mark(index)
  if is_dropped { move_lesson_mark(index, beat.place(1.0), :drop) }
}

// A mark that's being dragged takes no notice of a key.
pub fn nudge_lesson_mark(index: Size, step: Point) {
  beat = @lesson_trick?.beats.get(index) else return
  if @grip?.carried is not none { return }
  grip_lesson_mark(index)
  move_lesson_mark(index, beat.place(1.0) + step, :nudge(step))
}

// The place is a grown-up's.
fn move_lesson_mark(index: Size, place: Point, move: Move) {
  trick = @lesson_trick else return
  if trick.beats[index].moved_to(place).can_be_touched(Hook.all) {
    tend((edit it) => it.move_lesson_mark(index, place))
  } else {
    @latest_grip = Grip { index, refused: move }
  }
}
