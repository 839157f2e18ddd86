// The numbered marks of a trick.
import browser
import ../body/pose_grid { PoseGrid }
import ../body/skeleton { Hook, Skeleton }
import ../life/gesture { is_touching, touch_radius }
import ../life/trick { Beat }
import ../point { at }
import ../senses { Part }
import ./brush { Pen, disc, faded, glow, ink, outline, placed, ring, shape, write }
import ./theater { origin }

const mark_radius = 14.0

// The first `made` of them have been touched in this row. The `next` is on top, since they may
// overlap.
pub fn paint_marks(pen: Pen, beats: [Beat], body: Skeleton, next: Size, made: Size = 0) {
  for i, beat in reverse beats { paint_mark(pen, beat, i, body.size, is_made: i < made) }
  beat = beats.get(next) else return
  place = beat.place(body.size)
  is_touched = is_touching(body.tip(beat.part), place, body.size)
  glow(pen, place, 52.0, "#fff0b0", if is_touched { 0.7 } else { 0.35 })
  ring(pen, place, touch_radius * body.size + 2.0, 3.0, "#ffffff")
  paint_mark(pen, beat, next, body.size)
}

// The `chosen` mark has arrows round it, and is on top of even the next. One that's dragged
// leaves a ghost where it still hangs.
pub fn paint_lesson_marks(
  pen: Pen,
  beats: [Beat],
  body: Skeleton,
  next: Size,
  made: Size,
  chosen: (Size, Beat)?,
) {
  (index, beat) = chosen else return paint_marks(pen, beats, body, next, made: made)
  faded(pen, 0.35, () => paint_mark(pen, beats[index], index, body.size))
  var shown: List<Beat> = copy beats
  shown[index] = beat
  paint_marks(pen, shown, body, next, made: made)
  for degrees in [0.0, 90.0, 180.0, 270.0] {
    placed(pen, beat.place(body.size), degrees, 1.0, () => {
      shape(pen, "M30 -8L42 0L30 8z", "#fffaf0", edge: 1.5)
    })
  }

  paint_mark(pen, beat, index, body.size, is_made: index < made)
}

// It has its part's color, and is dark once it's been made.
pub fn paint_mark(pen: Pen, beat: Beat, index: Size, size: F64, is_made: Bool = false) {
  place = beat.place(size)
  (face, figure) = if is_made { (ink, beat.part.color) } else { (beat.part.color, ink) }
  disc(pen, place, mark_radius, face)
  outline(pen, color: figure)
  write(pen, "{index + 1}", place + at(-1.0, 1.0), 19, figure)
}

// Fills all that a part could touch, from a grid of poses that's fine enough to leave no gaps.
pub fn paint_range(pen: Pen, part: Part, size: F64) {
  notches = 21
  for tip in PoseGrid(part, Hook.all, notches, size) {
    disc(pen, origin + tip, touch_radius * size, part.color)
  }
}
