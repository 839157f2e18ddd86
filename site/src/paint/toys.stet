// The toys, each on its thread.
import browser
import ../body/skeleton { Skeleton }
import ../life/gesture { Gesture, is_touching }
import ../life/lesson { Lesson }
import ../life/trick { Beat }
import ../point { Point, at }
import ./brush { Pen, disc, glow, ink, line, outline, oval, placed, ring, shape }
import ./marks { paint_lesson_marks }

pub fn paint_lesson(
  pen: Pen,
  lesson: Lesson,
  chosen_mark: (Size, Beat)?,
  body: Skeleton,
  flit: F64,
  seconds: F64,
) {
  match lesson.lure {
    :toy(gesture, place) => {
      paint_toys(pen, gesture, place, body, flit, seconds)
      paint_tally(pen, gesture, place, lesson.streak.size)
    }
    :marks(trick) =>
      paint_lesson_marks(pen, trick.beats, body, lesson.beat, lesson.streak.size, chosen_mark)
  }
}

fn paint_toys(pen: Pen, gesture: Gesture, place: Point, body: Skeleton, flit: F64, seconds: F64) {
  goals = gesture.goals(place, body.size)
  for goal in goals {
    is_touched = is_touching(body.tip(goal.part), goal.place, body.size)
    if is_touched { glow(pen, goal.place, 52.0, "#fff0b0", 0.45) }
    wobble = if is_touched { 16.0 * (22.0 * seconds).sin() } else { 5.0 * (2.0 * seconds).sin() }
    if gesture == :wave {
      ring(pen, goal.place, 5.0, 2.0, "#8fd3ff99")
    } else {
      hang_toy(pen, gesture, goal.place, wobble, seconds)
    }
  }

  if gesture == :wave {
    flying = goals[0].place.toward(goals[1].place, flit) - at(0.0, 80.0 * flit * (1.0 - flit))
    hang_toy(pen, :wave, flying, 8.0 * (3.0 * seconds).sin(), seconds)
  }
}

pub fn hang_toy(pen: Pen, gesture: Gesture, place: Point, wobble: F64, seconds: F64) {
  line(pen, at(place.x, -526.0), place, 1.0, "#fff3d066")
  placed(pen, place, wobble, 1.0, () => paint_toy(pen, gesture, seconds))
}

// A bead for each touch that the gesture needs, which lights up when that touch is made.
fn paint_tally(pen: Pen, gesture: Gesture, place: Point, made: Size) {
  for i in 0..gesture.touches {
    bead = place + at(13.0 * (F64(i) - F64(gesture.touches - 1) / 2.0), 0.0)
    center = bead + if gesture == :wave { at(30.0, 52.0) } else { at(0.0, 36.0) }
    disc(pen, center, 4.0, if i < made { "#ffe066" } else { "#00000055" })
    outline(pen, width: 1.2, color: "#ffe066aa")
  }
}

// Paints a toy about its own center. It fits in a circle of radius 26.
pub fn paint_toy(pen: Pen, gesture: Gesture, seconds: F64) {
  match gesture {
    :reach => star(pen)
    :wave => butterfly(pen, 0.8 + 0.2 * (11.0 * seconds).cos())
    :bow => flower(pen)
    :kick => ball(pen)
    :jig => bell(pen)
  }
}

fn star(pen: Pen) {
  shape(pen, "M0 -23L7 -9L22 -7L11 4L14 19L0 12L-14 19L-11 4L-22 -7L-7 -9z", "#ffd84d")
  for x in [-4.5, 4.5] { disc(pen, at(x, -2.0), 1.7, ink) }
  shape(pen, "M-3 3q3 4 6 0z", ink, edge: 1.0)
}

fn butterfly(pen: Pen, spread: F64) {
  for side in [-spread, spread] {
    pen.save()
    pen.scale(side, 1)
    shape(pen, "M0 0C16 -2 24 12 14 18C7 21 2 12 0 0z", "#b894ff", edge: 1.5)
    shape(pen, "M0 0C4 -22 26 -24 24 -9C23 0 12 3 0 0z", "#6cc4ff", edge: 1.5)
    disc(pen, at(15.0, -9.0), 3.5, "#fffaf0")
    pen.restore()
  }

  oval(pen, Point {}, 3.0, 12.0, ink)
}

fn flower(pen: Pen) {
  for i in 0..8 {
    placed(pen, Point {}, 45.0 * F64(i), 1.0, () => {
      oval(pen, at(0.0, -14.0), 6.0, 9.0, "#ffc2d6")
      outline(pen, width: 1.3)
    })
  }

  disc(pen, Point {}, 8.0, "#ffc93c")
  outline(pen, width: 1.5)
}

fn ball(pen: Pen) {
  disc(pen, Point {}, 20.0, "#fffaf0")
  shape(pen, "M0 -20A20 20 0 0 0 0 20Q-18 0 0 -20z", "#e2574c", edge: 1.3)
  shape(pen, "M0 -20A20 20 0 0 1 0 20Q18 0 0 -20z", "#4f86c6", edge: 1.3)
  ring(pen, Point {}, 20.0, 2.0, ink)
}

fn bell(pen: Pen) {
  disc(pen, at(0.0, 15.0), 5.0, "#b97c45")
  outline(pen, width: 1.5)
  shape(pen, "M0 -18C14 -18 10 4 19 13H-19C-10 4 -14 -18 0 -18z", "#f0c24b")
  shape(pen, "M0 -18L-10 -24V-13zM0 -18L10 -24V-13z", "#e2574c", edge: 1.3)
  line(pen, at(-5.0, -8.0), at(-8.0, 6.0), 2.0, "#ffffff88")
}
