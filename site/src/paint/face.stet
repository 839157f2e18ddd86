// The head, painted about its own center, at a grown-up's size.
import browser
import ../body/age { Age }
import ../point { Point, at }
import ./brush { Pen, curve, disc, ink, line, outline, oval, shape }

pub type Mood = curious | intent | glad | startled | glum

// `gaze` is the direction that it's looking in, and is no longer than 1.
pub data Face { mood: Mood, gaze: Point = Point { x: 1.0 }, is_blinking: Bool = false }

pub const wood = "#efc48d"

pub fn paint_head(pen: Pen, face: Face, age: Age) {
  disc(pen, Point {}, 40.0, "#dfa96d")
  outline(pen, width: 2.5)
  disc(pen, at(3.0, -1.0), 35.0, "#f6d3a1")
  shape(pen, "M12 -38C-30 -52 -52 -12 -36 20C-24 12 -26 -4 -18 -16C-6 -18 6 -26 12 -38z", "#8a4425")
  disc(pen, at(-22.0, 6.0), 7.0, wood)
  outline(pen)
  disc(pen, at(-2.0, 15.0), 8.0, "#ef7f7199")
  eye(pen, at(5.0, -7.0), face)
  eye(pen, at(25.0, -8.0), face)
  mouth(pen, face.mood)
  shape(pen, "M22 1L59 0Q65 4 59 8L22 12Q17 6 22 1z", "#eeb176")
  hat(pen, age)
}

fn eye(pen: Pen, center: Point, face: Face) {
  if face.mood == :glad or face.is_blinking {
    arch = if face.mood == :glad { -9.0 } else { 5.0 }
    curve(pen, center - at(6.0, 0.0), center + at(0.0, arch), center + at(6.0, 0.0), 2.5, ink)
    return
  }

  is_wide = face.mood == :startled
  oval(pen, center, if is_wide { 9.0 } else { 7.0 }, if is_wide { 11.0 } else { 8.5 }, "#fffaf0")
  outline(pen, width: 1.5)
  pupil = center + face.gaze * 2.8
  disc(pen, pupil, if is_wide { 2.6 } else { 4.4 }, "#2b1a17")
  disc(pen, pupil + at(1.4, -1.6), 1.3, "#ffffff")
  brow = center + at(0.0, if is_wide { -16.0 } else { -13.0 })
  slant = at(5.0, brow_slant(face.mood) * if center.x < 15.0 { 1.0 } else { -1.0 })
  line(pen, brow - slant, brow + slant, 2.0, "#6d341b")
}

table brow_slant(mood: Mood) -> F64 {
  :intent => 1.2
  :glum   => -2.2
  else    => -0.6
}

fn mouth(pen: Pen, mood: Mood) {
  lips = "#9c2f2b"
  match mood {
    :glad => shape(pen, "M7 19L29 18Q27 33 17 32Q9 30 7 19z", lips, edge: 1.5)
    :startled => oval(pen, at(18.0, 25.0), 5.0, 7.0, lips)
    :curious => curve(pen, at(10.0, 21.0), at(18.0, 29.0), at(27.0, 21.0), 2.5, lips)
    :glum => curve(pen, at(11.0, 26.0), at(18.0, 20.0), at(25.0, 25.0), 2.5, lips)
    :intent => {
      oval(pen, at(23.0, 25.5), 3.5, 4.0, "#ee7d83")
      curve(pen, at(11.0, 22.0), at(19.0, 25.0), at(27.0, 21.0), 2.5, lips)
    }
  }
}

fn hat(pen: Pen, age: Age) {
  match age {
    // A sprig still grows from the log that it was carved from.
    :newborn => {
      curve(pen, at(-6.0, -41.0), at(-9.0, -52.0), at(-2.0, -60.0), 3.0, "#7a9b45")
      shape(pen, "M-3 -58q4 -17 23 -13q-4 18 -23 13z", "#8fce62", edge: 1.5)
      shape(pen, "M-7 -52q-5 -13 -19 -8q5 13 19 8z", "#76b553", edge: 1.5)
    }
    :toddler => {
      shape(pen, "M-36 -22Q-30 -56 -4 -52Q14 -50 18 -37Q-12 -38 -36 -22z", "#e2574c")
      disc(pen, at(-15.0, -56.0), 7.0, "#fff1d6")
      outline(pen)
    }
    :youngster => {
      shape(pen, "M-12 -44Q-2 -78 18 -82Q14 -56 -12 -44z", "#e2574c", edge: 1.5)
      shape(pen, "M-44 -16L-34 -70L22 -38Q-14 -36 -44 -16z", "#f0c24b")
    }
    :trouper => {
      shape(pen, "M-30 -32L-42 -74Q-20 -88 4 -84L10 -41z", "#463a63")
      shape(pen, "M-30 -32L-33 -43L9 -52L10 -41z", "#e2574c", edge: 1.5)
      shape(pen, "M-44 -24Q-14 -44 22 -43Q24 -37 18 -36Q-14 -34 -40 -19z", "#463a63")
    }
  }
}
