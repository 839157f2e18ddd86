// The house on opening night, and the roses that it throws.
import browser
import random
import ../point { Point, at }
import ./brush { Pen, disc, line, outline, oval, placed, shape }

// They bounce in their seats if they're `delighted`.
pub fn paint_audience(pen: Pen, seconds: F64, delighted: Bool) {
  var rng = random.new(5)
  for seat in 0..11 {
    bounce = if delighted { 12.0 * (7.0 * seconds + 2.0 * F64(seat)).sin().abs() } else { 0.0 }
    head = at(78.0 * F64(seat) - 385.0 + 14.0 * rng.float(), 30.0 + 14.0 * rng.float() - bounce)
    oval(pen, head + at(0.0, 46.0), 38.0, 28.0, "#150a10")

    // Every third one is a teddy bear.
    if seat % 3 == 1 {
      for side in [-18.0, 18.0] { disc(pen, head + at(side, -18.0), 9.0, "#150a10") }
    }

    disc(pen, head, 22.0, "#150a10")
  }
}

pub fn paint_roses(pen: Pen) {
  var rng = random.new(11)
  for i in 0..9 {
    place = at(62.0 * F64(i) - 250.0 + 30.0 * rng.float(), -26.0 + 40.0 * rng.float())
    placed(pen, place, 180.0 * F64(i % 2) + 50.0 * rng.float() - 25.0, 1.0, () => rose(pen))
  }
}

fn rose(pen: Pen) {
  line(pen, Point {}, at(34.0, 0.0), 2.5, "#4c8a3f")
  shape(pen, "M16 0q5 -10 14 -7q-4 8 -14 7z", "#5fa64d", edge: 1.0)
  disc(pen, Point {}, 8.0, "#d8304a")
  outline(pen, width: 1.3)
  disc(pen, at(-1.5, 0.0), 3.5, "#9c1a30")
}
