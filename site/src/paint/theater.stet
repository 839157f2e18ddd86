// The toy theater, which never changes and so is painted once.
import browser
import random
import ../point { Point, at }
import ./brush { Pen, curve, disc, faded, glow, line, outline, shape }

pub const width = 840.0
pub const height = 630.0

// Where the stage's origin is in the picture.
pub const origin = Point { x: 410.0, y: 566.0 }

// The canvases have twice as many pixels each way, to be sharp on a fine screen.
pub const sharpness = 2.0

const gold = "#d9a94e"
const horizon = 512.0

pub fn paint_theater(pen: Pen) {
  pen.set_transform(sharpness, 0, 0, sharpness, 0, 0)
  backdrop(pen)
  floor(pen)
  glow(pen, at(origin.x, 330.0), 330.0, "#ffd9a0", 0.2)
  curtain(pen)
  pen.save()
  pen.translate(width, 0)
  pen.scale(-1, 1)
  curtain(pen)
  pen.restore()
  valance(pen)
  footlights(pen)
}

fn backdrop(pen: Pen) {
  sky = pen.create_linear_gradient(0, 0, 0, horizon)
  sky.add_color_stop(0, "#12142e")
  sky.add_color_stop(1, "#27325a")
  pen.fill_style = sky
  pen.fill_rect(0, 0, width, horizon)

  // The stars are kept to the edges, where they won't be taken for the puppet's memories.
  var rng = random.new(7)
  for _ in 0..70 {
    star = at(rng.float() * width, 40.0 + rng.float() * 380.0)
    brightness = star.distance(at(origin.x, 340.0)) / 300.0 - 0.85
    radius = 0.8 + 1.2 * rng.float()
    faded(pen, brightness * 2.0, () => disc(pen, star, radius, "#fff3d0"))
  }

  glow(pen, at(172.0, 132.0), 70.0, "#fff3d0", 0.14)
  shape(pen, "M178 106a27 27 0 1 0 20 40a24 24 0 0 1 -20 -40z", "#f3e2b3", edge: 0.0)
  shape(pen, "M0 452Q130 388 290 452T560 446T840 410V512H0z", "#202a4e", edge: 0.0)
  shape(pen, "M0 470Q170 500 330 478T620 484T840 456V512H0z", "#19213f", edge: 0.0)
}

fn floor(pen: Pen) {
  boards = pen.create_linear_gradient(0, horizon, 0, height)
  boards.add_color_stop(0, "#4a2c1c")
  boards.add_color_stop(1, "#8d5a33")
  pen.fill_style = boards
  pen.fill_rect(0, horizon, width, height - horizon)
  for i in -9..=9 {
    (far, near) = (origin.x + F64(i) * 48.0, origin.x + F64(i) * 76.0)
    line(pen, at(far, horizon), at(near, height), 1.2, "#2e190f66")
  }

  pen.save()
  pen.translate(origin.x, origin.y - 2.0)
  pen.scale(1, 0.17)
  glow(pen, Point {}, 300.0, "#ffdfa8", 0.6)
  pen.restore()
}

// The left curtain, which is gathered by a cord two thirds of the way down.
fn curtain(pen: Pen) {
  for i in reverse 0..6 {
    (top, waist, hem) = (24.0 * F64(i + 1), 9.0 * F64(i + 1), 15.0 * F64(i + 1))
    fold = "M0 0H{top}C{top} 190 {top * 0.8} 330 {waist} 410"
      + "C{hem} 460 {hem} 530 {hem} {574 + 4 * (5 - i)}Q{hem - 10.0} 606 0 602z"
    shape(pen, fold, if i % 2 == 0 { "#7d1727" } else { "#a02334" }, edge: 0.0)
  }

  curve(pen, at(0.0, 418.0), at(34.0, 428.0), at(57.0, 406.0), 7.0, gold)
  line(pen, at(50.0, 414.0), at(52.0, 444.0), 2.5, gold)
  shape(pen, "M52 440q7 3 8 28h-16q1 -25 8 -28z", gold, edge: 0.0)
}

fn valance(pen: Pen) {
  for i in 0..7 {
    left = 120.0 * F64(i)
    shape(pen, "M{left} 0v22q60 46 120 0v-22z", "#8c1b2c", edge: 0.0)
    curve(pen, at(left, 22.0), at(left + 60.0, 68.0), at(left + 120.0, 22.0), 3.0, gold)
    curve(pen, at(left + 8.0, 10.0), at(left + 60.0, 46.0), at(left + 112.0, 10.0), 3.0, "#6a1220")
    disc(pen, at(left, 22.0), 5.0, gold)
  }
}

fn footlights(pen: Pen) {
  for i in 0..7 {
    x = 120.0 * F64(i) + 60.0
    glow(pen, at(x, 612.0), 54.0, "#ffd98a", 0.42)
    shape(pen, "M{x - 19.0} 622a19 16 0 0 1 38 0z", "#3a2414", edge: 0.0)
  }

  pen.fill_style = "#24120d"
  pen.fill_rect(0, 620, width, 10)
  line(pen, at(0.0, 620.0), at(width, 620.0), 2.0, gold)
}
