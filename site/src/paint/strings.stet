// The control bar, and the strings that run from its reels to the body.
import browser
import ../body/rig { Rig }
import ../body/skeleton { Skeleton }
import ../point { Point, at }
import ../senses { Cord, cord_count }
import ./brush { Pen, curve, disc, faded, glow, ink, line, outline, placed, shape }
import ./figure { holding_arm }

pub type Reels = [F64; cord_count]

// `hub` is where the staff meets the bar. The bar dips toward the strings that are pulled.
pub data Bar { grip: Point, hub: Point, tilt: F64, size: F64 }

pub fn Bar.new(body: Skeleton, reels: Reels) -> Bar {
  grip = holding_arm(body).end
  var tilt = 0.0
  for i, reel in reels { tilt += reel * (F64(i) - 3.5) * 0.45 }
  hub = grip + at(0.0, -168.0).turned(-0.4 * body.lean) * body.size
  Bar { grip, hub, tilt, size: body.size }
}

fn Bar.along(self, distance: F64) -> Point { @hub + at(distance, 0.0).turned(@tilt) * @size }

pub fn Bar.reel(self, cord: Cord) -> Point { @along(-69.0 + 46.0 * F64(Int(cord))) }

// `seconds` makes the slack strings drift.
pub fn paint_strings(pen: Pen, body: Skeleton, rig: Rig, reels: Reels, seconds: F64) {
  bar = Bar(body, reels)
  for i, cord in Cord.all {
    (top, hook) = (bar.reel(cord), body.place(rig.hook(cord)))
    drift = (1.3 * seconds + 2.0 * F64(i)).sin()
    if rig.is_snapped(cord) {
      loose_end(pen, top, 90.0 - 60.0 * reels[i], drift, cord)
      loose_end(pen, hook, 34.0, -drift, cord)
    } else {
      faded(pen, if rig.is_tied(cord) { 0.3 } else { 1.0 }, () => {
        string(pen, top, hook, reels[i], drift, cord)
      })
    }
  }

  timber(pen, bar.grip.toward(bar.hub, -0.22), bar.hub, 7.0 * bar.size)
  timber(pen, bar.grip.toward(bar.hub, 0.72), bar.along(46.0), 4.0 * bar.size)
  timber(pen, bar.along(-92.0), bar.along(276.0), 11.0 * bar.size)
  for i, cord in Cord.all {
    placed(pen, bar.reel(cord), 0.0, bar.size, () => reel(pen, cord, reels[i], rig.is_tied(cord)))
  }
}

// The knots go on top of the body, so that it's plain where each string ends.
pub fn paint_knots(pen: Pen, body: Skeleton, rig: Rig) {
  for cord in Cord.all {
    disc(pen, body.place(rig.hook(cord)), 4.5 * body.size, cord.color)
    outline(pen, width: 1.3)
  }
}

fn string(pen: Pen, top: Point, hook: Point, pull: F64, drift: F64, cord: Cord) {
  tautness = (pull * 6.0).clamp(0.0, 1.0)
  sag = at(0.22 * (top.x - hook.x) + 7.0 * drift, 40.0) * (1.0 - tautness)
  faded(pen, 0.5 + 0.5 * tautness, () => {
    curve(pen, top, top.toward(hook, 0.5) + sag, hook, 1.2 + 1.8 * pull, cord.color)
  })
}

fn loose_end(pen: Pen, from: Point, length: F64, drift: F64, cord: Cord) {
  end = from + at(9.0 * drift, length)
  curve(pen, from, from + at(-14.0 * drift, 0.6 * length), end, 2.0, cord.color)
  for x in [-6.0, 0.0, 6.0] { line(pen, end, end + at(x, 9.0), 1.2, cord.color) }
}

fn timber(pen: Pen, from: Point, to: Point, width: F64) {
  line(pen, from, to, width + 4.0, ink)
  line(pen, from, to, width, "#b97c45")
}

fn reel(pen: Pen, cord: Cord, pull: F64, is_tied: Bool) {
  glow(pen, Point {}, 34.0, cord.color, pull)
  disc(pen, Point {}, 12.0, cord.color)
  outline(pen)
  spoke = at(0.0, 7.0).turned(540.0 * pull)
  line(pen, spoke, spoke * -1.0, 2.5, ink)
  if is_tied {
    shape(pen, "M0 0L-11 26L-3 23L0 6L3 23L11 26z", "#fffaf0", edge: 1.5)
    shape(pen, "M0 0L-19 -11Q-23 0 -19 11zM0 0L19 -11Q23 0 19 11z", "#fffaf0", edge: 1.5)
    disc(pen, Point {}, 5.0, cord.color)
    outline(pen, width: 1.5)
  }
}
