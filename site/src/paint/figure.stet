// The puppet's body, from the back leg to the waving arm.
import browser
import ../body/age { Age }
import ../body/skeleton { Limb, Skeleton }
import ../point { Point, at }
import ./brush { Pen, disc, ink, line, outline, oval, placed, shape }
import ./face { Face, paint_head, wood }

data Outfit { shirt: Text, shorts: Text }

table outfit(age: Age) -> Outfit {
  :newborn   => Outfit { shirt: "#8fc9c4", shorts: "#fff1d6" }
  :toddler   => Outfit { shirt: "#f0c24b", shorts: "#4f86c6" }
  :youngster => Outfit { shirt: "#58a87a", shorts: "#c9503f" }
  :trouper   => Outfit { shirt: "#d6453d", shorts: "#463a63" }
}

// The arm that has no strings. It holds the control bar overhead on a staff, like an umbrella.
pub fn holding_arm(body: Skeleton) -> Limb {
  root = body.neck + at(-30.0, 16.0).turned(body.lean) * body.size
  joint = root + at(-62.0, 38.0).turned(0.5 * body.lean) * body.size
  Limb { root, joint, end: joint + at(-18.0, -70.0) * body.size, swing: 194.0 }
}

pub fn paint_figure(pen: Pen, body: Skeleton, age: Age, face: Face) {
  clothes = outfit(age)
  arm(pen, holding_arm(body), body.size, clothes)
  leg(pen, body.back_leg, body.size, clothes)
  leg(pen, body.front_leg, body.size, clothes)
  placed(pen, body.hips, body.lean, body.size, () => torso(pen, clothes))
  placed(pen, body.head, body.nod, body.size, () => paint_head(pen, face, age))
  arm(pen, body.arm, body.size, clothes)
}

fn rod(pen: Pen, from: Point, to: Point, width: F64, color: Str) {
  line(pen, from, to, width + 4.0, ink)
  line(pen, from, to, width, color)
}

fn bones(pen: Pen, limb: Limb, width: F64) {
  rod(pen, limb.joint, limb.end, width * 0.85, wood)
  rod(pen, limb.root, limb.joint, width, wood)
  disc(pen, limb.joint, width * 0.62, "#d79f62")
  outline(pen)
  disc(pen, limb.joint, width * 0.18, ink)
}

fn arm(pen: Pen, limb: Limb, size: F64, clothes: Outfit) {
  bones(pen, limb, 14.0 * size)
  rod(pen, limb.root, limb.root.toward(limb.joint, 0.32), 23.0 * size, clothes.shirt)
  placed(pen, limb.end, -limb.swing, size, () => {
    oval(pen, at(11.0, -3.0), 6.5, 4.5, "#f6d3a1")
    outline(pen)
    oval(pen, at(0.0, 2.0), 11.5, 14.0, "#f6d3a1")
    outline(pen)
    for x in [-3.5, 3.5] { line(pen, at(x, 8.0), at(x, 15.0), 1.3, ink) }
  })
}

fn leg(pen: Pen, limb: Limb, size: F64, clothes: Outfit) {
  bones(pen, limb, 17.0 * size)
  rod(pen, limb.root, limb.root.toward(limb.joint, 0.42), 30.0 * size, clothes.shorts)
  placed(pen, limb.end, -limb.swing, size, () => {
    shape(pen, "M-11 -12H9Q11 -5 20 -6Q34 -7 33 6V11H-12Q-15 0 -11 -12z", "#b8432f")
    line(pen, at(-11.0, 11.0), at(32.0, 11.0), 3.5, ink)
    oval(pen, at(23.0, -1.0), 4.0, 2.0, "#ffffff55")
  })
}

fn torso(pen: Pen, clothes: Outfit) {
  oval(pen, at(0.0, -4.0), 34.0, 23.0, clothes.shorts)
  outline(pen)
  rod(pen, at(0.0, -118.0), at(0.0, -138.0), 13.0, wood)
  shape(pen, "M-26 -120Q0 -128 26 -120Q38 -70 37 -18Q0 -4 -37 -18Q-38 -70 -26 -120z", clothes.shirt)
  shape(pen, "M-26 -120Q-38 -70 -37 -18L-20 -13Q-24 -70 -16 -122z", "#3a211826", edge: 0.0)
  for y in [-88.0, -64.0, -40.0] {
    disc(pen, at(11.0, y), 4.5, "#fff1d6")
    outline(pen, width: 1.5)
  }

  for x in [-22.0, 22.0, -8.0, 8.0] {
    oval(pen, at(x, -116.0 - 0.2 * x.abs()), 10.0, 9.0, "#fffaf0")
    outline(pen, width: 1.5)
  }
}
