// The caretaker's white gloves, one on each limb that's being steadied.
import browser
import ../body/rig { Rig }
import ../body/skeleton { Skeleton }
import ../point { Point, at }
import ../senses { Part }
import ./brush { Pen, ink, line, placed, shape }

pub fn paint_gloves(pen: Pen, body: Skeleton, rig: Rig) {
  for part in Part.all.filter(part => rig.is_steadied(part)) {
    placed(pen, grasp(body, part), 0.0, 0.95, () => {
      if part is :nose | :back_foot { pen.scale(-1, 1) }
      glove(pen)
    })
  }
}

fn grasp(body: Skeleton, part: Part) -> Point {
  match part {
    :hand => body.arm.joint.toward(body.arm.end, 0.3)
    :nose => body.hips + at(-20.0, -28.0).turned(body.lean) * body.size
    :front_foot => body.front_leg.joint.toward(body.front_leg.end, 0.4)
    :back_foot => body.back_leg.joint.toward(body.back_leg.end, 0.4)
  }
}

// It comes in from the right, on a sleeve that fades into the dark.
fn glove(pen: Pen) {
  sleeve = pen.create_linear_gradient(40, 0, 130, 0)
  sleeve.add_color_stop(0, "#5b4a8c")
  sleeve.add_color_stop(1, "#5b4a8c00")
  pen.fill_style = sleeve
  pen.fill(Path2D("M40 -11L130 -12V30L40 15z"), :nonzero)
  shape(
    pen,
    "M34 -9Q22 -14 16 -22Q8 -26 7 -19L10 -13H-7Q-14 -9 -11 -3Q-15 3 -11 7Q-13 16 -5 16H18Q28 15 34 11z",
    "#ffffff",
  )
  shape(pen, "M33 -13L44 -15V19L33 15z", "#e8e2f0")
  for y in [-3.0, 7.0] { line(pen, at(-10.0, y), at(8.0, y), 1.4, ink) }
}
