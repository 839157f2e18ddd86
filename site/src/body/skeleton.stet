// The wooden body: where its joints are, once each has been bent by some amount.
import json { Json }
import ../point { Point, at }
import ../senses { Part, Sight }

pub const hook_count = 8

// The points on the body that a string can be tied to. Lifting one bends one joint.
pub table Hook | label: Str   | part: Part {
  heel         | "Heel"       | :back_foot
  back_knee    | "Back knee"  | :back_foot
  spine        | "Spine"      | :nose
  brow         | "Brow"       | :nose
  front_knee   | "Front knee" | :front_foot
  toe          | "Toe"        | :front_foot
  elbow        | "Elbow"      | :hand
  wrist        | "Wrist"      | :hand
}

pub Hook is Json

// The arm hangs from the shoulder, so bending the spine moves the hand too.
pub fn Hook.moves(self, part: Part) -> Bool { @part == part or (self == :spine and part == :hand) }

// How far each hook is lifted, from 0 at rest to 1, in the order of Hook.
pub type Pose = [F64; hook_count]

pub const at_rest: Pose = [0.0; hook_count]

// These lengths are the grown-up's.
pub const arm_bone = 74.0
const leg_bone = 82.0
const hip_height = 176.0
const spine_length = 124.0

// The `swing` is the lower bone's angle from straight down, in degrees toward the front.
pub data Limb { root: Point, joint: Point, end: Point, swing: F64 }

// The puppet faces right. Its `lean` and its head's `nod` are in degrees forward.
pub data Skeleton {
  size: F64,
  lean: F64,
  nod: F64,
  hips: Point,
  neck: Point,
  head: Point,
  arm: Limb,
  front_leg: Limb,
  back_leg: Limb,
}

pub fn Skeleton.new(pose: Pose, size: F64) -> Skeleton {
  lean = 2.0 + 66.0 * pose[Int(Hook.spine)]
  nod = 0.7 * lean + 20.0 - 56.0 * pose[Int(Hook.brow)]
  hips = at(0.0, -hip_height) * size
  neck = hips + at(0.0, -spine_length).turned(lean) * size
  shoulder = neck + at(30.0, 16.0).turned(lean) * size
  Skeleton {
    size,
    lean,
    nod,
    hips,
    neck,
    head: neck + at(0.0, -48.0).turned(nod) * size,
    arm: arm(pose, shoulder, lean, size),
    front_leg: front_leg(pose, hips + at(17.0, 0.0) * size, size),
    back_leg: back_leg(pose, hips - at(17.0, 0.0) * size, size),
  }
}

fn limb(root: Point, bone: F64, upper: F64, lower: F64) -> Limb {
  joint = root + at(0.0, bone).turned(-upper)
  Limb { root, joint, end: joint + at(0.0, bone).turned(-lower), swing: lower }
}

fn arm(pose: Pose, shoulder: Point, lean: F64, size: F64) -> Limb {
  upper = 10.0 + 135.0 * pose[Int(Hook.elbow)] - 0.3 * lean
  limb(shoulder, arm_bone * size, upper, upper + 4.0 + 100.0 * pose[Int(Hook.wrist)])
}

// Lifting the knee leaves the shin dangling. Lifting the toe straightens it, and drags the knee up.
fn front_leg(pose: Pose, hip: Point, size: F64) -> Limb {
  (knee, toe) = (pose[Int(Hook.front_knee)], pose[Int(Hook.toe)])
  thigh = 100.0 * (1.0 - (1.0 - knee) * (1.0 - 0.45 * toe))
  limb(hip, leg_bone * size, thigh, thigh * (1.15 * toe - 0.15))
}

fn back_leg(pose: Pose, hip: Point, size: F64) -> Limb {
  thigh = -70.0 * pose[Int(Hook.back_knee)]
  limb(hip, leg_bone * size, thigh, thigh - 100.0 * pose[Int(Hook.heel)])
}

pub fn Skeleton.tip(self, part: Part) -> Point {
  match part {
    :hand => @arm.end
    :nose => @head + at(60.0, 4.0).turned(@nod) * @size
    :front_foot => @front_leg.end
    :back_foot => @back_leg.end
  }
}

pub fn Skeleton.sight(self) -> Sight {
  claim every part: Part { identical(result[Int(part)], @tip(part).rounded()) }

  [
    @tip(:hand).rounded(),
    @tip(:nose).rounded(),
    @tip(:front_foot).rounded(),
    @tip(:back_foot).rounded(),
  ]
}

// Where a string that's tied to this hook meets the wood.
pub fn Skeleton.place(self, hook: Hook) -> Point {
  match hook {
    :heel => @back_leg.end
    :back_knee => @back_leg.joint
    :spine => @hips + at(-33.0, -44.0).turned(@lean) * @size
    :brow => @head + at(24.0, -31.0).turned(@nod) * @size
    :front_knee => @front_leg.joint
    :toe => @front_leg.end + at(28.0, 0.0).turned(-@front_leg.swing) * @size
    :elbow => @arm.joint
    :wrist => @arm.end.toward(@arm.joint, 0.18)
  }
}
