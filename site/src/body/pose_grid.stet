// A rough survey of where a part can get to, by trying poses at even spacings.
import ../point { Point }
import ../senses { Part }
import ./skeleton { Hook, Pose, Skeleton, at_rest, hook_count }

// Gives where the part is in each pose in turn, so a search can stop at the first that will do.
pub type PoseGrid {
  part: Part,
  hooks: List<Hook>,
  notches: Int,
  size: F64,

  // The notch that each hook has got to, and the pose that those make.
  at_notch: [Int; hook_count] = [0; hook_count],
  pose: Pose = at_rest,
  is_done: Bool = false,
}

// Only the given hooks are lifted, each to this many heights, from rest to as high as it goes.
pub fn PoseGrid.new(part: Part, hooks: [Hook], notches: Int, size: F64) -> PoseGrid {
  PoseGrid { part, hooks: hooks.filter(hook => hook.moves(part)), notches, size }
}

pub PoseGrid is Iterator {
  fn next(edit self) -> Point? {
    if @is_done { return none }
    tip = Skeleton(@pose, @size).tip(@part)

    // As on an odometer, a hook that comes back round to rest carries to the next.
    for hook in @hooks {
      notch = (@at_notch[Int(hook)] + 1) % @notches
      @at_notch[Int(hook)] = notch
      @pose[Int(hook)] = F64(notch) / F64(@notches - 1)
      if notch > 0 { return tip }
    }

    @is_done = true
    tip
  }
}

test "it tries each height of just the hooks that move the part" {
  tips = [0.0, 0.5, 1.0].map(lift => {
    var pose = at_rest
    pose[Int(Hook.toe)] = lift
    Skeleton(pose, 0.5).tip(:front_foot)
  })

  expect PoseGrid(:front_foot, [:heel, :toe], 3, 0.5).list() == tips
  expect PoseGrid(:front_foot, [], 3, 0.5).list() == tips[..1]
  expect PoseGrid(:hand, Hook.all, 3, 0.5).count() == 27
}

test "it tries every pairing of two hooks' heights" {
  tips = [(0.0, 0.0), (1.0, 0.0), (0.0, 1.0), (1.0, 1.0)].map(((heel, knee)) => {
    Skeleton([heel, knee, 0.0, 0.0, 0.0, 0.0, 0.0, 0.0], 1.0).tip(:back_foot)
  })

  expect PoseGrid(:back_foot, Hook.all, 2, 1.0).list() == tips
}
