// A rough survey of where a part can get to, by trying poses at even spacings.
import ../point { Point }
import ../senses { Part }
import ./skeleton { Hook, Skeleton, at_rest }

// Gives where the part is in each pose in turn, so a search can stop at the first that will do.
pub type PoseGrid {
  part: Part,
  hooks: List<Hook>,
  notches: Int,
  size: F64,
  total: Int,
  done: Int = 0,
}

// Only the given hooks are lifted, each to this many heights, from rest to as high as it goes.
pub fn PoseGrid.new(part: Part, hooks: [Hook], notches: Int, size: F64) -> PoseGrid {
  useful = hooks.filter(hook => hook.moves(part))
  PoseGrid { part, total: notches.pow(useful.size), hooks: useful, notches, size }
}

pub PoseGrid is Iterator {
  fn next(edit self) -> Point? {
    if @done == @total { return none }
    var pose = at_rest, rest = @done
    for hook in @hooks {
      pose[Int(hook)] = F64(rest % @notches) / F64(@notches - 1)
      rest /= @notches
    }

    @done += 1
    Skeleton(pose, @size).tip(@part)
  }
}

test "it tries each height of just the hooks that move the part" {
  tips = [0.0, 0.5, 1.0].map(lift => {
    var pose = at_rest
    pose[Int(Hook.toe)] = lift
    Skeleton(pose, 0.5).tip(:front_foot)
  })

  expect PoseGrid(:front_foot, [:heel, :toe], 3, 0.5).list() == tips
  expect PoseGrid(:front_foot, [], 3, 0.5).list() == tips[..1]
  expect PoseGrid(:hand, Hook.all, 3, 0.5).count() == 27
}
