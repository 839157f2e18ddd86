// The swing of the limbs between one pose and the next. It's only for show: what the puppet
// remembers is the pose that they settle in.
import ../body/skeleton { Pose, at_rest }
import ../senses { Pulls, cord_count }

// Time is measured in tugs, so that the swing keeps up at any speed.
const stiffness = 260.0
const damping = 17.0
const longest_step = 0.01

// Each of `reels` is how far a string is wound in, from 0 to 1.
pub type Motion {
  pub readonly size: F64,
  pub readonly pose: Pose = at_rest,
  pub readonly reels: [F64; cord_count] = [0.0; cord_count],

  // The seconds since there was last something to throw confetti for.
  pub readonly since_cheer: F64? = none,

  // How far the butterfly has flitted from the first of its two places to the second.
  pub readonly flit: F64 = 0.0,
  velocity: Pose = at_rest,
}

pub fn Motion.new(size: F64) -> Motion { Motion { size } }

pub fn Motion.cheer(edit self) { @since_cheer = 0.0 }

// Growing and confetti go by real time, however fast the puppet is tugging.
pub fn Motion.age(edit self, size: F64, seconds: F64) {
  @size += (size - @size) * min(2.5 * seconds, 1.0)
  @since_cheer = @since_cheer.map(age => age + seconds)
}

pub fn Motion.flutter(edit self, beat: Size, time: F64) {
  @flit += (F64(beat % 2) - @flit) * min(7.0 * time, 1.0)
}

pub fn Motion.advance(edit self, pose: Pose, pulls: Pulls, time: F64) {
  steps = (time / longest_step).ceil().to_int_clamped(1, 400)
  step = min(time / F64(steps), longest_step)
  for _ in 0..steps {
    for i, goal in pose {
      @velocity[i] += (stiffness * (goal - @pose[i]) - damping * @velocity[i]) * step
      @pose[i] += @velocity[i] * step
    }

    for i, pull in pulls { @reels[i] += (F64(pull) / 100.0 - @reels[i]) * 18.0 * step }
  }
}

test "the limbs have settled within half a tug, however few frames there are" {
  var motion = Motion(1.0)
  frames = each(1, 3, 40)
  for _ in 0..frames { motion.advance([1.0; 8], [100; 8], 0.5 / F64(frames)) }
  expect motion.pose[0].is_near(1.0, 0.03) and motion.reels[0].is_near(1.0, 0.03)
}
