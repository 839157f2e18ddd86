// The strings as they really are: where each is tied, and what the caretaker has done to it.
import json { Json }
import ../senses { Cord, Part, Pull, Pulls, Stuck, all_free, cord_count, effort, part_count, slack }
import ./skeleton { Hook, Pose, at_rest, hook_count }

// A push on each joint, from -1 to 1, in the order of Hook.
pub type Sway = [F64; hook_count]

pub const no_sway: Sway = [0.0; hook_count]

pub type Rig {
  hooks: [Hook; cord_count],
  snapped: [Bool; cord_count],
  tied: [Bool; cord_count],
  steadied: [Bool; part_count],
}
  // Each string has one entry in `hooks`, so it's on exactly one point. No two strings share one.
  claim every a in 0..cord_count {
    every b in 0..cord_count { a == b or @hooks[a] != @hooks[b] }
  }

pub Rig is Json

pub fn Rig.new() -> Rig {
  Rig {
    hooks: [:heel, :back_knee, :spine, :brow, :front_knee, :toe, :elbow, :wrist],
    snapped: [false; cord_count],
    tied: [false; cord_count],
    steadied: [false; part_count],
  }
}

pub fn Rig.hook(self, cord: Cord) -> Hook { @hooks[Int(cord)] }
pub fn Rig.is_snapped(self, cord: Cord) -> Bool { @snapped[Int(cord)] }
pub fn Rig.is_tied(self, cord: Cord) -> Bool { @tied[Int(cord)] }
pub fn Rig.is_steadied(self, part: Part) -> Bool { @steadied[Int(part)] }
pub fn Rig.snapped_cords(self) -> List<Cord> { Cord.all.filter(cord => @is_snapped(cord)) }

pub fn Rig.toggle_tie(edit self, cord: Cord) { @tied[Int(cord)] = not @is_tied(cord) }
pub fn Rig.toggle_steady(edit self, part: Part) { @steadied[Int(part)] = not @is_steadied(part) }

pub fn Rig.is_helped(self) -> Bool { @tied.has(true) or @steadied.has(true) }

pub fn Rig.let_go(edit self) {
  @tied = [false; cord_count]
  @steadied = [false; part_count]
}

// Moves a string to another hook. The string that was there takes the hook that this one leaves.
pub fn Rig.rehook(edit self, cord: Cord, hook: Hook) {
  claim @hook(cord) == hook
  claim @snapped == old @snapped and @tied == old @tied and @steadied == old @steadied
  claim every other: Cord {
    if other != cord {
      @hook(other) == if old @hook(other) == hook { old @hook(cord) } else { old @hook(other) }
    }
  }

  if @hooks.find(hook) is some(other) { @hooks[other] = @hook(cord) }
  @hooks[Int(cord)] = hook
}

pub fn Rig.snap(edit self, hook: Hook) {
  if @hooks.find(hook) is some(index) { @snapped[index] = true }
}

// The loose ends are in a tangle, so each new string goes on the hook of another that snapped.
pub fn Rig.replace_snapped(edit self) {
  claim every cord: Cord { not @is_snapped(cord) }
  claim every cord: Cord { old @is_snapped(cord) or @hook(cord) == old @hook(cord) }

  cords = @snapped_cords()
  for i in 1..cords.size { @rehook(cords[i - 1], @hook(cords[i])) }
  @snapped = [false; cord_count]
}

// A string won't budge if it's tied off, or if it leads to a limb that's being held.
pub fn Rig.is_stuck(self, cord: Cord) -> Bool {
  @is_tied(cord) or (@is_steadied(@hook(cord).part) and not @is_snapped(cord))
}

// The hooks that a pull can lift just now.
pub fn Rig.working_hooks(self) -> List<Hook> {
  Cord.all.filter(cord => not @is_stuck(cord) and not @is_snapped(cord)).map(cord => @hook(cord))
}

// The strings that a tug shows to be stuck. A knot on the bar is plain to see, but a string that
// leads to a held limb has to be pulled. Once it has been, the puppet keeps a `strain` on it, and
// so feels it come free.
pub fn Rig.felt(self, wanted: Pulls, strain: Stuck) -> Stuck {
  claim every cord: Cord {
    is_tried = wanted[Int(cord)] > 0 or strain[Int(cord)]
    result[Int(cord)] == if is_tried { @is_stuck(cord) } else { @is_tied(cord) }
  }

  // With no limb held, the feel of the bar says nothing about the wiring.
  claim if not @steadied.has(true) { result == @tied }

  var stuck = all_free
  for i, cord in Cord.all {
    stuck[i] = if wanted[i] > 0 or strain[i] { @is_stuck(cord) } else { @is_tied(cord) }
  }

  stuck
}

// How far the strings really move when the puppet tries these pulls.
pub fn Rig.allow(self, wanted: Pulls) -> Pulls {
  claim every cord: Cord {
    if @is_tied(cord) { result[Int(cord)] == 0 }
  }

  claim every cord: Cord {
    result[Int(cord)] == if @is_stuck(cord) { 0 } else { wanted[Int(cord)] }
  }

  claim if not @is_helped() { result == wanted }

  var pulls = slack
  for i, cord in Cord.all {
    if not @is_stuck(cord) { pulls[i] = wanted[i] }
  }

  pulls
}

// The more strings are hauled at once, the more it sways, and each limb that's held calms the
// others.
fn Rig.shake(self, pulls: Pulls, clumsiness: F64) -> F64 {
  clumsiness * min(F64(effort(pulls)) / 200.0, 1.5) / F64(1 + @steadied.count(held => held))
}

// How far a joint bends, from the pull on its string and a push from swaying.
fn bend(pull: Pull, push: F64) -> F64 {
  claim if push.abs() <= 1.0 { (result - F64(pull) / 100.0).abs() <= push.abs() + 1e-9 }

  (F64(pull) / 100.0 + push).clamp(0.0, 1.0)
}

// The pose that the body settles in.
pub fn Rig.pose(self, wanted: Pulls, sway: Sway, clumsiness: F64) -> Pose {
  claim every hook: Hook {
    if @is_steadied(hook.part) { result[Int(hook)] == 0.0 }
  }

  claim every i in 0..cord_count {
    obeys_its_string(self, i, result, @allow(wanted), sway, @shake(@allow(wanted), clumsiness))
  }

  pulls = @allow(wanted)
  shake = @shake(pulls, clumsiness)
  var pose = at_rest
  for i, hook in @hooks {
    // The hooks that are done follow their strings, and since none is shared, the rest are at rest.
    invariant every j in 0..i { obeys_its_string(self, j, pose, pulls, sway, shake) }
    invariant every j in i..cord_count { identical(pose[Int(@hooks[j])], 0.0) }

    if @is_steadied(hook.part) { continue }
    pose[Int(hook)] = bend(if @snapped[i] { 0 } else { pulls[i] }, shake * sway[Int(hook)])
  }

  pose
}

// Apart from swaying, a hook is lifted by the string that's on it, and by no other.
spec fn obeys_its_string(
  rig: Rig,
  cord: Int,
  pose: Pose,
  pulls: Pulls,
  sway: Sway,
  shake: F64,
) -> Bool {
  hook = rig.hooks[cord]
  lifted = bend(if rig.snapped[cord] { 0 } else { pulls[cord] }, shake * sway[Int(hook)])
  identical(pose[Int(hook)], if rig.is_steadied(hook.part) { 0.0 } else { lifted })
}

// A tug tells it nothing about the strings that it leaves alone. If two of them changed places, the
// pulls, the feel and the pose would all be just the same.
pub fn hides_idle_strings(
  rig: Rig,
  a: Cord,
  b: Cord,
  wanted: Pulls,
  strain: Stuck,
  sway: Sway,
  clumsiness: F64,
) -> ProofOnly<Bool> {
  claim result

  if wanted[Int(a)] > 0 or wanted[Int(b)] > 0 or strain[Int(a)] or strain[Int(b)] {
    return proof_only(true)
  }

  var swapped = copy rig
  swapped.rehook(a, rig.hook(b))
  (pose, swapped_pose) =
    (rig.pose(wanted, sway, clumsiness), swapped.pose(wanted, sway, clumsiness))
  prove rig.allow(wanted) == swapped.allow(wanted)
  prove rig.felt(wanted, strain) == swapped.felt(wanted, strain)
  prove identical(
    rig.shake(rig.allow(wanted), clumsiness),
    swapped.shake(swapped.allow(wanted), clumsiness),
  )
  prove identical(pose[Int(rig.hook(a))], swapped_pose[Int(rig.hook(a))])
  prove identical(pose[Int(rig.hook(b))], swapped_pose[Int(rig.hook(b))])
  proof_only(
    rig.allow(wanted) == swapped.allow(wanted)
      and rig.felt(wanted, strain) == swapped.felt(wanted, strain)
      and every cord: Cord {
        identical(pose[Int(rig.hook(cord))], swapped_pose[Int(rig.hook(cord))])
      }
  )
}
