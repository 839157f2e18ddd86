// The inside of the puppet's head, drawn in the air around it.
import browser
import ../life/puppet { Puppet, Reach }
import ../life/turn { Turn }
import ../mind/curiosity { Patch, patch_radius }
import ../mind/memory { Memory }
import ../point { at }
import ../senses { Part }
import ./brush { Pen, disc, faded, glow, line, outline, ring }

// A memory that's doubted this much is drawn in gray.
const shaky = 40.0

// A dot for each place that a part has been seen. Those of the part that it's aiming stand out.
pub fn paint_memories(pen: Pen, memories: [Memory], turn: Turn?) {
  aimed = turn?.intent.attempt.reach?.goal.part
  for part in Part.all {
    faded(pen, if aimed == part { 0.8 } else { 0.3 }, () => {
      dots(pen, memories, part, true, "#8b8b9c66")
      dots(pen, memories, part, false, part.color)
    })
  }
}

fn dots(pen: Pen, memories: [Memory], part: Part, is_shaky: Bool, color: Str) {
  pen.begin_path()
  for memory in memories {
    if (memory.doubt(part) >= shaky) != is_shaky { continue }
    place = memory.tug.place(part)
    pen.move_to(place.x, place.y)
    pen.line_to(place.x + 0.01, place.y)
  }

  outline(pen, width: 4.0, color: color)
}

pub fn paint_patch(pen: Pen, patch: Patch, size: F64) {
  glow(pen, patch.center(size), 2.0 * patch_radius * size, patch.part.color, 0.25)
  pen.set_line_dash([3.0, 6.0])
  ring(pen, patch.center(size), patch_radius * size, 1.5, patch.part.color)
  pen.set_line_dash(List<F64>())
}

// Rings the memories in the blend, and marks where it expects them to take it.
pub fn paint_plan(pen: Pen, puppet: Puppet, turn: Turn) {
  Reach { goal, plan, .. } = turn.intent.attempt.reach else return
  if turn.landing is some(landing) {
    if landing.is_startling() {
      pen.set_line_dash([2.0, 7.0])
      line(pen, plan.expected, landing.outcome.tug.place(goal.part), 2.5, "#ff8d7e")
      pen.set_line_dash(List<F64>())
    }
  } else {
    // Landing can push a memory out, after which these positions might be off by one.
    for source in plan.sources {
      place = puppet.memories.all[source].tug.place(goal.part)
      line(pen, place, plan.expected, 1.0, "#ffffffaa")
      ring(pen, place, 5.0, 1.5, "#ffffff")
      disc(pen, place, 2.5, goal.part.color)
    }
  }

  for arm in [at(5.0, 5.0), at(5.0, -5.0)] {
    line(pen, plan.expected - arm, plan.expected + arm, 2.0, "#ffffff")
  }
}
