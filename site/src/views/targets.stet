// What's under the pointer on the stage.
import ../life/nursery { Nursery }
import ../paint/motion { Motion }
import ../point { Point }

// A toy's `offset` leads from the pointer to its place, so that it doesn't jump when it's picked
// up.
pub type Target = nothing | toy(offset: Point)

const toy_radius = 34.0

pub fn target_at(place: Point, nursery: Nursery, motion: Motion) -> Target {
  lesson = nursery.lesson else return :nothing
  goals = lesson.gesture.goals(lesson.place, nursery.life.puppet.size())
  goal = goals.first_where(goal => goal.place.distance(place) <= toy_radius) else return :nothing

  // Either bell can be picked up, and the other mirrors it.
  :toy((if lesson.gesture == :jig { goal.place } else { lesson.place }) - place)
}
