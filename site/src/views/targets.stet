// What's under the pointer on the stage.
import ../body/skeleton { Limb, Skeleton }
import ../life/draft { Draft }
import ../life/gesture { Gesture }
import ../life/nursery { Nursery }
import ../life/trick { Beat }
import ../paint/motion { Motion }
import ../paint/strings { Bar }
import ../point { Point }
import ../senses { Cord, Part }

// An `offset` leads from the pointer to a thing's place, so it doesn't jump when it's picked up.
pub type Target =
  | nothing
  | toy(offset: Point)
  | draft_mark(beat: Size, offset: Point)
  | lesson_mark(beat: Size, offset: Point)
  | reel(Cord)
  | limb(Part)

pub fn Target.can_be_dragged(self) -> Bool {
  self is :toy(_) | :draft_mark(_, _) | :lesson_mark(_, _)
}

const toy_radius = 34.0

pub fn target_at(place: Point, nursery: Nursery, motion: Motion, gripped: Size?) -> Target {
  body = Skeleton(motion.pose, motion.size)
  if nursery.lesson?.lure is some(:toy(gesture, toy_place))
      and toy_offset(place, gesture, toy_place, body.size) is some(offset) {
    return :toy(offset)
  }

  if nursery.lesson is some(lesson) and lesson.lure is :marks(trick) {
    on_top = [gripped else lesson.beat, lesson.beat]
    if nearest_mark(place, trick.beats, on_top, body.size) is some((beat, offset)) {
      return :lesson_mark(beat, offset)
    }
  }

  bar = Bar(body, motion.reels)
  if Cord.all.first_where(cord => bar.reel(cord).distance(place) <= 22.0 * body.size)
      is some(cord) {
    return :reel(cord)
  }

  part = Part.all.min_by(part => distance_to(place, body, part)) else return :nothing
  if distance_to(place, body, part) <= 20.0 { :limb(part) } else { :nothing }
}

// While there's a draft, its marks are all that can be pressed. The chosen one is on top.
pub fn draft_mark_at(place: Point, draft: Draft, size: F64) -> Target {
  (beat, offset) = nearest_mark(place, draft.beats, [draft.chosen], size) else return :nothing
  :draft_mark(beat, offset)
}

// A tie goes to the mark that's painted on top. From the top down, that's those `on_top`, and then
// the rest by number.
fn nearest_mark(place: Point, beats: [Beat], on_top: [Size], size: F64) -> (Size, Point)? {
  offsets = beats.map(beat => beat.place(size) - place)
  var nearest = on_top[0]
  for i in on_top + List<Size>.filled_by(beats.size, number => number) {
    if offsets[i].length() < offsets[nearest].length() { nearest = i }
  }

  if offsets[nearest].length() <= toy_radius { (nearest, offsets[nearest]) } else { none }
}

fn toy_offset(place: Point, gesture: Gesture, toy_place: Point, size: F64) -> Point? {
  goals = gesture.goals(toy_place, size)
  goal = try goals.first_where(goal => goal.place.distance(place) <= toy_radius)

  // Either bell can be picked up, and the other mirrors it.
  (if gesture == :jig { goal.place } else { toy_place }) - place
}

fn distance_to(place: Point, body: Skeleton, part: Part) -> F64 {
  match part {
    :hand => distance_to_limb(place, body.arm)
    :front_foot => distance_to_limb(place, body.front_leg)
    :back_foot => distance_to_limb(place, body.back_leg)

    // The head and the trunk are thicker than a limb.
    :nose => place.distance_to_line(body.hips.toward(body.neck, 0.2), body.head) - 20.0 * body.size
  }
}

fn distance_to_limb(place: Point, limb: Limb) -> F64 {
  min(place.distance_to_line(limb.root, limb.joint), place.distance_to_line(limb.joint, limb.end))
}
