// Everything on the stage that moves, painted afresh for each frame.
import browser
import ../body/skeleton { Skeleton }
import ../life/draft { Draft }
import ../life/nursery { Nursery }
import ../life/trick { Beat }
import ../life/turn { Turn }
import ../point { Point, at }
import ./audience { paint_audience, paint_roses }
import ./brush { Pen, faded, oval }
import ./confetti { paint_confetti }
import ./face { Face, Mood }
import ./figure { paint_figure }
import ./gloves { paint_gloves }
import ./marks { paint_marks }
import ./motion { Motion }
import ./strings { paint_knots, paint_strings }
import ./theater { height, origin, sharpness, width }
import ./thoughts { paint_memories, paint_patch, paint_plan }
import ./toys { paint_lesson }

pub fn paint_scene(
  pen: Pen,
  nursery: Nursery,
  draft: Draft?,
  chosen_mark: (Size, Beat)?,
  motion: Motion,
  seconds: F64,
  shows_thoughts: Bool,
) {
  puppet = nursery.life.puppet
  body = Skeleton(motion.pose, motion.size)
  pen.set_transform(sharpness, 0, 0, sharpness, 0, 0)
  pen.clear_rect(0, 0, width, height)
  pen.translate(origin.x, origin.y)
  if nursery.life.ovation is not none { paint_roses(pen) }
  oval(pen, at(8.0 + 0.3 * body.neck.x, 1.0), 74.0 * body.size, 9.0, "#1d0e0855")
  if shows_thoughts { paint_memories(pen, puppet.memories.all, nursery.turn) }
  if nursery.turn?.intent.purpose is some(:practice(patch)) { paint_patch(pen, patch, body.size) }
  paint_strings(pen, body, puppet.rig, motion.reels, seconds)
  paint_figure(pen, body, puppet.age, face_for(nursery, body, seconds))
  paint_knots(pen, body, puppet.rig)
  paint_gloves(pen, body, puppet.rig)
  if nursery.lesson is some(lesson) {
    // A lesson's marks mustn't be taken for a draft's.
    opacity = if draft is none { 1.0 } else { 0.25 }
    faded(pen, opacity, () => paint_lesson(pen, lesson, chosen_mark, body, motion.flit, seconds))
  }

  if shows_thoughts and nursery.turn is some(turn) { paint_plan(pen, puppet, turn) }
  if nursery.is_performing() {
    paint_audience(pen, seconds, nursery.turn?.landing?.result is some(:nailed(_) | :ovation))
  }

  if draft is some(it) { paint_marks(pen, it.beats, body, it.chosen) }
  if motion.since_cheer is some(age) { paint_confetti(pen, age) }
}

fn face_for(nursery: Nursery, body: Skeleton, seconds: F64) -> Face {
  is_blinking = seconds.floor_mod(3.7) > 3.58
  turn = nursery.turn else return Face { mood: :curious, is_blinking }
  reach = turn.intent.attempt.reach else return Face { mood: mood_in(turn), is_blinking }
  toward = (reach.goal.place - body.head).turned(-body.nod)
  Face { mood: mood_in(turn), gaze: toward / max(toward.length(), 1.0), is_blinking }
}

fn mood_in(turn: Turn) -> Mood {
  landing = turn.landing
    else return if turn.intent.purpose is :lesson(_) { :intent } else { :curious }
  if landing.is_startling() { return :startled }
  match landing.result {
    :played => if turn.intent.purpose is :babble(_) { :startled } else { :curious }
    :missed => :glum
    :fluke | :touched | :first(_) | :again(_) | :nailed(_) | :ovation => :glad
    :botched(_) => :startled
  }
}
