// What the puppet is thinking, in its own words.
import ./life/gesture { Gesture }
import ./life/nursery { Landing, Nursery, Turn }
import ./life/puppet { Attempt }
import ./mind/curiosity { Patch }

pub fn thought(nursery: Nursery) -> Text {
  turn = nursery.turn else return idle_thought(nursery)
  if turn.landing is not none and turn.intent.purpose is :babble(cord) {
    part = nursery.life.puppet.hunches().part_moved_by(cord) else return "Not much, it seems."
    return "Oh! The {cord.name} string moves my {part.label}."
  }

  if turn.landing is some(landing) and afterthought(turn, landing) is some(words) { return words }
  match turn.intent.purpose {
    :look => "Hello. Is all of this me?"
    :limber_up => "One moment. Are all my strings free?"
    :babble(cord) => "What does the {cord.name} string do?"
    :practice(patch) => practicing(nursery, patch)
    :toy(gesture) => reaching(gesture, turn.intent.attempt)
    :encore(gesture) => "My famous {gesture.name}! I know this one by heart."
    :show(gesture) => "And now, dear friends: the {gesture.name}."
  }
}

fn idle_thought(nursery: Nursery) -> Text {
  if nursery.lesson is some(lesson) { return "Ooh, the {lesson.gesture.toy.lower_ascii()}!" }
  if nursery.life.puppet.rig.snapped_cords().is_empty() { return "Now, let me see." }
  "I feel taller! But what was that twang?"
}

fn practicing(nursery: Nursery, patch: Patch) -> Text {
  if nursery.lesson is some(lesson) {
    "{patch.label}, for a change. The {lesson.gesture.toy.lower_ascii()} can wait."
  } else {
    "Practicing: {patch.label.lower_ascii()}."
  }
}

fn reaching(gesture: Gesture, attempt: Attempt) -> Text {
  toy = gesture.toy.lower_ascii()
  reach = attempt.reach else return "Ooh, the {toy}!"
  if reach.manner == :varied { return "What if I tug a little differently?" }
  if reach.manner == :tidied { return "Could I do that with less flailing?" }
  count = Set.of(reach.plan.sources).size
  if count == 1 {
    "The {toy}! I remember a tug that might do."
  } else {
    "The {toy}! I'll blend {count} tugs that I remember."
  }
}

// What it thinks once it has seen the result, if that's worth a remark.
fn afterthought(turn: Turn, landing: Landing) -> Text? {
  if landing.is_startling() and turn.intent.attempt.reach is some(reach) {
    return "That isn't where I left my {reach.goal.part.label}!"
  }

  match landing.result {
    :played | :missed => none
    :fluke => "Oh! Can I do that on purpose?"
    :touched => "Got it!"
    :first(gesture) => "My very first {gesture.name}!"
    :again(gesture) => "Another {gesture.name}. I'm good at this."
    :nailed(gesture) => "Ta-da! A {gesture.name}."
    :botched(gesture) => "Er. That was meant to be a {gesture.name}."
    :ovation => "Thank you! Thank you! I pulled a few strings."
  }
}
