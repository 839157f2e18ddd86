// What the puppet is thinking, in its own words.
import ./life/act { Act }
import ./life/nursery { Nursery }
import ./life/puppet { Attempt }
import ./life/turn { Landing, Turn }
import ./mind/curiosity { Patch }

pub fn thought(nursery: Nursery) -> Text {
  turn = nursery.turn else return idle_thought(nursery)
  if turn.landing is not none and turn.intent.purpose is :babble(cord) {
    part = nursery.life.puppet.hunches().part_moved_by(cord) else return "Not much, it seems."
    return "Oh! The {cord.name} string moves my {part.label}."
  }

  if turn.landing is some(landing) and afterthought(turn, landing) is some(words) { return words }
  match turn.intent.purpose {
    :look => "Hello. Is all of this me?"
    :limber_up => "One moment. Are all my strings free?"
    :babble(cord) => "What does the {cord.name} string do?"
    :practice(patch) => practicing(nursery, patch)
    :lesson(act) => reaching(act, turn.intent.attempt)
    :encore(act) => "My famous {act.name()}! I know this one by heart."
    :show(act) | :matinee(act) => "And now, dear friends: {called("the", act)}."
  }
}

fn idle_thought(nursery: Nursery) -> Text {
  if nursery.lesson is some(lesson) { return "Ooh, the {lure_name(lesson.act())}!" }
  if nursery.life.puppet.rig.snapped_cords().is_empty() { return "Now, let me see." }
  "I feel taller! But what was that twang?"
}

fn practicing(nursery: Nursery, patch: Patch) -> Text {
  if nursery.lesson is some(lesson) {
    "{patch.label}, for a change. The {lure_name(lesson.act())} can wait."
  } else {
    "Practicing: {patch.label.lower_ascii()}."
  }
}

fn reaching(act: Act, attempt: Attempt) -> Text {
  toy = lure_name(act)
  reach = attempt.reach else return "Ooh, the {toy}!"
  if reach.manner == :varied { return "What if I tug a little differently?" }
  if reach.manner == :tidied { return "Could I do that with less flailing?" }
  count = Set.of(reach.plan.sources).size
  if count == 1 {
    "The {toy}! I remember a tug that might do."
  } else {
    "The {toy}! I'll blend {count} tugs that I remember."
  }
}

// What it thinks once it has seen the result, if that's worth a remark.
fn afterthought(turn: Turn, landing: Landing) -> Text? {
  if landing.is_startling() and turn.intent.attempt.reach is some(reach) {
    return "That isn't where I left my {reach.goal.part.label}!"
  }

  match landing.result {
    :played | :missed => none
    :fluke => "Oh! Can I do that on purpose?"
    :touched => "Got it!"
    :first(act) => "My very first {act.name()}!"
    :again(act) => "Another {act.name()}. I'm good at this."
    :nailed(act) => "Ta-da! {called("A", act)}."
    :botched(act) => "Er. That was meant to be {called("a", act)}."
    :ovation => "Thank you! Thank you! I pulled a few strings."
  }
}

fn lure_name(act: Act) -> Text {
  if act is :gesture(gesture) { gesture.toy.lower_ascii() } else { "next mark" }
}

// A trick's name is a title, so it takes no article.
pub fn called(article: Str, act: Act) -> Text {
  if act is :gesture(_) { "{article} {act.name()}" } else { act.name() }
}
