// The card that says what to do next, and how near the puppet is to growing.
import ../life/advice { Advice, guide }
import ../life/gesture { Gesture, Snag }
import ../senses { Cord }
import ../state

pub view Guide() {
  live guidance = guide(state.nursery)
  live age = state.nursery.life.puppet.age
  live done = min(state.nursery.life.mastered_count(), @age.lessons)

  <section class="guide" aria-label="What to do next" tabindex="-1">
    <p role="status" class.warning={@guidance.advice is :snag(_, _) | :held_back(_)}>
      {explain(@guidance.advice)}
      if state.lesson_trick is not none { " You can move the trick's marks." }
    </p>
    <div class="next">
      <span class="beads" aria-hidden="true">
        for i in 0..@age.lessons { <span class.lit={i < @done}></span> }
      </span>
      <span class="tally">"{@done} of {@age.lessons} gestures"</span>
      match @guidance.offer {
        :birthday => <button class="primary small" on.click={state.grow()}>
          "Have a birthday"
        </button>
        :new_strings => <button class="primary small" on.click={state.replace_snapped()}>
          "Replace the strings"
        </button>
        :encore(gesture) => <button
          class="primary small"
          on.click={state.encore(:gesture(gesture))}
        >
          "Ask for a {gesture.name}"
        </button>
        :show => <button class="primary small" on.click={state.start_show()}>
          "Put on a show"
        </button>
        :not_yet => <span class="muted">
          if @age == :trouper { "before it can put on a show" } else { "before it can grow" }
        </span>
        :nothing => {}
      }
    </div>
  </section>
}

fn explain(advice: Advice) -> Text {
  match advice {
    :welcome =>
      "Pip is newly carved, and has to find out which string moves what. Pick a toy to tempt it."
    :pick_toy =>
      "Pick a toy that has no tick yet. Or leave Pip to play, and it will practice by itself."
    :coach(:gesture(gesture)) =>
      "Pip has to touch the {toy(gesture)} {times(gesture.touches)} in a row, on purpose. "
        + "To make that simpler, steady the limbs that it doesn't need, or tie off their strings."
    :coach(:trick(trick)) => "Pip has to touch the {trick.beats.size} marks of {trick.name} in order, on purpose, in one row. "
      + "After a miss, the next row begins at mark 1."
    :snag(gesture, snag) => explain_snag(gesture, snag)
    :held_back(beat) => "Pip is held back. It can't get to mark {beat + 1}, since a string that it needs is tied off or held."
    :birthday => "Pip is ready to grow. Its strings look a little tight."
    :restring(cords) => "Twang! Pip has outgrown the {list_of(cords)} strings, and they've snapped."
    :rusty(gesture) => "The strings are crossed now, and nobody has told Pip. "
      + "See what has become of its {gesture.name}, and then teach it again."
    :opening_night =>
      "Pip is ready for opening night: all five gestures, with no toys and no second tries."
    :hush => "Hush. The house is full, and Pip is on."
    :rehearse(gesture) =>
      "Pip fluffed its {gesture.name}. Rehearse that with the {toy(gesture)}, and try again."
    :famous => "Pip has found its feet. Invent some tricks for it, and put on a matinee. "
      + "Or cross a few strings, and see what happens."
  }
}

fn explain_snag(gesture: Gesture, snag: Snag) -> Text {
  match snag {
    :out_of_reach => "Pip could never get to the {toy(gesture)} there. Drag it somewhere else."
    :held_back =>
      "Pip can't get to the {toy(gesture)}, since a string that it needs is tied off or held."
    :too_easy =>
      "That wouldn't count as a {gesture.name}. Hang the {toy(gesture)} {remedy(gesture)}."
  }
}

table remedy(gesture: Gesture) -> Str {
  :reach => "farther out"
  :bow   => "lower"
  else   => "higher"
}

fn toy(gesture: Gesture) -> Text { gesture.toy.lower_ascii() }

fn times(count: Int) -> Text {
  if count == 2 { "twice" } else { "{count} times" }
}

fn list_of(cords: [Cord]) -> Text {
  var text = ""
  for i, cord in cords {
    if i > 0 {
      text.add(if i == cords.size - 1 { " and " } else { ", " })
    }

    text.add(cord.name)
  }

  text
}

expect list_of([:red, :teal, :pink]) == "red, teal and pink"
