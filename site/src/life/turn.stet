// One tug, from when it's chosen until the next one is.
import ./act { Act }
import ./intent { Intent }
import ./puppet { Outcome }

// How a tug went. The cases that name an act are for the tug that completes it.
pub type Result =
  | played
  | missed
  | fluke
  | touched
  | first(Act)
  | again(Act)
  | nailed(Act)
  | botched(Act)
  | ovation

pub data Landing { outcome: Outcome, result: Result }

pub fn Landing.is_startling(self) -> Bool {
  @outcome.surprise >= 25 and @result is :played | :missed
}

// The tug that's under way. It `follows_on` if it goes straight on from the last pose, as the
// beats of a wave do, and doesn't start from rest.
pub data Turn { intent: Intent, follows_on: Bool = false, landing: Landing? = none }

// What it has chosen to do, and hasn't yet done.
pub spec fn pending(turn: Turn?) -> Intent? {
  if turn is some(present) and present.landing is none { present.intent } else { none }
}
