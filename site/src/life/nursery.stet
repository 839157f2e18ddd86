// A day in the nursery: one tug after another, each chosen and then made.
import json { Json }
import random { Rng }
import ../body/skeleton { Pose, at_rest }
import ../senses { Pulls, slack }
import ./album { Album }
import ./intent { Intent, free_play }
import ./puppet { Outcome, Puppet }

// All that lasts from one visit to the next.
pub data Life { puppet: Puppet = Puppet(), album: Album = Album() }
pub Life is Json

// The tug that's under way. It has an outcome once it has landed.
pub data Turn { intent: Intent, outcome: Outcome? = none }

pub type Nursery { pub readonly life: Life, pub readonly turn: Turn? = none }

pub fn Nursery.new(life: Life) -> Nursery { Nursery { life } }

pub fn Nursery.begin_turn(edit self, edit rng: Rng) {
  @turn = Turn { intent: free_play(@life.puppet, edit rng) }
}

// The tug is made with the strings as they are now, which may have changed since it was chosen.
pub fn Nursery.land_turn(edit self) {
  turn = @turn else return
  if turn.outcome is not none { return }
  @turn = Turn { intent: turn.intent, outcome: @life.puppet.tug(turn.intent.attempt) }
}

// The pose and the pulls that the present tug leads to.
pub fn Nursery.heading(self) -> (Pose, Pulls) {
  attempt = (@turn else return (at_rest, slack)).intent.attempt
  (@life.puppet.pose_for(attempt), @life.puppet.rig.allow(attempt.pulls))
}
