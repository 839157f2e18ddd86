// Planning a reach. All that a plan has to go on is memories, and what's worked out from them.
import ../point { Point }
import ../senses { Part, Pulls, Stuck, cord_count, slack }
import ./hunches { Hunches }
import ./memory { Memory }

// A plan has at most this many shares, and one memory may hold several of them.
const most_shares = 6

// Only the few best memories are worth blending.
const shortlist_size = 10

// A blend of two tugs that have little in common would be like neither.
const widest_blend = 150.0

// Hauling a string all the way counts as missing by this much, so it prefers tidy tugs.
const effort_cost = 9.0

// `sources` are positions in the memories. `expected` is where the part should end up.
pub data Plan { sources: List<Int>, pulls: Pulls, expected: Point }

// What the puppet wants: to put this part at this place.
pub data Goal { part: Part, place: Point }

pub fn plan_reach(memories: [Memory], goal: Goal, hunches: Hunches, stuck: Stuck) -> Plan? {
  claim (result is none) == memories.is_empty()

  // Every pull is the average of that string's pulls in some tugs that it remembers.
  claim if result is some(plan) {
    plan.sources.size > 0 and every source in plan.sources { 0 <= source < memories.size }
  }

  claim if result is some(plan) {
    every cord in 0..cord_count {
      plan.pulls[cord]
        == plan.sources.sum(source => Int(memories[source].tug.pulls[cord])) / plan.sources.size
    }
  }

  // It never finds a use for a string by magic: no pull is harder than one that it has tried.
  claim if result is some(plan) {
    every cord in 0..cord_count {
      any memory in memories { memory.tug.pulls[cord] >= plan.pulls[cord] }
    }
  }

  // It expects the part to go to the average of where it saw that part go, in those same tugs.
  claim if result is some(plan) {
    identical(plan.expected, total_seen(memories, plan.sources, goal.part) / F64(plan.sources.size))
  }

  if memories.is_empty() { return none }
  sources = choose_sources(memories, goal, hunches, stuck)
  var pulls = slack
  for cord in 0..cord_count { pulls[cord] = average_pull(memories, sources, cord) }
  Plan { sources, pulls, expected: average_place(memories, sources, goal.part) }
}

// The sum of the places where a part was seen, in some remembered tugs.
spec fn total_seen(memories: [Memory], sources: [Int], part: Part) -> Point {
  require every source in sources { 0 <= source < memories.size }

  last = sources.last() else return Point { x: 0.0, y: 0.0 }
  total_seen(memories, sources[..sources.size - 1], part) + memories[last].tug.seen[Int(part)]
}

fn average_pull(memories: [Memory], sources: [Int], cord: Int) -> Int {
  sources.sum(source => Int(memories[source].tug.pulls[cord])) / sources.size
}

fn average_place(memories: [Memory], sources: [Int], part: Part) -> Point {
  var total = Point {}
  for done, source in sources {
    invariant every earlier in sources[..done] { 0 <= earlier < memories.size }
    invariant identical(total, total_seen(memories, sources[..done], part))

    total += memories[source].tug.place(part)
  }

  total / F64(sources.size)
}

// How much worse than it looks a memory is likely to turn out.
fn handicap(memory: Memory, part: Part, hunches: Hunches, stuck: Stuck) -> F64 {
  var possible = memory.tug.pulls, effort = 0.0
  for cord, pull in memory.tug.pulls {
    effort += F64(pull) / 100.0
    if stuck[cord] { possible[cord] = 0 }
  }

  memory.doubt(part) + effort_cost * effort + 2.0 * hunches.shift(part, memory.tug.pulls, possible)
}

data Candidate { source: Int, handicap: F64, cost: F64 }

// The best memories for a goal, with the very best first.
fn shortlist(memories: [Memory], goal: Goal, hunches: Hunches, stuck: Stuck) -> List<Candidate> {
  claim result.is_empty() == memories.is_empty()
  claim every candidate in result { 0 <= candidate.source < memories.size }

  var candidates = List<Candidate>()
  for source, memory in reverse memories {
    extra = handicap(memory, goal.part, hunches, stuck)
    cost = extra + memory.tug.place(goal.part).distance(goal.place)
    candidates.push(Candidate { source, handicap: extra, cost })
  }

  candidates.sort_with((a, b) => a.cost < b.cost)
  candidates.truncate(shortlist_size)
  candidates
}

// Starts from the best memory, and keeps stirring in whichever brings the blend nearest the goal.
fn choose_sources(memories: [Memory], goal: Goal, hunches: Hunches, stuck: Stuck) -> List<Int> {
  require not memories.is_empty()

  claim result.size > 0 and every source in result { 0 <= source < memories.size }

  candidates = shortlist(memories, goal, hunches, stuck)
  first = candidates[0]
  similar = candidates.filter(other => {
    (from, to) = (memories[first.source].tug.pulls, memories[other.source].tug.pulls)
    hunches.shift(goal.part, from, to) <= widest_blend
  })

  var mix: List<Candidate> = [first], best = copy mix
  for _ in 1..most_shares {
    mix.push(similar.min_by(next => mix_cost(memories, copy mix + [next], goal)) else break)
    if mix_cost(memories, mix, goal) < mix_cost(memories, best, goal) - 0.5 { best = mix }
  }

  best.map(candidate => candidate.source)
}

fn mix_cost(memories: [Memory], mix: [Candidate], goal: Goal) -> F64 {
  place = average_place(memories, mix.map(candidate => candidate.source), goal.part)
  place.distance(goal.place) + mix.sum(candidate => candidate.handicap) / F64(mix.size)
}
