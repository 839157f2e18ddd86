import ../point { at }
import ../senses { Cord }
import ./helpers { hand_tug, pulling, remembering }
import ./memory { Memories }

const free: Stuck = [false; cord_count]

fn plan_for(memories: Memories, x: F64, stuck: Stuck = free) -> Plan {
  goal = Goal { part: :hand, place: at(x, 0.0) }
  plan_reach(memories.all, goal, Hunches(memories.all), stuck) else panic("it has memories")
}

test "it blends two memories to reach a place that it has never touched" {
  memories = remembering([hand_tug(:red, 20, 40.0), hand_tug(:red, 80, 160.0)])
  expect plan_for(memories, 100.0).pulls == pulling(:red, 50)
  expect plan_for(memories, 80.0).pulls == pulling(:red, 40)
  expect plan_for(memories, 80.0).expected == at(80.0, 0.0)
}

test "beyond all that it has tried, it can only repeat its farthest tug" {
  memories = remembering([hand_tug(:red, 20, 40.0), hand_tug(:red, 60, 120.0)])
  expect plan_for(memories, 200.0)
    == Plan { sources: [1], pulls: pulling(:red, 60), expected: at(120.0, 0.0) }
}

test "it doesn't blend two tugs that have little in common" {
  memories = remembering([
    hand_tug(:red, 0, 0.0),
    hand_tug(:red, 100, 180.0),
    hand_tug(:blue, 100, 230.0),
  ])
  expect plan_for(memories, 200.0).sources == [1]
}

test "it passes over a memory that it doubts, or that needs a string that's stuck" {
  var memories = remembering([
    hand_tug(:red, 0, 0.0),
    hand_tug(:red, 100, 200.0),
    hand_tug(:blue, 100, 180.0),
  ])
  expect plan_for(memories, 200.0).pulls == pulling(:red, 100)

  var stuck = free
  stuck[Int(Cord.red)] = true
  expect plan_for(memories, 200.0, stuck: stuck).pulls == pulling(:blue, 100)

  memories.doubt_back_from(1, :hand, 50)
  expect plan_for(memories, 200.0).pulls == pulling(:blue, 100)
}
