import ../point { at }
import ../senses { Cord, Tug }
import ./helpers { hand_tug, pulling, remembering }
import ./memory { Memories }

const free: Stuck = [false; cord_count]

fn plan_for(memories: Memories, x: F64, stuck: Stuck = free) -> Plan {
  goal = Goal { part: :hand, place: at(x, 0.0) }
  plan_reach(memories.all, goal, Hunches(memories.all), stuck) else panic("it has memories")
}

test "it blends two memories to reach a place that it has never touched" {
  memories = remembering([hand_tug(:red, 20, 40.0), hand_tug(:red, 80, 160.0)])
  expect plan_for(memories, 100.0).pulls == pulling(:red, 50)
  expect plan_for(memories, 80.0).pulls == pulling(:red, 40)
  expect plan_for(memories, 80.0).expected == at(80.0, 0.0)
}

test "beyond all that it has tried, it can only repeat its farthest tug" {
  memories = remembering([hand_tug(:red, 20, 40.0), hand_tug(:red, 60, 120.0)])
  expect plan_for(memories, 200.0)
    == Plan { sources: [1], pulls: pulling(:red, 60), expected: at(120.0, 0.0) }
}

test "it doesn't blend two tugs that have little in common" {
  memories = remembering([
    hand_tug(:red, 0, 0.0),
    hand_tug(:red, 100, 180.0),
    hand_tug(:blue, 100, 230.0),
  ])
  expect plan_for(memories, 200.0).sources == [1]
}

test "it passes over a memory that it doubts, or that needs a string that's stuck" {
  var memories = remembering([
    hand_tug(:red, 0, 0.0),
    hand_tug(:red, 100, 200.0),
    hand_tug(:blue, 100, 180.0),
  ])
  expect plan_for(memories, 200.0).pulls == pulling(:red, 100)

  var stuck = free
  stuck[Int(Cord.red)] = true
  expect plan_for(memories, 200.0, stuck: stuck).pulls == pulling(:blue, 100)

  memories.doubt_back_from(1, :hand, 50)
  expect plan_for(memories, 200.0).pulls == pulling(:blue, 100)
}

type Place = Int where -500 <= it <= 500
data Recalled { pulls: Pulls, places: [(Place, Place); 4] }

test "it never expects a part beyond where it has seen that part" (
  first: Recalled,
  rest: [Recalled],
  x: Place,
  y: Place,
  part: Part,
) {
  tugs = ([first] + rest).map(recalled => {
    var tug = Tug { pulls: recalled.pulls, seen: [Point {}; 4] }
    for i, (across, down) in recalled.places { tug.seen[i] = at(F64(across), F64(down)) }
    tug
  })

  memories = remembering(tugs)
  goal = Goal { part, place: at(F64(x), F64(y)) }
  plan = plan_reach(memories.all, goal, Hunches(memories.all), free) else panic("it has memories")
  seen = plan.sources.map(source => memories.all[source].tug.seen[Int(part)])
  expect seen.any(it => it.x <= plan.expected.x) and seen.any(it => it.x >= plan.expected.x)
  expect seen.any(it => it.y <= plan.expected.y) and seen.any(it => it.y >= plan.expected.y)
}
