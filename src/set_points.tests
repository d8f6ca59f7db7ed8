fn stages_of(pairs: [(Level, Level)]) -> List<Stage> {
  pairs.map(((stop, start)) => Stage { start, stop })
}

// Returns what each of the levels calls for, in turn.
fn demands(pairs: [(Level, Level)], levels: [Level]) -> List<Demand> {
  set_points = SetPoints.new(stages_of(pairs), high_alarm: 2500)
  var demand: Demand = 0, all = List<Demand>()
  for level in levels {
    demand = set_points.demand(level, demand)
    all.push(demand)
  }

  all
}

const three_stages: List<(Level, Level)> = [(400, 1000), (700, 1500), (1100, 2000)]

test "a stage comes on at its start point, and stays on down to its stop point" {
  expect demands(three_stages, [999, 1000, 1499, 1500, 1999, 2000]) == [0, 1, 1, 2, 2, 3]
  expect demands(three_stages, [2000, 1101, 1100, 701, 700, 401, 400]) == [3, 3, 2, 2, 1, 1, 0]
  expect demands(three_stages, [1500, 700, 1499]) == [2, 1, 1]
}

test "a level can jump past several set points" {
  expect demands(three_stages, [Int.max_value(), Int.min_value(), 1500, -3]) == [3, 0, 2, 0]
}

test "stages can share a stop point" {
  expect demands([(400, 1000), (400, 1500)], [1500, 401, 400]) == [2, 2, 0]
}

test "a stage can start at the high alarm" {
  expect demands([(400, 1000), (700, 2500)], [2499, 2500]) == [1, 2]
}

test "set points that make no sense are refused" {
  expect demands([(400, 1000)], []) fails :stage_count
  expect demands([(400, 1000), (1500, 1500)], []) fails :stop_not_below_start
  expect demands([(400, 1000), (700, 1000)], []) fails :out_of_order
  expect demands([(400, 1000), (399, 1500)], []) fails :out_of_order
  expect demands([(400, 1000), (700, 2501)], []) fails :low_alarm
}
