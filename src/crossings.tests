import ./drawing { Drawing }

const fork = """
  ...#####...
  ...........
  ...##.##...
  #####.#####
  ...........
  ...........
  """

fn crossing(start: (Int, Int), goal: (Int, Int)) -> Crossing? {
  floor = Drawing.of(fork).floor()
  map = DistanceMap.new(floor, Cell { column: goal.0, row: goal.1 }.block(1), 1)
  next_crossing(Passages.find(floor, 2), map, Cell { column: start.0, row: start.1 })
}

test "a crossing begins just before the passage, and ends just after it" {
  expect crossing((0, 1), (10, 1)) is some(Crossing { entry: 8000, exit: 2000, .. })
}

test "routes go the same way if they leave by the same mouth, wherever they start" {
  east = try crossing((0, 1), (10, 1))
  expect east.is_same_way(try crossing(each((1, 0), (5, 1), (0, 5)), each((10, 0), (8, 1))))
  expect not east.is_same_way(try crossing((10, 1), (0, 1)))
  expect not east.is_same_way(try crossing((0, 1), (0, 5)))
}

test "a goal inside the passage is a direction of its own" {
  expect crossing((0, 1), (5, 2))?.direction == some(:to_goal(Cell { column: 5, row: 2 }.block(1)))
}

test "a route that only passes a mouth has no crossing" {
  expect crossing((0, 4), (10, 4)) is none and crossing((8, 1), (10, 1)) is none
}
