import random
import ./src/drawing { Drawing }
import ./src/geometry { Cell }
import ./tests/scene { Scene }

const settings = Settings { max_radius: 1000, admissions_per_turn: 5, patience: 100 }

const bend = """
  ..#..
  ..#..
  .....
  """

const top_right = Area { column: 4, row: 0, width: 1, height: 1 }
const start = Point { x: 500, y: 500 }

test "each trip's arrival is reported once" {
  var scene = Scene.new(Drawing.of(bend), settings)
  id = scene.add(start.x, start.y, each(100, 499, 500), 100)
  for goal in [top_right, top_right, start.cell().block(1)] {
    scene.send(id, goal)
    expect scene.events_until(scene.steps + 200) is [(_, :arrived, 0)]
    expect goal.has(scene.centers()[0].cell())
  }
}

test "a trip that's replaced, halted or removed has no arrival" {
  var scene = Scene.new(Drawing.of(bend), settings)
  id = scene.add(start.x, start.y, 300, 100)
  scene.send(id, start.cell().block(1))
  scene.send(id, top_right)
  expect scene.events_until(10) == []
  if each(true, false) { scene.halt(id) } else { scene.remove(id) }
  expect scene.events_until(210) == []
}

test "a walker in the open goes straight, at its speed" {
  var scene = Scene.new(Drawing.of(bend), settings)
  scene.send(scene.add(500, 2500, 300, 70), Cell { column: 4, row: 2 }.block(1))
  scene.run(10)
  expect scene.centers()[0] == Point { x: 1200, y: 2500 }
}

test "a lone walker arrives if it has a route, even with no room to spare" (seed: u32) {
  var rng = random.new(seed)
  radius = try rng.choice([100, 333, 490, 499, 500, 501, 800, 999, 1000])
  drawing = Drawing.scattered(edit rng, 9, 9, if radius > 500 { 0.08 } else { 0.3 })
  var scene = Scene.new(drawing, settings)
  center = Point { x: rng.between(2, 16) * 500, y: rng.between(2, 16) * 500 }
  id = scene.add(center.x, center.y, radius, rng.between(30, radius)) catch :in_wall { return }
  goal = Cell { column: rng.below(9), row: rng.below(9) }.block(1)
  map = DistanceMap.new(drawing.floor(), goal, span_of(radius))
  distance = map.distance(map.block_at(center)) else return
  scene.send(id, goal)
  scene.run(10 + 2 * (distance + 1000) / scene.actors[0].speed)
  expect scene.events == [(:arrived, id)]
}

test "walkers share a map only if they have the same goal and span" {
  var crowd = Scene.new(Drawing.of(bend), settings).crowd
  crowd.send(crowd.add(Point { x: 500, y: 2500 }, 300, 100), top_right)
  expect crowd.map_for(top_right, 2).span == 2
  expect crowd.map_for(start.cell().block(1), 1).goal == start.cell().block(1)
}

test "a bad floor or bad settings are refused" {
  expect Crowd.new(each(0, -1, 3, Int.max_value()), 2, [0, 0, 0, 0], settings) fails :bad_floor
  expect Crowd.new(1, max_side + 1, List.filled(max_side + 1, u8(0)), settings) fails :bad_floor
  expect Crowd.new(1, 1, [0], Settings {
    ..settings,
    max_radius: each(0, 4001),
  }) fails :bad_settings

  expect Crowd.new(1, 1, [0], Settings { ..settings, patience: 0 }) fails :bad_settings
  expect Crowd.new(1, 1, [0], Settings { ..settings, admissions_per_turn: 0 }) fails :bad_settings
}

test "a bad walker is refused" {
  var crowd = Scene.new(Drawing.of(bend), settings).crowd
  expect crowd.add(start, each(0, 1001), 1) fails :bad_radius
  expect crowd.add(start, 300, each(0, 301)) fails :bad_speed
  expect crowd.add(
    Point { x: each(299, 1701, Int.max_value(), Int.min_value()), y: 500 },
    300,
    1,
  ) fails :in_wall

  expect crowd.add(start, 300, 300) == 0
  expect crowd.add(Point { x: 1099, y: 500 }, 300, 1) fails :occupied
  expect crowd.add(Point { x: 1100, y: 500 }, 300, 1) == 1
}

test "a goal is taken only if it's on the floor" (goal: Area) {
  var crowd = Scene.new(Drawing.of(bend), settings).crowd
  id = crowd.add(start, 300, 100)
  fits = goal.column >= 0
    and goal.row >= 0
    and goal.width > 0
    and goal.height > 0
    and i128(goal.column) + goal.width <= 5
    and i128(goal.row) + goal.height <= 3

  if fits { crowd.send(id, goal) } else { expect crowd.send(id, goal) fails :bad_goal }
}

test "a removed walker's id is never used again" {
  var crowd = Scene.new(Drawing.of(bend), settings).crowd
  crowd.remove(crowd.add(start, 300, 100))
  expect crowd.add(start, 300, 100) == 1
  expect crowd.send(each(-1, 0, 2), top_right) fails :unknown_walker
  expect crowd.halt(0) fails :unknown_walker
  expect crowd.remove(0) fails :unknown_walker
  expect crowd.positions() == [Position { walker: 1, center: start, status: :idle }]
}

test "a walker loses its right of way out of a door when that opens again" {
  var scene = Scene.new(Drawing.of(bend), settings)
  _ = scene.add(start.x, start.y, 300, 100)
  door = scene.add_door(start.cell().block(1))
  scene.shut(door)
  expect scene.events_until(1) == [] and scene.crowd.walkers[0].exit is not none
  scene.open(door)
  expect scene.events_until(2) == [] and scene.crowd.walkers[0].exit is none
}
