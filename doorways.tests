import random
import ./src/drawing { Drawing }
import ./src/geometry { Cell }
import ./src/reports { EventKind }

const settings = Settings { max_radius: 1000, admissions_per_turn: 5, patience: 100 }

const bend = """
  ..#..
  ..#..
  .....
  """

const top_right = Area { column: 4, row: 0, width: 1, height: 1 }
const start = Point { x: 500, y: 500 }

fn crowd_on(drawing: Drawing) -> Crowd {
  Crowd.new(drawing.width, drawing.height, drawing.cells, settings)
}

fn Crowd.run(edit self, steps: Int) -> List<(EventKind, WalkerId)> {
  var events = List<(EventKind, WalkerId)>()
  for _ in 0..steps { @step(event => events.push((event.kind, event.walker))) }
  events
}

test "each trip's arrival is reported once" {
  var crowd = crowd_on(Drawing.of(bend))
  id = crowd.add(start, each(100, 499, 500), 100)
  for goal in [top_right, top_right, start.cell().block(1)] {
    crowd.send(id, goal)
    expect crowd.run(200) == [(:arrived, id)]
    expect goal.has(crowd.positions()[0].center.cell())
  }
}

test "a trip that's replaced, halted or removed has no arrival" {
  var crowd = crowd_on(Drawing.of(bend))
  id = crowd.add(start, 300, 100)
  crowd.send(id, start.cell().block(1))
  crowd.send(id, top_right)
  expect crowd.run(10) == []
  if each(true, false) { crowd.halt(id) } else { crowd.remove(id) }
  expect crowd.run(200) == []
}

test "a walker in the open goes straight, at its speed" {
  var crowd = crowd_on(Drawing.of(bend))
  crowd.send(crowd.add(Point { x: 500, y: 2500 }, 300, 70), Cell { column: 4, row: 2 }.block(1))
  _ = crowd.run(10)
  expect crowd.positions()[0].center == Point { x: 1200, y: 2500 }
}

test "a lone walker arrives if it has a route, even with no room to spare" (seed: u32) {
  var rng = random.new(seed)
  radius = try rng.choice([100, 333, 490, 499, 500, 501, 800, 999, 1000])
  var crowd = crowd_on(Drawing.scattered(edit rng, 9, 9, if radius > 500 { 0.08 } else { 0.3 }))
  center = Point { x: rng.between(2, 16) * 500, y: rng.between(2, 16) * 500 }
  id = crowd.add(center, radius, rng.between(30, radius)) catch :in_wall { return }
  goal = Cell { column: rng.below(9), row: rng.below(9) }.block(1)
  map = DistanceMap.new(crowd.floor, goal, span_of(radius))
  distance = map.distance(map.block_at(center)) else return
  crowd.send(id, goal)
  expect crowd.run(10 + 2 * (distance + 1000) / crowd.walkers[0].speed) == [(:arrived, id)]
}

test "walkers share a map only if they have the same goal and span" {
  var crowd = crowd_on(Drawing.of(bend))
  crowd.send(crowd.add(Point { x: 500, y: 2500 }, 300, 100), top_right)
  expect crowd.map_for(top_right, 2).span == 2
  expect crowd.map_for(start.cell().block(1), 1).goal == start.cell().block(1)
}

test "a bad floor or bad settings are refused" {
  expect Crowd.new(each(0, -1, 3, Int.max_value()), 2, [0, 0, 0, 0], settings) fails :bad_floor
  expect Crowd.new(1, max_side + 1, List.filled(max_side + 1, u8(0)), settings) fails :bad_floor
  expect Crowd.new(1, 1, [0], Settings {
    ..settings,
    max_radius: each(0, 4001),
  }) fails :bad_settings

  expect Crowd.new(1, 1, [0], Settings { ..settings, patience: 0 }) fails :bad_settings
  expect Crowd.new(1, 1, [0], Settings { ..settings, admissions_per_turn: 0 }) fails :bad_settings
}

test "a bad walker is refused" {
  var crowd = crowd_on(Drawing.of(bend))
  expect crowd.add(start, each(0, 1001), 1) fails :bad_radius
  expect crowd.add(start, 300, each(0, 301)) fails :bad_speed
  expect crowd.add(
    Point { x: each(299, 1701, Int.max_value(), Int.min_value()), y: 500 },
    300,
    1,
  ) fails :in_wall

  expect crowd.add(start, 300, 300) == 0
  expect crowd.add(Point { x: 1099, y: 500 }, 300, 1) fails :occupied
  expect crowd.add(Point { x: 1100, y: 500 }, 300, 1) == 1
}

test "a goal is taken only if it's on the floor" (goal: Area) {
  var crowd = crowd_on(Drawing.of(bend))
  id = crowd.add(start, 300, 100)
  fits = goal.column >= 0
    and goal.row >= 0
    and goal.width > 0
    and goal.height > 0
    and i128(goal.column) + goal.width <= 5
    and i128(goal.row) + goal.height <= 3

  if fits { crowd.send(id, goal) } else { expect crowd.send(id, goal) fails :bad_goal }
}

test "a removed walker's id is never used again" {
  var crowd = crowd_on(Drawing.of(bend))
  crowd.remove(crowd.add(start, 300, 100))
  expect crowd.add(start, 300, 100) == 1
  expect crowd.send(each(-1, 0, 2), top_right) fails :unknown_walker
  expect crowd.halt(0) fails :unknown_walker
  expect crowd.remove(0) fails :unknown_walker
  expect crowd.positions() == [Position { walker: 1, center: start, status: :idle }]
}

test "a walker loses its right of way out of a door when that opens again" {
  var crowd = crowd_on(Drawing.of(bend))
  _ = crowd.add(start, 300, 100)
  door = crowd.add_door(start.cell().block(1))
  crowd.shut_door(door)
  expect crowd.run(1) == [] and crowd.walkers[0].exit is not none
  crowd.open_door(door)
  expect crowd.run(1) == [] and crowd.walkers[0].exit is none
}
