// Those whom others keep from going on are reported as stuck, and nobody else is.

import random
import ../doorways { Settings }
import ../src/drawing { Drawing }
import ../src/geometry { Area }
import ./places { wall_with_gap }
import ./scene { Scene, cell, scene_on }

test "a walker that can't move is reported once, after three cells' time and its patience" {
  var scene = scene_on(Drawing.of(".."), max_radius: 600, quota: 1, patience: 50)
  scene.send(scene.add(500, 500, 500, 100), cell(1, 0))
  _ = scene.add(1500, 500, 500)
  _ = scene.finishes_within(79)
  expect scene.events == []
  scene.step()
  expect scene.events == [(:stuck, 0)]
  _ = scene.finishes_within(500)
  expect scene.events == [(:stuck, 0)]
}

test "a stuck walker isn't told again for the same goal, unless it was halted first" {
  var scene = scene_on(Drawing.open(2, 1), max_radius: 500, patience: 50)
  for x in [500, 1500] { _ = scene.add(x, 500, 500) }
  scene.send(0, cell(1, 0))
  expect scene.events_until(100) == [(80, :stuck, 0)]
  is_halted = each(false, true)
  if is_halted { scene.halt(0) }
  scene.send(0, cell(1, 0))
  expect scene.events_until(400) == if is_halted { [(180, :stuck, 0)] } else { [] }
}

test "a walker that has been shut out starts its patience afresh, whether or not it was reported" {
  var scene = scene_on(Drawing.open(5, 1), max_radius: 500, patience: 50)
  door = scene.add_door(cell(3, 0))
  scene.send(scene.add(500, 500, 500), cell(4, 0))
  _ = scene.add(1500, 500, 500, 1)
  shut_after = each(60, 100)
  expect scene.events_until(shut_after) == if shut_after == 60 { [] } else { [(80, :stuck, 0)] }
  scene.shut(door)
  expect scene.events_until(200)
    == [(shut_after + 1, :shut_out, 0), (shut_after + 1, :door_shut, door)]
  scene.open(door)
  expect scene.events_until(400) == [(280, :stuck, 0)]
}

test "a slow walker isn't stuck, and nor are those who wait for it at a door" {
  var scene = scene_on(Drawing.of(wall_with_gap), max_radius: 600, quota: 1, patience: 30)
  scene.send(scene.add(8500, 2500, speed: 5), cell(4, 4))
  for x in [3500, 2500, 1500, 500] { scene.send(scene.add(x, 1500), cell(14, 2)) }
  expect scene.finishes_within(1500)
  expect scene.events.all(event => event.0 == :arrived)
}

test "nor are those whose turn it is, while one who asked later crawls through ahead of them" {
  var scene = scene_on(Drawing.of(wall_with_gap), max_radius: 600, quota: 1, patience: 30)
  for y in [500, 1500, 2500, 3500, 4500] { scene.send(scene.add(4500, y, 500), cell(14, 2)) }
  scene.step()
  scene.send(scene.add(6600, 2500, 500, 1), cell(8, 2))
  _ = scene.finishes_within(1390)
  expect scene.events == []
}

// Lines up `count` walkers on each side of the door, and sends them to the other side.
fn Scene.add_two_lines(edit self, count: Int, east_speed: Int, west_speed: Int) {
  for place in 0..count {
    @send(@add(3500 - place * 1000, 2500, speed: east_speed), cell(14, place))
    @send(@add(11_500 + place * 1000, 2500, speed: west_speed), cell(0, place))
  }
}

test "those who wait at a busy door aren't reported when its turn changes" {
  var scene = scene_on(Drawing.of(wall_with_gap), max_radius: 600, quota: 1, patience: 30)
  scene.add_two_lines(3, 20, 20)
  expect scene.finishes_within(4000)
  expect scene.events.all(event => event.0 == :arrived)
}

test "nobody in line at a door that's in use is stuck, whatever the speeds and the settings" {
  var rng = random.new(each(0..30))
  settings = Settings {
    max_radius: 600,
    admissions_per_turn: rng.between(1, 3),
    patience: rng.between(1, 10),
  }

  var scene = Scene.new(Drawing.of(wall_with_gap), settings)
  scene.add_two_lines(rng.between(1, 4), rng.between(30, 300), rng.between(30, 300))
  while not scene.is_done() and scene.steps < 4000 {
    scene.step()

    // One that's through may really be held up, by those who come the other way.
    for id, actor in scene.actors {
      if actor.status is :waiting { expect not scene.events.has((:stuck, id)) }
    }
  }

  expect scene.is_done()
}

test "everyone is reported when the passage that they wait for never clears" {
  var scene = scene_on(
    Drawing.of(".....##\n.....##\n.......\n.....##\n.....##"),
    max_radius: 600,
    quota: 1,
    patience: 100,
  )
  _ = scene.add(6500, 2500, 500, 1)
  _ = scene.add(5500, 2500, 500, 1)
  scene.send(scene.add(2500, 2500), cell(6, 2))
  scene.send(scene.add(1500, 2500), cell(6, 2))
  scene.send(scene.add(500, 2500), cell(5, 2))
  _ = scene.finishes_within(400)
  expect [2, 3, 4].all(id => scene.events.has((:stuck, id)))
}

const blind_alley = """
  .....###.###.....
  .....###.###.....
  .....###.###.....
  .................
  .....#######.....
  """

test "a walker that loses turn after turn is reported, although others keep getting through" {
  var scene = scene_on(Drawing.of(blind_alley), max_radius: 600, quota: 1, patience: 200)
  _ = scene.add(8500, 500, 500, 1)
  _ = scene.add(8500, 1500, 500, 1)
  blocked = scene.add(3500, 3500)
  scene.send(blocked, cell(8, 0))
  commuters = [scene.add(500, 500), scene.add(16_500, 500)]
  while not scene.events.has((:stuck, blocked)) and scene.steps < 3000 {
    for id in commuters {
      if scene.actors[id].goal is not none { continue }
      scene.send(id, cell(if scene.actors[id].center.x < 8000 { 14 } else { 2 }, 3))
    }

    scene.step()
  }

  expect scene.steps < 1500
  expect scene.events.filter(event => event.0 == :stuck) == [(:stuck, blocked)]
}

const side_alley = """
  ............#####.....
  ............#####.....
  ......................
  ............##.##.....
  ............##.##.....
  """

// Runs the scene for 400 steps, with a steady stream of walkers going east through the alley.
fn Scene.run_stream(edit self, interval: Int) {
  @removes_arrivals = true
  for step in 0..400 {
    if step % interval == 0 { @send(@add(9500, 2500), cell(21, 2)) }
    @step()
  }
}

test "a walker that's admitted and blocked is reported, although others keep passing it" {
  var scene = scene_on(Drawing.of(side_alley), max_radius: 600, quota: 1, patience: 100)
  _ = scene.add(14_500, 3500, 500, 1)
  blocked = scene.add(14_500, 4500, 500)
  scene.send(blocked, cell(21, 2))
  scene.run_stream(40)
  expect scene.events.filter(event => event.0 == :stuck) == [(:stuck, blocked)]
}

test "all who are penned in are reported, wherever that is and however many go by" {
  var rng = random.new(each(0..16))
  var scene =
    scene_on(Drawing.of(side_alley), max_radius: 600, quota: 1, patience: rng.between(1, 100))

  // The pen is either the side alley, or the end of the yard, behind a row of very slow walkers.
  var penned = List<Int>()
  if rng.chance(0.3) {
    _ = scene.add(14_500, 3500, 500, 1)
    penned.push(scene.add(14_500, 4500, rng.between(300, 500)))
  } else {
    column = rng.between(3, 7)
    for row in 0..5 { _ = scene.add(column * 1000 + 500, row * 1000 + 500, 500, 1) }
    for back in 1..=rng.between(1, 3) {
      penned.push(scene.add((column - back) * 1000 + 500, 2500, 500))
    }
  }

  for id in penned { scene.send(id, cell(21, 2)) }
  scene.run_stream(rng.between(15, 50))
  expect penned.all(id => scene.events.has((:stuck, id)))
}

test "a chaser that's penned in is reported, and a new goal then starts the count afresh" {
  var scene = scene_on(Drawing.open(20, 20), max_radius: 500, patience: 50), reports = List<Int>()
  chaser = scene.add(500, 500, 500)
  for (x, y) in [(1500, 500), (1500, 1500), (500, 1500)] { _ = scene.add(x, y, 500, 1) }
  for step in 0..200 {
    if step % 10 == 0 { scene.send(chaser, cell(18 + step / 10 % 2, 18)) }
    scene.step()
    if scene.events.size > reports.size { reports.push(scene.steps) }
  }

  expect reports == [80, 160] and scene.events.all(event => event == (:stuck, chaser))
}

test "a chaser that's turned to and fro in the open isn't reported" {
  var scene = scene_on(Drawing.open(20, 20), max_radius: 500, patience: 50)
  chaser = scene.add(10_500, 10_500)
  if each(false, true) { _ = scene.add(10_500, 12_000) }
  for step in 0..600 {
    if step % 3 == 0 { scene.send(chaser, cell(step / 3 % 2 * 19, 10)) }
    scene.step()
  }

  expect scene.events == []
}

test "a large walker at top speed isn't reported when it's alone" {
  cells = List.filled_by(8 * 9, at => u8(Int(at == 6 * 8 + 7)))
  var scene = scene_on(Drawing { width: 8, height: 9, cells }, max_radius: 3000, patience: 1)
  scene.send(scene.add(3500, 6000, 3000, 3000), cell(7, 0))
  expect scene.finishes_within(10) and scene.events == [(:arrived, 0)]
}

test "a penned walker is reported on time, wherever and however often its goal moves" {
  var rng = random.new(each(0..24))
  (patience, interval) = (rng.between(1, 60), rng.between(1, 20))
  var scene = scene_on(Drawing.open(20, 20), max_radius: 500, patience: patience)

  // The pen has a little slack, and often lies across the edge of a cell.
  (x, y) = (10_000 + rng.below(2) * 500, 10_000 + rng.below(2) * 500)
  chaser = scene.add(x, y, rng.between(480, 500))
  for (across, down) in [(1000, 0), (-1000, 0), (0, 1000), (0, -1000)] {
    _ = scene.add(x + across, y + down, 500, 1)
  }

  // Until its goal first moves, slipping over the edge counts as getting closer.
  var first_goal: Area? = none, has_moved = false, steps_left = patience + 31
  while steps_left > 0 {
    if scene.steps % interval == 0 {
      goal = cell(rng.below(2) * 19, rng.below(20))
      first_goal = first_goal else goal
      has_moved = has_moved or first_goal != some(goal)
      scene.send(chaser, goal)
    }

    scene.step()
    if has_moved { steps_left -= 1 }
  }

  expect scene.events.has((:stuck, chaser))
}

test "a walker that's alone is never reported, whatever its size, speed and goals" {
  var rng = random.new(each(0..40))
  for _ in 0..10 {
    radius = rng.between(1, [500, 4000][rng.below(2)])
    settings = Settings { max_radius: radius, admissions_per_turn: 1, patience: rng.between(1, 3) }
    var scene = Scene.new(Drawing.scattered(edit rng, 12, 12, 20.0 / F64(100 + radius)), settings)
    scene.expects_no_route = true
    (x, y) = (rng.between(radius, 12_000 - radius), rng.between(radius, 12_000 - radius))
    speed = [radius, rng.between(1, radius)][rng.below(2)]
    id = scene.add(x, y, radius, speed) catch :in_wall { continue }
    interval = rng.between(1, 8)
    for step in 0..60 {
      if step % interval == 0 { scene.send(id, cell(rng.below(12), rng.below(12))) }
      scene.step()
    }

    expect not scene.events.has((:stuck, id))
  }
}

test "a penned walker is reported on time and just once, however often its width changes" {
  var scene = scene_on(Drawing.open(20, 20), max_radius: 501, patience: 50)
  penned = scene.add(501, 501, 501)
  for (x, y) in [(1502, 501), (1502, 1502), (501, 1502)] { _ = scene.add(x, y, 500, 1) }
  scene.send(penned, cell(18, 18))

  // A trip's first step is only free if nothing has changed since it began, as with a goal that
  // moves.
  scene.step()

  // It grows back at once, before the others can close in.
  interval = each(1, 7)
  for step in 0..200 {
    if step % interval == 0 {
      for radius in [300, 501] { scene.resize(penned, radius, 100) }
    }

    scene.step()
    expect scene.events == if scene.steps < 80 { [] } else { [(:stuck, penned)] }
  }
}

const dead_end = """
  ..........######
  ..........######
  ................
  ................
  ..........######
  ..........######
  ..........######
  """

// Walker 0 is sent into a dead end that three others plug for good.
fn plugged_dead_end(x: Int, y: Int, radius: Int, patience: Int) -> Scene {
  var scene = scene_on(Drawing.of(dead_end), max_radius: 1000, patience: patience)
  scene.send(scene.add(x, y, radius), Area { ..cell(15, 2), height: 2 })
  for plug in [11_000, 13_000, 15_000] { _ = scene.add(plug, 3000, 1000, 1) }
  scene
}

test "a stuck walker isn't told again when its width changes" {
  var scene = plugged_dead_end(4000, 3000, 300, 200)
  is_once = each(false, true)
  while scene.steps < 6000 {
    scene.step()
    is_due = if is_once { scene.steps == 500 } else { scene.steps % 10 == 0 }
    if is_due {
      scene.resize(0, 900 - scene.actors[0].radius, 100) catch :in_wall | :occupied {}
    }
  }

  expect scene.events == [(:stuck, 0)]
}

test "a blocked walker is reported once and in good time, whatever sizes it takes and when" {
  var rng = random.new(each(0..24))
  (patience, chance) = (rng.between(50, 200), [0.002, 0.03, 0.3][rng.below(3)])
  (x, y) = (rng.between(4000, 7000), rng.between(1000, 6000))
  var scene = plugged_dead_end(x, y, rng.between(100, 1000), patience)
  var is_in = false, due = 1
  while scene.steps < 2000 {
    scene.step()

    // A small walker can really get closer, just once, by squeezing into the dead end's first cell.
    if not is_in and scene.actors[0].center.x >= 10_000 {
      (is_in, due) = (true, scene.events.size + 1)
    }

    if rng.chance(chance) {
      scene.resize(0, rng.between(100, 1000), 100) catch :in_wall | :occupied {}
    }

    // It takes up to 80 steps to get to the plug, and may then edge forward once or twice.
    if scene.steps == 400 + 2 * patience { expect scene.events.has((:stuck, 0)) }
  }

  expect scene.events.size <= due
}

test "a stuck walker that has been resized is told again once it has really got closer" {
  var scene = plugged_dead_end(4000, 3000, 300, 50)
  _ = scene.finishes_within(300)
  radius = each(200, 600)
  while scene.actors[0].radius != radius {
    expect scene.steps < 1000
    scene.resize(0, radius, 100) catch :in_wall | :occupied { scene.step() }
  }

  for plug in [1, 2] { scene.remove(plug) }
  _ = scene.finishes_within(300)
  expect scene.events == [(:stuck, 0), (:stuck, 0)]
}

test "a walker that keeps changing its width isn't stuck as it walks beside another" {
  var rng = random.new(each(0..24))
  var scene = scene_on(Drawing.open(40, 40), max_radius: 600, patience: 1)
  (x, y, interval) = (rng.between(1000, 2000), rng.between(1000, 2000), rng.between(1, 12))
  row = rng.below(38)
  for beside in [0, 2] {
    scene.send(scene.add(x, y + beside * 1000, 500), cell(39, row + beside))
  }

  while scene.actors[0].goal is not none and scene.steps < 1000 {
    scene.step()
    if scene.steps % interval == 0 {
      scene.resize(0, 1001 - scene.actors[0].radius, 100) catch :occupied {}
    }
  }

  expect scene.events.has((:arrived, 0)) and not scene.events.has((:stuck, 0))
}
