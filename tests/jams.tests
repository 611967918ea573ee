// Walkers who block each other get free.

import random
import ../doorways { Crowd, Settings }
import ../src/drawing { Drawing }
import ../src/geometry { Area, Point }
import ./scene { Scene, cell, scene_on }

const corridor = """
  .....#######.....
  .....#######.....
  .................
  .....#######.....
  .....#######.....
  """

test "two who start face to face in a corridor sort themselves out" {
  var scene = scene_on(Drawing.of(corridor), quota: 3)
  scene.send(scene.add(6500, 2500), cell(16, 2))
  scene.send(scene.add(10_500, 2500), cell(0, 2))
  expect scene.finishes_within(500)
}

test "a walker with no goal is moved out of a corridor" {
  var scene = scene_on(Drawing.of(corridor), quota: 3)
  _ = scene.add(8500, 2500)
  scene.send(scene.add(500, 2500), cell(16, 2))
  expect scene.finishes_within(400)
}

const winding = """
  ....#...#####....
  ....#.#.#...#....
  ......#.#.#.#....
  ....###...#......
  """

test "a walker that starts in a winding corridor goes out ahead of one who's admitted" {
  var scene = scene_on(Drawing.of(winding), max_radius: 500, quota: 3)
  scene.send(scene.add(3500, 2500, 500), cell(16, 0))
  scene.step()
  other = scene.add(7500, 500, 500)
  if each(true, false) { scene.send(other, cell(0, 0)) }
  expect scene.finishes_within(750)
  expect scene.events[0] == (:arrived, 0)
}

test "a grant is taken back from one who can't get past a walker that's waiting to leave a dead end" {
  var scene =
    scene_on(Drawing.of(".....####\n.....####\n.........\n.....####\n.....####"), quota: 3)
  scene.send(scene.add(4500, 2500), cell(8, 2))
  scene.step()
  scene.send(scene.add(8500, 2500), cell(0, 0))
  expect scene.finishes_within(600)
}

const arcade = """
  ...............
  ...............
  ...............
  #.#.#.#.#.#.#.#
  #.............#
  #.###########.#
  ......###......
  ......###......
  ......###......
  """

test "two take turns in an arcade, although they'll both leave it for the same street" {
  var scene = scene_on(Drawing.of(arcade), max_radius: 500, quota: 3)
  scene.send(scene.add(500, 7500, 500), cell(14, 2))
  scene.send(scene.add(14_500, 7500, 500), cell(0, 2))
  expect scene.finishes_within(500)
  expect scene.events.all(event => event.0 == :arrived)
}

// One walker is let into a dead end that's full, and five then ask to go another way.
fn jam_at_dead_end(quota: Int, patience: Int) -> Scene {
  var scene =
    scene_on(Drawing.of(".....##\n.....##\n.......\n.....##\n.....##"), 500, quota, patience)
  _ = scene.add(6500, 2500, 500, 1)
  holder = scene.add(4500, 2500)
  scene.send(holder, cell(6, 2))
  scene.step()
  for row in 0..5 { scene.send(scene.add(500, row * 1000 + 500), cell(5, 2)) }
  while scene.actors[holder].status == :admitted and scene.steps < 500 { scene.step() }
  expect scene.actors[holder].status == :waiting
  scene
}

test "a grant that's taken back passes on with its quota, since its holder now waits opposite" {
  scene = jam_at_dead_end(3, 200)
  expect scene.actors.count(actor => actor.status == :admitted) == 3
}

test "a grant with no limit is taken back like any other" {
  scene = jam_at_dead_end(Int.max_value(), 200)
  expect scene.actors.count(actor => actor.status == :admitted) == 5
}

// The shifts spread the settings over every size that an Int can have.
test "a jam is handled with any settings that are accepted" (quota_shift: u8, patience_shift: u8) {
  quota = Int.max_value() >> (quota_shift % 63)
  scene = jam_at_dead_end(quota, Int.max_value() >> (patience_shift % 63))
  expect scene.actors.count(actor => actor.status == :admitted) == min(quota, 5)
}

test "a jammed grant is taken back, although its holder's goal keeps moving" {
  var scene = scene_on(Drawing.of(corridor), max_radius: 500, quota: 3)
  _ = scene.add(5500, 2500, 500, 1)
  chaser = scene.add(4500, 2500)
  scene.send(chaser, cell(16, 0))
  scene.step()
  rival = scene.add(14_500, 2500)
  scene.send(rival, cell(0, 2))
  while scene.actors[rival].status != :admitted and scene.steps < 500 {
    scene.send(chaser, cell(14 + scene.steps % 3, scene.steps % 5))
    scene.step()
  }

  expect scene.steps < 150
}

test "a walker with no goal gets out of a corner that it blocks a door from" {
  var scene = scene_on(
    Drawing.of(".....\n.....\n.....\n##..#\n.....\n.....\n....."),
    max_radius: 800,
    quota: 3,
  )
  _ = scene.add(4200, 4800, 800)
  scene.send(scene.add(1000, 6000, 800), cell(0, 0))
  expect scene.finishes_within(1500)
}

const two_gaps = """
  ..........#........
  ..........##.......
  ...................
  ........#..##......
  ............#......
  ...................
  """

test "two get past each other where there's only a cell between two gaps" {
  var scene = scene_on(Drawing.of(two_gaps), quota: 3)
  scene.send(scene.add(2978, 2953, 272, 130), cell(18, 3))
  scene.send(scene.add(17_042, 3687, 300, 100), cell(0, 1))
  expect scene.finishes_within(2000)
}

const pocket = """
  ......#.##...#.#......
  ......#..#.....#......
  .......#..#...#.......
  ......................
  .............#........
  ...........###........
  .......#.#..#.........
  ........#.............
  """

test "a walker backs off from one that it has shut in beside a passage" {
  var scene = scene_on(Drawing.of(pocket), max_radius: 500, quota: 3)
  scene.send(scene.add(2575, 5606, 500, 96), cell(21, 7))
  scene.send(scene.add(19_004, 3473, 500, 89), cell(0, 6))
  expect scene.finishes_within(2000)
}

// Jams are rare, so this plays many games, and leaves the other rules to the scenes.
test "two who meet among scattered walls always get past each other" {
  set_time_limit(120s)
  var rng = random.new(each(0..60))
  for _ in 0..100 {
    cells = List.filled_by(15 * 5, at => u8(Int(4 <= at % 15 < 11 and rng.chance(0.2))))
    max_radius = try rng.choice([300, 400, 500])
    var crowd =
      Crowd.new(15, 5, cells, Settings { max_radius, admissions_per_turn: 3, patience: 200 })
    for column in [0, 14] {
      center = Point { x: column * 1000 + 500, y: rng.below(5) * 1000 + 500 }
      id = crowd.add(center, rng.between(max_radius - 50, max_radius), rng.between(100, 140))
      crowd.send(id, cell(14 - column, rng.below(5)))
    }

    var trips_left = 2, steps = 0
    while trips_left > 0 and steps < 5000 {
      crowd.step(event => if event.kind is not :stuck { trips_left -= 1 })
      steps += 1
    }

    expect trips_left == 0
  }
}

// Returns six rooms of 5 by 5 cells, with a door of 1 to 3 cells anywhere in each shared wall.
fn six_rooms(edit rng: random.Rng) -> Drawing {
  var cells = List.filled_by(17 * 11, at => u8(Int(at % 17 % 6 == 5 or at / 17 == 5)))
  for (column, row) in [(5, 0), (11, 0), (5, 6), (11, 6), (0, 5), (6, 5), (12, 5)] {
    width = rng.between(1, 3)
    first = rng.between(0, 5 - width)
    for along in first..first + width {
      cells[if row == 5 { row * 17 + column + along } else { (row + along) * 17 + column }] = 0
    }
  }

  Drawing { width: 17, height: 11, cells }
}

test "everyone crosses a house of small rooms, wherever its doors are" {
  set_time_limit(120s)
  var rng = random.new(each(0..12))
  settings = Settings {
    max_radius: rng.between(300, 500),
    admissions_per_turn: rng.between(1, 8),
    patience: 200,
  }

  var scene = Scene.new(six_rooms(edit rng), settings)
  for _ in 0..30 {
    (x, y) = (rng.below(17_000), rng.below(11_000))
    radius = rng.between(200, settings.max_radius)
    id = scene.add(x, y, radius, rng.between(100, 200)) catch :in_wall | :occupied { continue }
    scene.send(id, Area {
      column: rng.below(3) * 6 + 1,
      row: rng.below(2) * 6 + 1,
      width: 3,
      height: 3,
    })
  }

  expect scene.finishes_within(3000)
}
