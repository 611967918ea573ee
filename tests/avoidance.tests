// Walkers steer round each other in the open.

import math { tau }
import ../src/drawing { Drawing }
import ./scene { cell, scene_on }

test "two who meet head on both keep right, and are hardly slowed" {
  var scene = scene_on(Drawing.open(11, 5), quota: 5)
  scene.send(scene.add(500, 2500), cell(10, 2))
  scene.send(scene.add(10_500, 2500), cell(0, 2))
  while scene.actors[0].center.x < scene.actors[1].center.x and scene.steps < 60 { scene.step() }
  expect scene.actors[0].center.y > 2500 and scene.actors[1].center.y < 2500
  expect scene.finishes_within(110 - scene.steps)
}

test "a fast walker overtakes a slow one" {
  var scene = scene_on(Drawing.open(16, 5), quota: 5)
  scene.send(scene.add(2500, 2500, speed: 30), cell(15, 2))
  scene.send(scene.add(500, 2500, speed: 200), cell(15, 2))
  _ = scene.finishes_within(100)
  expect scene.events == [(:arrived, 1)]
}

test "a circle of walkers all cross to the other side" {
  var scene = scene_on(Drawing.open(15, 15), quota: 5)
  for index in 0..24 {
    angle = tau * F64(index) / 24.0
    (x, y) = (try (6000.0 * angle.cos()).to_int(), try (6000.0 * angle.sin()).to_int())
    scene.send(scene.add(7500 + x, 7500 + y), cell((7500 - x) / 1000, (7500 - y) / 1000))
  }

  expect scene.finishes_within(300)
}

test "everyone reaches a goal of one cell, since those who arrived before make way" {
  var scene = scene_on(Drawing.open(12, 12), quota: 5)
  for row in 0..8 {
    for column in 0..8 {
      scene.send(scene.add(750 + column * 1500, 750 + row * 1500), cell(6, 6))
    }
  }

  expect scene.finishes_within(600)
}

test "a walker with no goal stays put if nobody needs its place" {
  var scene = scene_on(Drawing.open(9, 4), quota: 5)
  idler = scene.add(4500, 500)
  scene.send(scene.add(500, 1500), cell(8, 1))
  expect scene.finishes_within(80)
  expect scene.actors[idler].center.x == 4500 and scene.actors[idler].center.y == 500
}
