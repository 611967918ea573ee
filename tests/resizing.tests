// A new size or speed takes effect at once, and a walker only grows where there's room.

import ../src/drawing { Drawing }
import ../src/geometry { Point }
import ./places { cart_gate }
import ./scene { Scene, cell, scene_on }

fn field(max_radius: Int = 600) -> Scene { scene_on(Drawing.open(20, 5), max_radius) }

fn field_after_50_steps() -> Scene {
  var scene = field(300)
  scene.send(scene.add(500, 2500), scene.column(19))
  expect scene.events_until(50) == [] and scene.centers() == [Point { x: 5500, y: 2500 }]
  scene
}

test "a walker goes on at its new speed" {
  var scene = field_after_50_steps()
  (speed, arrival) = each((300, 95), (50, 320))
  scene.resize(0, 300, speed)
  expect scene.events_until(400) == [(arrival, :arrived, 0)]
}

test "a walker that has slowed down turns round as one that was always slow does" {
  var scene = field_after_50_steps(), slow = field(300)
  scene.resize(0, 300, 5)
  slow.send(slow.add(5495, 2500, speed: 5), slow.column(19))
  slow.step()

  scene.send(0, scene.column(0))
  slow.send(0, slow.column(0))
  expect scene.events_until(55) == slow.events_until(6) and scene.centers() == slow.centers()
}

test "a bad id, radius or speed is refused, in that order, and changes nothing" {
  var scene = field_after_50_steps()
  expect scene.crowd.resize(7, 0, 0) fails :unknown_walker
  for (radius, speed) in [(0, 100), (301, 0), (Int.max_value(), 1), (Int.min_value(), 1)] {
    expect scene.crowd.resize(0, radius, speed) fails :bad_radius
  }

  for (radius, speed) in [(300, 0), (300, 301), (200, 250)] {
    expect scene.crowd.resize(0, radius, speed) fails :bad_speed
  }

  expect scene.events_until(400) == [(185, :arrived, 0)]
}

test "a new size takes effect at once, and moves nobody" {
  var scene = field()
  (cart, walker) = (scene.add(5500, 2500, 600), scene.add(12500, 2500))
  expect scene.add(6200, 2500) fails :occupied
  scene.resize(cart, 300, 100)
  expect scene.add(6200, 2500) == 2
  scene.resize(walker, 600, 100)
  expect scene.add(13200, 2500) fails :occupied
  expect scene.centers() == [5500, 12500, 6200].map(x => Point { x, y: 2500 })
}

test "a walker grows until it touches the edge, a wall or another walker, and no further" {
  var scene = scene_on(Drawing.hall([]), max_radius: 600)
  for (x, y) in [(400, 5500), (31600, 5500), (10500, 5500), (11200, 5500)] { _ = scene.add(x, y) }

  expect scene.crowd.resize(each(0, 1, 2), 401, 402) fails :bad_speed
  expect scene.resize(0, 401, 100) fails :in_wall
  expect scene.resize(1, 401, 100) fails :in_wall
  expect scene.resize(2, 401, 100) fails :occupied
  for id in 0..3 { scene.resize(id, 400, 100) }
  expect scene.resize(3, 301, 100) fails :occupied
}

test "nobody grows into a door that's closing or shut" {
  var scene = field()
  id = scene.add(4600, 2500)
  scene.shut(scene.add_door(cell(5, 2)))
  scene.run(each(0, 1))
  expect scene.resize(id, 401, 100) fails :in_wall
  scene.resize(id, 400, 100)
  scene.open(0)
  scene.resize(id, 600, 100)
}

test "a walker may grow in a closing door, but not back into it or into another" {
  var scene = field()
  id = scene.add(4800, 2500)
  for door in [cell(5, 2), cell(4, 1)] { scene.shut(scene.add_door(door)) }
  scene.resize(id, 500, 100)
  expect scene.resize(id, 501, 100) fails :in_wall
  scene.resize(id, 200, 100)
  expect scene.resize(id, 201, 100) fails :in_wall
  expect scene.events_until(5) == [(1, :door_shut, 0), (1, :door_shut, 1)]
}

test "a walker only grows into a passage if it has a turn there, or no goal" {
  var scene = cart_gate()
  scene.send(scene.add(14500, 3000), scene.column(0))
  scene.run(1)
  id = scene.add(9600, 3000, speed: 1)
  scene.send(id, scene.column(22))
  scene.run(1)
  expect scene.statuses() == [:admitted, :waiting]
  expect scene.resize(id, each(450, 600), 100) fails :occupied
  scene.resize(id, 400, 100)

  if each(true, false) {
    scene.halt(id)
  } else {
    scene.remove(0)
    scene.run(1)
    expect scene.statuses() == [:admitted]
  }

  scene.resize(id, 600, 100)
}

test "a walker that was put in a passage may grow there without a turn" {
  var scene = cart_gate()
  scene.send(scene.add(11500, 3000), scene.column(22))
  scene.resize(0, 600, 100)
}

test "a walker that grows onto its goal arrives once" {
  var scene = field()
  scene.send(scene.add(4700, 2500), cell(5, 2))
  scene.resize(0, 600, 1)
  expect scene.events_until(5) == [(1, :arrived, 0)]
}
