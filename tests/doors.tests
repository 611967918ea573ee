// Doors that shut and open, with a few walkers.

import ../src/drawing { Drawing }
import ../src/geometry { Area, Point }
import ./scene { Scene, cell, scene_on }

// The gap is door 0.
fn yard() -> Scene {
  var scene = scene_on(Drawing.of("....#....\n.........\n....#...."))
  expect scene.add_door(cell(4, 1)) == 0
  scene
}

test "a door has to be on open floor, and clear of other doors" {
  var scene = yard()
  expect scene.add_door(
    each(
      cell(4, 0),
      cell(9, 1),
      Area { column: 3, row: 1, width: 2, height: 1 },
      Area { column: 6, row: 1, width: 0, height: 1 },
    )
  ) fails :bad_door

  expect scene.add_door(cell(3, 1)) == 1 and scene.add_door(cell(6, 1)) == 2
  expect scene.crowd.door_state(1) == :open
}

test "any rectangle is named or refused" (area: Area) {
  var scene = scene_on(Drawing.of("...\n..."))
  fits = min(area.column, area.row) >= 0
    and min(area.width, area.height) > 0
    and i128(area.column) + area.width <= 3
    and i128(area.row) + area.height <= 2

  if fits { expect scene.add_door(area) == 0 } else { expect scene.add_door(area) fails :bad_door }
}

test "an unknown door is refused" {
  var scene = yard()
  door = each(-1, 1, Int.max_value())
  expect scene.shut(door) fails :unknown_door
  expect scene.open(door) fails :unknown_door
  expect scene.crowd.door_state(door) fails :unknown_door
}

test "doors that shut are reported once, in the order of their ids" {
  var scene = yard()
  expect scene.add_door(cell(6, 1)) == 1
  scene.shut(0)
  scene.open(0)
  expect scene.events_until(1) == [] and scene.crowd.door_state(0) == :open

  scene.shut(1)
  scene.shut(0)
  expect scene.events_until(2) == [(2, :door_shut, 0), (2, :door_shut, 1)]
  scene.shut(0)
  expect scene.crowd.door_state(0) == :shut and scene.events_until(3) == []
}

test "a door's event follows the walkers', and names no walker" {
  var scene = yard()
  scene.shut(0)
  scene.send(scene.add(8500, 500), scene.column(8))
  scene.step()
  expect scene.latest.map(event => (event.walker, event.door)) == [(0, -1), (-1, 0)]
  expect scene.latest[1].center == Point { x: 4500, y: 1500 }
}

test "nobody can be added in a door that's closing or shut" {
  var scene = yard()
  scene.shut(0)
  scene.run(each(0, 1))
  expect scene.add(each(3701, 4500, 5299), 1500) fails :in_wall
  expect scene.add(3700, 1500) == 0
  scene.open(0)
  expect scene.add(4500, 1500) == 1
}

test "a door waits for a walker that's in it, and lets nobody else in" {
  var scene = yard()
  for x in [4500, 1500] { scene.send(scene.add(x, 1500), scene.column(8)) }
  scene.shut(0)
  expect scene.events_until(7) == [(1, :shut_out, 1)]
  expect scene.crowd.door_state(0) == :closing
  expect scene.events_until(8) == [(8, :door_shut, 0)]
  expect scene.centers()[0] == Point { x: 5300, y: 1500 }
  expect scene.events_until(58) == [(35, :arrived, 0)]
  expect scene.centers()[1].x == 1500
}

test "a walker that's shut out is told once, stands, and goes on when the door opens" {
  var scene = yard()
  id = scene.add(500, 1500)
  scene.shut(0)
  expect scene.events_until(1) == [(1, :door_shut, 0)]
  scene.send(id, scene.column(8))
  expect scene.events_until(500) == [(2, :shut_out, id)]
  expect scene.centers()[0] == Point { x: 500, y: 1500 } and scene.statuses() == [:shut_out]
  scene.open(0)
  expect scene.events_until(600) == [(575, :arrived, id)]
}

test "a goal in a wall has no route, and one in a shut door is cut off" {
  var scene = yard()
  scene.shut(0)
  scene.step()
  id = scene.add(500, 1500)
  scene.expects_no_route = true
  scene.send(id, cell(4, 0))
  expect scene.events_until(6) == [(2, :no_route, id)]
  scene.send(id, cell(4, 1))
  expect scene.events_until(11) == [(7, :shut_out, id)]
}

test "a walker is told each time that it's cut off, and for each new goal" {
  var scene = yard()
  expect scene.add_door(cell(6, 0)) == 1
  scene.send(scene.add(500, 1500), scene.column(8))
  for start in [0, 4] {
    scene.shut(0)
    expect scene.events_until(start + 3) == [(start + 1, :shut_out, 0), (start + 1, :door_shut, 0)]
    scene.open(0)
    expect scene.events_until(start + 4) == []
  }

  scene.shut(0)
  scene.step()
  scene.shut(1)
  scene.send(0, scene.column(8))
  expect scene.events_until(12) == [(10, :door_shut, 1)]
  scene.send(0, cell(7, 1))
  expect scene.events_until(15) == [(13, :shut_out, 0)]
}

test "a walker that only has an edge in a closing door goes through it" {
  var scene = yard()
  x = each(3700, 3701)
  id = scene.add(x, 1500)
  if each(true, false) {
    scene.send(id, scene.column(8))
    scene.shut(0)
  } else {
    scene.shut(0)
    scene.send(id, scene.column(8))
  }

  expect scene.events_until(50)
    == if x == 3700 {
      [(1, :shut_out, id), (1, :door_shut, 0)]
    } else {
      [(16, :door_shut, 0), (43, :arrived, id)]
    }
}

test "a walker goes round a shut door, and takes the shortcut when it opens" {
  var scene = scene_on(Drawing.hall([10, 20]))
  for row in [10, 20] { _ = scene.add_door(cell(32, row)) }
  scene.shut(0)
  scene.send(scene.add(20500, 10500), cell(44, 10))
  expect scene.events_until(20) == [(1, :door_shut, 0)]
  if each(true, false) {
    expect scene.events_until(320) == [(310, :arrived, 0)]
  } else {
    scene.open(0)
    expect scene.events_until(250) is [(_, :arrived, 0)]
  }
}

test "a cart is shut out by one leaf of a double gate" {
  var scene = scene_on(Drawing.hall([10, 11]), max_radius: 600)
  for row in [10, 11] { _ = scene.add_door(cell(32, row)) }
  scene.shut(1)
  cart = scene.add(20500, 10500, 600)
  scene.send(cart, scene.column(63))
  expect scene.events_until(10) == [(1, :shut_out, cart), (1, :door_shut, 1)]
  scene.open(1)
  expect scene.events_until(510) is [(_, :arrived, 0)]
}

test "a walker with no goal or no way on leaves a closing door by the nearest side" {
  var scene = yard()
  (x, end) = each((3800, 3700), (4400, 3700), (4600, 5300), (5200, 5300))
  id = scene.add(x, 1500)
  if each(true, false) {
    scene.send(id, cell(8, 1))
    scene.shut(scene.add_door(cell(8, 1)))
  }

  scene.shut(0)
  scene.run(7)
  expect scene.crowd.door_state(0) == :shut
  scene.run(5)
  expect scene.centers()[0] == Point { x: end, y: 1500 }
}

test "a walker in the very middle of a closing door leaves it" {
  var scene = yard()
  _ = scene.add(4500, 1500)
  scene.shut(0)
  expect scene.events_until(30) == [(8, :door_shut, 0)]
}

test "a walker finds the one gap that leads out of a large door" {
  var scene = scene_on(Drawing.of("#####\n#...#\n#...#\n#.###\n....."))
  _ = scene.add(3500, 1500)
  scene.shut(scene.add_door(Area { column: 1, row: 1, width: 3, height: 2 }))
  expect scene.events_until(40) is [(_, :door_shut, 0)]
}

test "a walker tries another side if the nearest is full" {
  var scene = scene_on(Drawing.of("...."))
  for x in [500, 1300] { _ = scene.add(x, 500) }
  scene.shut(scene.add_door(cell(1, 0)))
  expect scene.events_until(200) is [(_, :door_shut, 0)]
  expect scene.centers()[1].x >= 2300
}

test "a door with no open side stays closing until it has one" {
  var scene = scene_on(Drawing.of("...."))
  _ = scene.add(500, 500)
  for column in [0, 1] { scene.shut(scene.add_door(cell(column, 0))) }
  expect scene.events_until(100) == [(1, :door_shut, 1)] and scene.crowd.door_state(0) == :closing
  scene.open(1)
  expect scene.events_until(200) == [(108, :door_shut, 0)]
}
