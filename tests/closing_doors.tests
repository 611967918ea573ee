// A door is named, and shuts as soon as those who are in it have walked out.

import ../src/drawing { Drawing }
import ../src/geometry { Area, Point }
import ./places { yard }
import ./scene { cell, scene_on }

test "a door has to be on open floor, and clear of other doors" {
  var scene = yard()
  expect scene.add_door(
    each(
      cell(4, 0),
      cell(9, 1),
      Area { column: 3, row: 1, width: 2, height: 1 },
      Area { column: 6, row: 1, width: 0, height: 1 },
    )
  ) fails :bad_door

  expect scene.add_door(cell(3, 1)) == 1 and scene.add_door(cell(6, 1)) == 2
  expect scene.crowd.door_state(1) == :open
}

test "any rectangle is named or refused" (area: Area) {
  var scene = scene_on(Drawing.of("...\n..."))
  fits = min(area.column, area.row) >= 0
    and min(area.width, area.height) > 0
    and i128(area.column) + area.width <= 3
    and i128(area.row) + area.height <= 2

  if fits { expect scene.add_door(area) == 0 } else { expect scene.add_door(area) fails :bad_door }
}

test "an unknown door is refused" {
  var scene = yard()
  door = each(-1, 1, Int.max_value())
  expect scene.shut(door) fails :unknown_door
  expect scene.open(door) fails :unknown_door
  expect scene.crowd.door_state(door) fails :unknown_door
}

test "doors that shut are reported once, in the order of their ids" {
  var scene = yard()
  expect scene.add_door(cell(6, 1)) == 1
  scene.shut(0)
  scene.open(0)
  expect scene.events_until(1) == [] and scene.crowd.door_state(0) == :open

  scene.shut(1)
  scene.shut(0)
  expect scene.events_until(2) == [(2, :door_shut, 0), (2, :door_shut, 1)]
  scene.shut(0)
  expect scene.crowd.door_state(0) == :shut and scene.events_until(3) == []
}

test "a door's event follows the walkers', and names no walker" {
  var scene = yard()
  scene.shut(0)
  scene.send(scene.add(8500, 500), scene.column(8))
  scene.step()
  expect scene.latest.map(event => (event.walker, event.door)) == [(0, -1), (-1, 0)]
  expect scene.latest[1].center == Point { x: 4500, y: 1500 }
}

test "nobody can be added in a door that's closing or shut" {
  var scene = yard()
  scene.shut(0)
  scene.run(each(0, 1))
  expect scene.add(each(3701, 4500, 5299), 1500) fails :in_wall
  expect scene.add(3700, 1500) == 0
  scene.open(0)
  expect scene.add(4500, 1500) == 1
}

test "a door waits for a walker that's in it, and lets nobody else in" {
  var scene = yard()
  for x in [4500, 1500] { scene.send(scene.add(x, 1500), scene.column(8)) }
  scene.shut(0)
  expect scene.events_until(7) == [(1, :shut_out, 1)]
  expect scene.crowd.door_state(0) == :closing
  expect scene.events_until(8) == [(8, :door_shut, 0)]
  expect scene.centers()[0] == Point { x: 5300, y: 1500 }
  expect scene.events_until(58) == [(35, :arrived, 0)]
  expect scene.centers()[1].x == 1500
}

test "a closing door shuts in the step after the walker in it is removed" {
  var scene = yard()
  id = scene.add(4500, 1500, speed: 1)
  scene.shut(0)
  expect scene.events_until(10) == [] and scene.crowd.door_state(0) == :closing
  scene.remove(id)
  expect scene.crowd.door_state(0) == :closing
  expect scene.events_until(20) == [(11, :door_shut, 0)]
}

test "a walker that only has an edge in a closing door goes through it" {
  var scene = yard()
  x = each(3700, 3701)
  id = scene.add(x, 1500)
  if each(true, false) {
    scene.send(id, scene.column(8))
    scene.shut(0)
  } else {
    scene.shut(0)
    scene.send(id, scene.column(8))
  }

  expect scene.events_until(50)
    == if x == 3700 {
      [(1, :shut_out, id), (1, :door_shut, 0)]
    } else {
      [(16, :door_shut, 0), (43, :arrived, id)]
    }
}

test "a walker with no goal or no way on leaves a closing door by the nearest side" {
  var scene = yard()
  (x, end) = each((3800, 3700), (4400, 3700), (4600, 5300), (5200, 5300))
  id = scene.add(x, 1500)
  if each(true, false) {
    scene.send(id, cell(8, 1))
    scene.shut(scene.add_door(cell(8, 1)))
  }

  scene.shut(0)
  scene.run(7)
  expect scene.crowd.door_state(0) == :shut
  scene.run(5)
  expect scene.centers()[0] == Point { x: end, y: 1500 }
}

test "a walker in the very middle of a closing door leaves it" {
  var scene = yard()
  _ = scene.add(4500, 1500)
  scene.shut(0)
  expect scene.events_until(30) == [(8, :door_shut, 0)]
}

test "a walker finds the one gap that leads out of a large door" {
  var scene = scene_on(Drawing.of("#####\n#...#\n#...#\n#.###\n....."))
  _ = scene.add(3500, 1500)
  scene.shut(scene.add_door(Area { column: 1, row: 1, width: 3, height: 2 }))
  expect scene.events_until(40) is [(_, :door_shut, 0)]
}

test "a walker tries another side if the nearest is full" {
  var scene = scene_on(Drawing.of("...."))
  for x in [500, 1300] { _ = scene.add(x, 500) }
  scene.shut(scene.add_door(cell(1, 0)))
  expect scene.events_until(200) is [(_, :door_shut, 0)]
  expect scene.centers()[1].x >= 2300
}

test "a door with no open side stays closing until it has one" {
  var scene = scene_on(Drawing.of("...."))
  _ = scene.add(500, 500)
  for column in [0, 1] { scene.shut(scene.add_door(cell(column, 0))) }
  expect scene.events_until(100) == [(1, :door_shut, 1)] and scene.crowd.door_state(0) == :closing
  scene.open(1)
  expect scene.events_until(200) == [(108, :door_shut, 0)]
}

test "a cart with no goal that shrinks in a closing door takes the way out that it now fits" {
  var scene = scene_on(Drawing.of("..#..\n....."), max_radius: 600)
  _ = scene.add(1000, 1000, 600)
  scene.shut(scene.add_door(Area { column: 0, row: 0, width: 2, height: 2 }))
  expect scene.events_until(50) == []
  scene.resize(0, 300, 100)
  expect scene.events_until(80) is [(_, :door_shut, _)]
}
