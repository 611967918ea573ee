// A walker's route follows the doors and its own width, and it's told when it has none.

import ../src/drawing { Drawing }
import ../src/geometry { Area, Point }
import ./places { wall_with_gap, yard }
import ./scene { Scene, cell, scene_on }

test "a walker that's too wide for the only door is told at once, and doesn't set off" {
  var scene = scene_on(Drawing.of(wall_with_gap), max_radius: 600, quota: 1, patience: 50)
  scene.expects_no_route = true
  scene.send(scene.add(2500, 2500, 501), cell(14, 2))
  scene.run(200)
  expect scene.events == [(:no_route, 0)]
  expect scene.actors[0].center.x == 2500 and scene.actors[0].status == :idle
}

test "a walker that's shut out is told once, stands, and goes on when the door opens" {
  var scene = yard()
  id = scene.add(500, 1500)
  scene.shut(0)
  expect scene.events_until(1) == [(1, :door_shut, 0)]
  scene.send(id, scene.column(8))
  expect scene.events_until(500) == [(2, :shut_out, id)]
  expect scene.centers()[0] == Point { x: 500, y: 1500 } and scene.statuses() == [:shut_out]
  scene.open(0)
  expect scene.events_until(600) == [(575, :arrived, id)]
}

test "a goal in a wall has no route, and one in a shut door is cut off" {
  var scene = yard()
  scene.shut(0)
  scene.step()
  id = scene.add(500, 1500)
  scene.expects_no_route = true
  scene.send(id, cell(4, 0))
  expect scene.events_until(6) == [(2, :no_route, id)]
  scene.send(id, cell(4, 1))
  expect scene.events_until(11) == [(7, :shut_out, id)]
}

test "a walker is told each time that it's cut off, and for each new goal" {
  var scene = yard()
  expect scene.add_door(cell(6, 0)) == 1
  scene.send(scene.add(500, 1500), scene.column(8))
  for start in [0, 4] {
    scene.shut(0)
    expect scene.events_until(start + 3) == [(start + 1, :shut_out, 0), (start + 1, :door_shut, 0)]
    scene.open(0)
    expect scene.events_until(start + 4) == []
  }

  scene.shut(0)
  scene.step()
  scene.shut(1)
  scene.send(0, scene.column(8))
  expect scene.events_until(12) == [(10, :door_shut, 1)]
  scene.send(0, cell(7, 1))
  expect scene.events_until(15) == [(13, :shut_out, 0)]
}

test "a walker that's shut out isn't told again if its door opens and shuts between two steps" {
  var scene = yard()
  scene.send(scene.add(500, 1500), scene.column(8))
  scene.shut(0)
  for step in 1..=20 {
    expect scene.events_until(step) == match step {
      1 => [(1, :shut_out, 0), (1, :door_shut, 0)]
      11 => [(11, :door_shut, 0)]
      else => []
    }

    expect scene.centers() == [Point { x: 500, y: 1500 }]
    if step == 10 {
      scene.open(0)
      scene.shut(0)
    }
  }
}

test "a walker goes round a shut door, and takes the shortcut when it opens" {
  var scene = scene_on(Drawing.hall([10, 20]))
  for row in [10, 20] { _ = scene.add_door(cell(32, row)) }
  scene.shut(0)
  scene.send(scene.add(20500, 10500), cell(44, 10))
  expect scene.events_until(20) == [(1, :door_shut, 0)]
  if each(true, false) {
    expect scene.events_until(320) == [(310, :arrived, 0)]
  } else {
    scene.open(0)
    expect scene.events_until(250) is [(_, :arrived, 0)]
  }
}

test "a cart is shut out by one leaf of a double gate" {
  var scene = scene_on(Drawing.hall([10, 11]), max_radius: 600)
  for row in [10, 11] { _ = scene.add_door(cell(32, row)) }
  scene.shut(1)
  cart = scene.add(20500, 10500, 600)
  scene.send(cart, scene.column(63))
  expect scene.events_until(10) == [(1, :shut_out, cart), (1, :door_shut, 1)]
  scene.open(1)
  expect scene.events_until(510) is [(_, :arrived, 0)]
}

test "a cart that shrinks takes the shortcut that it now fits" {
  var scene = scene_on(Drawing.hall([10, 18, 19, 20]), max_radius: 600)
  scene.send(scene.add(20500, 10500, 600), cell(44, 10))
  expect scene.events_until(10) == []
  var left_alone = copy scene
  expect left_alone.events_until(300) == [(286, :arrived, 0)]

  scene.resize(0, 300, 100)
  expect scene.events_until(125) == [] and scene.centers()[0].cell() == cell(32, 10).middle().cell()
  expect scene.events_until(245) is [(_, :arrived, 0)]
}

test "a walker that grows too wide for the only gap has no route" {
  var scene = scene_on(Drawing.hall([10]), max_radius: 600)
  scene.send(scene.add(20500, 10500), cell(44, 10))
  expect scene.events_until(10) == [] and scene.centers() == [Point { x: 21500, y: 10500 }]
  scene.resize(0, 600, 100)
  scene.expects_no_route = true
  expect scene.events_until(11) == [(11, :no_route, 0)] and scene.statuses() == [:idle]
}

// Cell (32, 11) is door 0, which cuts off the cart.
fn cart_at_half_shut_gate() -> Scene {
  var scene = scene_on(Drawing.hall([10, 11]), max_radius: 600)
  scene.shut(scene.add_door(cell(32, 11)))
  scene.send(scene.add(20500, 10500, 600), scene.column(63))
  expect scene.events_until(20) == [(1, :shut_out, 0), (1, :door_shut, 0)]
  scene
}

test "a cart that's shut out goes on by itself once it's small enough" {
  var scene = cart_at_half_shut_gate()
  scene.resize(0, 550, 100)
  expect scene.events_until(50) == [] and scene.statuses() == [:shut_out]
  scene.resize(0, 300, 100)
  expect scene.events_until(51) == [] and scene.statuses() == [:walking]
  expect scene.events_until(500) == [(475, :arrived, 0)]
}

test "a cart is only told again that it's shut out if it has had a way for a step" {
  var scene = cart_at_half_shut_gate()
  steps = each(0, 1)
  scene.resize(0, 300, 100)
  expect scene.events_until(20 + steps) == []
  scene.resize(0, 600, 100)
  expect scene.events_until(25 + steps) == if steps == 0 { [] } else { [(22, :shut_out, 0)] }
  expect scene.statuses() == [:shut_out]
}

test "a walker that's shut out at either width isn't told again, unless it now has no route" {
  is_wide = each(true, false)
  var scene = scene_on(Drawing.hall(if is_wide { [10, 11] } else { [10] }), max_radius: 600)
  scene.shut(scene.add_door(Area { ..cell(32, 10), height: 1 + Int(is_wide) }))
  scene.send(scene.add(20500, 10500), scene.column(63))
  steps = each(1, 2)
  expect scene.events_until(steps) == [(1, :shut_out, 0), (1, :door_shut, 0)]
  scene.resize(0, 600, 100)
  expect scene.statuses() == [:shut_out]
  scene.expects_no_route = not is_wide
  expect scene.events_until(steps + 5) == if is_wide { [] } else { [(steps + 1, :no_route, 0)] }
  expect scene.statuses() == if is_wide { [:shut_out] } else { [:idle] }
}
