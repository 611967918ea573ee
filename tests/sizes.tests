// Walkers whose size and speed change.

import ../src/drawing { Drawing }
import ../src/geometry { Area, Point }
import ./scene { Scene, cell, scene_on }

fn field(max_radius: Int = 600) -> Scene { scene_on(Drawing.open(20, 5), max_radius) }

fn field_after_50_steps() -> Scene {
  var scene = field(300)
  scene.send(scene.add(500, 2500), scene.column(19))
  expect scene.events_until(50) == [] and scene.centers() == [Point { x: 5500, y: 2500 }]
  scene
}

test "a walker goes on at its new speed" {
  var scene = field_after_50_steps()
  (speed, arrival) = each((300, 95), (50, 320))
  scene.resize(0, 300, speed)
  expect scene.events_until(400) == [(arrival, :arrived, 0)]
}

test "a walker that has slowed down turns round as one that was always slow does" {
  var scene = field_after_50_steps(), slow = field(300)
  scene.resize(0, 300, 5)
  slow.send(slow.add(5495, 2500, speed: 5), slow.column(19))
  slow.step()

  scene.send(0, scene.column(0))
  slow.send(0, slow.column(0))
  expect scene.events_until(55) == slow.events_until(6) and scene.centers() == slow.centers()
}

test "a bad id, radius or speed is refused, in that order, and changes nothing" {
  var scene = field_after_50_steps()
  expect scene.crowd.resize(7, 0, 0) fails :unknown_walker
  for (radius, speed) in [(0, 100), (301, 0), (Int.max_value(), 1), (Int.min_value(), 1)] {
    expect scene.crowd.resize(0, radius, speed) fails :bad_radius
  }

  for (radius, speed) in [(300, 0), (300, 301), (200, 250)] {
    expect scene.crowd.resize(0, radius, speed) fails :bad_speed
  }

  expect scene.events_until(400) == [(185, :arrived, 0)]
}

test "a new size takes effect at once, and moves nobody" {
  var scene = field()
  (cart, walker) = (scene.add(5500, 2500, 600), scene.add(12500, 2500))
  expect scene.add(6200, 2500) fails :occupied
  scene.resize(cart, 300, 100)
  expect scene.add(6200, 2500) == 2
  scene.resize(walker, 600, 100)
  expect scene.add(13200, 2500) fails :occupied
  expect scene.centers() == [5500, 12500, 6200].map(x => Point { x, y: 2500 })
}

test "a walker grows until it touches the edge, a wall or another walker, and no further" {
  var scene = scene_on(Drawing.hall([]), max_radius: 600)
  for (x, y) in [(400, 5500), (31600, 5500), (10500, 5500), (11200, 5500)] { _ = scene.add(x, y) }

  expect scene.crowd.resize(each(0, 1, 2), 401, 402) fails :bad_speed
  expect scene.resize(0, 401, 100) fails :in_wall
  expect scene.resize(1, 401, 100) fails :in_wall
  expect scene.resize(2, 401, 100) fails :occupied
  for id in 0..3 { scene.resize(id, 400, 100) }
  expect scene.resize(3, 301, 100) fails :occupied
}

test "nobody grows into a door that's closing or shut" {
  var scene = field()
  id = scene.add(4600, 2500)
  scene.shut(scene.add_door(cell(5, 2)))
  scene.run(each(0, 1))
  expect scene.resize(id, 401, 100) fails :in_wall
  scene.resize(id, 400, 100)
  scene.open(0)
  scene.resize(id, 600, 100)
}

test "a walker may grow in a closing door, but not back into it or into another" {
  var scene = field()
  id = scene.add(4800, 2500)
  for door in [cell(5, 2), cell(4, 1)] { scene.shut(scene.add_door(door)) }
  scene.resize(id, 500, 100)
  expect scene.resize(id, 501, 100) fails :in_wall
  scene.resize(id, 200, 100)
  expect scene.resize(id, 201, 100) fails :in_wall
  expect scene.events_until(5) == [(1, :door_shut, 0), (1, :door_shut, 1)]
}

test "a cart that shrinks takes the shortcut that it now fits" {
  var scene = scene_on(Drawing.hall([10, 18, 19, 20]), max_radius: 600)
  scene.send(scene.add(20500, 10500, 600), cell(44, 10))
  expect scene.events_until(10) == []
  var left_alone = copy scene
  expect left_alone.events_until(300) == [(286, :arrived, 0)]

  scene.resize(0, 300, 100)
  expect scene.events_until(125) == [] and scene.centers()[0].cell() == cell(32, 10).middle().cell()
  expect scene.events_until(245) is [(_, :arrived, 0)]
}

test "a walker that grows too wide for the only gap has no route" {
  var scene = scene_on(Drawing.hall([10]), max_radius: 600)
  scene.send(scene.add(20500, 10500), cell(44, 10))
  expect scene.events_until(10) == [] and scene.centers() == [Point { x: 21500, y: 10500 }]
  scene.resize(0, 600, 100)
  scene.expects_no_route = true
  expect scene.events_until(11) == [(11, :no_route, 0)] and scene.statuses() == [:idle]
}

test "a walker that grows onto its goal arrives once" {
  var scene = field()
  scene.send(scene.add(4700, 2500), cell(5, 2))
  scene.resize(0, 600, 1)
  expect scene.events_until(5) == [(1, :arrived, 0)]
}

// Cell (32, 11) is door 0, which cuts off the cart.
fn cart_at_half_shut_gate() -> Scene {
  var scene = scene_on(Drawing.hall([10, 11]), max_radius: 600)
  scene.shut(scene.add_door(cell(32, 11)))
  scene.send(scene.add(20500, 10500, 600), scene.column(63))
  expect scene.events_until(20) == [(1, :shut_out, 0), (1, :door_shut, 0)]
  scene
}

test "a cart that's shut out goes on by itself once it's small enough" {
  var scene = cart_at_half_shut_gate()
  scene.resize(0, 550, 100)
  expect scene.events_until(50) == [] and scene.statuses() == [:shut_out]
  scene.resize(0, 300, 100)
  expect scene.events_until(51) == [] and scene.statuses() == [:walking]
  expect scene.events_until(500) == [(475, :arrived, 0)]
}

test "a cart is only told again that it's shut out if it has had a way for a step" {
  var scene = cart_at_half_shut_gate()
  steps = each(0, 1)
  scene.resize(0, 300, 100)
  expect scene.events_until(20 + steps) == []
  scene.resize(0, 600, 100)
  expect scene.events_until(25 + steps) == if steps == 0 { [] } else { [(22, :shut_out, 0)] }
  expect scene.statuses() == [:shut_out]
}

test "a walker that's shut out at either width isn't told again, unless it now has no route" {
  is_wide = each(true, false)
  var scene = scene_on(Drawing.hall(if is_wide { [10, 11] } else { [10] }), max_radius: 600)
  scene.shut(scene.add_door(Area { ..cell(32, 10), height: 1 + Int(is_wide) }))
  scene.send(scene.add(20500, 10500), scene.column(63))
  steps = each(1, 2)
  expect scene.events_until(steps) == [(1, :shut_out, 0), (1, :door_shut, 0)]
  scene.resize(0, 600, 100)
  expect scene.statuses() == [:shut_out]
  scene.expects_no_route = not is_wide
  expect scene.events_until(steps + 5) == if is_wide { [] } else { [(steps + 1, :no_route, 0)] }
  expect scene.statuses() == if is_wide { [:shut_out] } else { [:idle] }
}

test "a cart with no goal that shrinks in a closing door takes the way out that it now fits" {
  var scene = scene_on(Drawing.of("..#..\n....."), max_radius: 600)
  _ = scene.add(1000, 1000, 600)
  scene.shut(scene.add_door(Area { column: 0, row: 0, width: 2, height: 2 }))
  expect scene.events_until(50) == []
  scene.resize(0, 300, 100)
  expect scene.events_until(80) is [(_, :door_shut, _)]
}
