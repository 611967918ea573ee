// A walker keeps its turn or its place in line through a new goal, a new size or a door, as long as
// it goes the same way.

import ../src/drawing { Drawing }
import ../src/geometry { Area }
import ./places { alley_with_doors, cart_gate, single_door, street_east, street_west, two_rooms }
import ./scene { Scene, cell, scene_on }

// The ends of the floor that `cart_gate` has.
const west = Area { column: 0, row: 0, width: 1, height: 6 }
const east = Area { ..west, column: 22 }

test "a walker keeps its turn when it's given the same goal again" {
  var scene = two_rooms(single_door, 300, 1)
  scene.send(scene.add(6500, 3500), cell(16, 3))
  scene.send(scene.add(11_500, 3500), cell(0, 0))
  for _ in 0..20 {
    scene.send(0, cell(16, 3))
    scene.step()
    expect scene.statuses() == [:admitted, :waiting]
  }
}

test "a walker that chases a moving goal gets through a busy door" {
  var scene = two_rooms(single_door, 300, 2)
  commuters = [4500, 5500, 11_500, 12_500].flat_map(x => [2500, 4500].map(y => scene.add(x, y)))
  chaser = scene.add(2500, 3500)
  while scene.actors[chaser].center.x < 9500 and scene.steps < 2000 {
    for id in commuters {
      if scene.actors[id].goal is not none { continue }
      scene.send(id, scene.column(if scene.actors[id].center.x < 8500 { 13 } else { 3 }))
    }

    scene.send(chaser, cell(16, scene.steps / 10 % 7))
    scene.step()
  }

  expect scene.steps < 600
}

test "a grant passes on when its holder is removed or sent back" {
  var scene = two_rooms(single_door, 300, 1)
  scene.send(scene.add(6500, 3500), cell(16, 3))
  scene.send(scene.add(11_500, 3500), cell(0, 0))
  scene.step()
  expect scene.statuses() == [:admitted, :waiting]
  match each(0..3) {
    0 => scene.remove(0)
    1 => scene.halt(0)
    else => scene.send(0, cell(0, 6))
  }

  scene.step()
  expect scene.actors[1].status == :admitted
}

// Returns the walkers in the order that they're first seen to be admitted, once all have arrived.
fn Scene.admissions(edit self) -> List<Int> {
  var order = List<Int>()
  while not @is_done() {
    expect @steps < 2000
    @step()
    for id, actor in @actors {
      if actor.status is :admitted { order.push_unique(id) }
    }
  }

  order
}

// Walker 0 has the turn. Walkers 1 and 2 wait opposite, and the farther one asked first. Walker 3
// waits behind walker 0, so that each grant is for one.
fn Scene.form_line(edit self, radius: Int) {
  for (x, y, goal) in [
    (6000, 3000, east),
    (18000, 2000, west),
    (16000, 4000, west),
    (5000, 4500, east),
  ] {
    @send(@add(x, y, radius), goal)
    @run(1)
  }

  expect @statuses() == [:admitted, :waiting, :waiting, :waiting]
}

test "a walker that still goes the same way keeps its turn or its place in line" {
  var scene = cart_gate()
  scene.form_line(each(300, 600))
  scene.resize(each(0, 1), each(300, 450, 600), each(60, 300))
  expect scene.statuses() == [:admitted, :waiting, :waiting, :waiting]
  expect scene.admissions() == [0, 1, 3, 2]
}

test "a walker that changes its width as it leaves a passage holds it until it's clear" {
  var scene = cart_gate()
  (radius, later) = each((600, 450), (300, 600))
  scene.form_line(radius)
  x = each(11000, 12500, 13000, 13300, 13600)
  while scene.actors[0].center.x < x { scene.step() }
  scene.resize(0, later, 20)
  while scene.actors[0].center.x < 13000 + later {
    expect scene.statuses() == [:admitted, :waiting, :waiting, :waiting]
    scene.step()
  }

  scene.run(100)
  expect scene.statuses()[..2] == [:walking, :admitted]
}

// A walker fits the upper gap, and a cart has to take the lower one.
const two_gates = """
  ..........###..........
  .......................
  ..........###..........
  ..........###..........
  .......................
  .......................
  """

test "a walker that grows and takes another way lets its turn go" {
  var scene = scene_on(Drawing.of(two_gates), max_radius: 600, quota: 1)
  scene.send(scene.add(7500, 1500), east)
  scene.send(scene.add(16500, 1500), west)
  scene.run(1)
  expect scene.statuses() == [:admitted, :waiting]
  scene.resize(0, 600, 100)
  scene.run(1)
  expect scene.statuses()[1] == :admitted and scene.finishes_within(400)
}

test "a walker keeps its turn when it grows to fit a door that has only just opened" {
  var scene = cart_gate()
  _ = scene.add_door(Area { ..west, column: 21, height: 5 })
  scene.toggle(0)
  scene.form_line(300)
  opens_first = each(true, false)
  if opens_first { scene.toggle(0) }
  scene.resize(0, 600, 100)
  if not opens_first { scene.toggle(0) }
  expect scene.admissions() == [0, 1, 3, 2]
}

test "a walker that was cut off while it waited has its old place when it shrinks" {
  var scene = cart_gate()
  _ = scene.add_door(Area { ..west, column: 1, height: 5 })
  scene.toggle(0)
  scene.form_line(300)
  scene.resize(1, 600, 100)
  scene.run(3)
  expect scene.statuses() == [:admitted, :shut_out, :waiting, :waiting]
  scene.resize(1, 300, 100)
  expect scene.admissions() == [0, 1, 3, 2]
}

test "a walker that's far back in a line asks sooner if it speeds up, and no later if it slows" {
  var scene = cart_gate()
  scene.send(scene.add(14500, 3000, speed: 1), west)
  for x in [6500, 5500, 4500, 3500, 2500] { scene.send(scene.add(x, 2500), east) }
  (speed, later, asks_by) = each((1, 300, 15), (100, 1, 35))
  last = scene.add(1500, 2500, speed: speed)
  scene.send(last, east)
  scene.run(2)
  scene.resize(last, 300, later)
  expect scene.statuses()[last] == :walking
  scene.run(asks_by)
  expect scene.statuses()[last] == :waiting
}

test "a walker keeps its place in line when it grows so that its trip will end in the passage" {
  var scene = cart_gate()
  scene.form_line(300)
  scene.send(1, Area { ..west, column: 9 })
  scene.resize(1, 600, 100)
  expect scene.admissions() == [0, 1, 3, 2]
}

// Walkers 0 and 1 are sent to the column just past a gate that a cart fits.
fn two_for_just_past_the_gate(first_x: Int, first_radius: Int, second_radius: Int) -> Scene {
  var scene = scene_on(Drawing.hall([10, 11]), max_radius: 600)
  for (x, radius) in [(first_x, first_radius), (27500, second_radius)] {
    scene.send(scene.add(x, 11000, radius), scene.column(33))
  }

  scene
}

// Steps until a walker arrives, and takes it off the floor.
fn Scene.next_arrival(edit self, check: fn(Scene)) -> Int {
  told = @events.size
  while @events.size == told {
    expect @steps < 500
    @step()
    check(self)
  }

  (kind, id) = @events[told]
  expect kind is :arrived
  @remove(id)
  id
}

test "a walker whose goal is just past a gate keeps its turn as it takes up a cart or sets it down" {
  (x, radius, later, steps) = each((29500, 300, 600, 10), (30500, 600, 300, 16))
  var scene = two_for_just_past_the_gate(x, radius, radius)
  scene.send(scene.add(38500, 11000), scene.column(0))
  scene.run(steps)
  expect scene.statuses()[0] == :admitted
  scene.resize(0, later, 100)
  expect scene.statuses()[0] == :admitted
  scene.run(1)
  expect scene.statuses()[0] == :admitted and scene.next_arrival(_ => {}) == 0
}

test "a cart and a walker whose goal is just past a gate go through together" {
  var scene = two_for_just_past_the_gate(29500, 300, 600)
  scene.run(1)
  expect scene.statuses() == [:admitted, :admitted]
  for id in 0..2 {
    expect scene.next_arrival(now => { expect not now.statuses().has(:waiting) }) == id
  }
}

test "those who were shut out are admitted in the order that they first asked" {
  var scene = alley_with_doors(1)
  scene.send(scene.add(4500, 3500), street_east)
  scene.run(2)
  first = each(1, 2)
  for id in [1, 2] { _ = scene.add(14500, 500 + id * 2000) }

  for id in [first, 3 - first] {
    scene.send(id, street_west)
    scene.run(2)
  }

  scene.send(scene.add(3500, 4500), street_east)
  scene.run(2)
  scene.toggle(1)
  scene.run(300)
  expect scene.statuses().all(status => status is :shut_out)
  scene.toggle(1)
  scene.run(600)
  expect scene.arrivals() == [0, first, 3, 3 - first]
}

test "a walker keeps its turn when it's sent on through a door that has only just opened" {
  var scene = alley_with_doors(1)
  shop = cell(17, 5)
  door = scene.add_door(shop)
  scene.toggle(door)
  scene.send(scene.add(4500, 3500), street_east)
  scene.send(scene.add(14500, 2500), street_west)
  scene.run(each(2, 40))
  opens_first = each(true, false)
  if opens_first { scene.toggle(door) }
  scene.send(0, shop)
  if not opens_first { scene.toggle(door) }
  scene.step()
  expect scene.statuses() == [:admitted, :waiting]
  scene.run(300)
  expect scene.arrivals() == [0, 1]
}

test "a walker keeps its turn through an opened door, a new goal and a new width, in any order" {
  var scene = cart_gate()
  scene.removes_arrivals = true
  door = scene.add_door(scene.column(21))
  scene.shut(door)
  scene.send(scene.add(6000, 3000), scene.column(20))
  scene.step()
  scene.send(scene.add(16_000, 3000), west)
  scene.step()
  expect scene.statuses() == [:admitted, :waiting]
  for call in each([0, 1, 2], [0, 2, 1], [1, 0, 2], [1, 2, 0], [2, 0, 1], [2, 1, 0]) {
    match call {
      0 => scene.open(door)
      1 => scene.send(0, east)
      else => scene.resize(0, 600, 100)
    }
  }

  scene.step()
  expect scene.statuses() == [:admitted, :waiting]
  expect scene.events_until(251) == [(158, :arrived, 0), (251, :arrived, 1)]
}
