// Turns at passages while walkers change their size and speed. The scene checks the rules.

import ../doorways { Settings, Status }
import ../src/drawing { Drawing }
import ../src/geometry { Area }
import ./scene { Scene, cell, scene_on }

// A cart fits the gate, and everyone takes turns at it.
const gate = """
  ..........###..........
  ..........###..........
  .......................
  .......................
  ..........###..........
  ..........###..........
  """

const west = Area { column: 0, row: 0, width: 1, height: 6 }
const east = Area { ..west, column: 22 }

test "a walker only grows into a passage if it has a turn there, or no goal" {
  var scene = scene_on(Drawing.of(gate), max_radius: 600, quota: 1)
  scene.send(scene.add(14500, 3000), west)
  scene.run(1)
  id = scene.add(9600, 3000, speed: 1)
  scene.send(id, east)
  scene.run(1)
  expect scene.statuses() == [:admitted, :waiting]
  expect scene.resize(id, each(450, 600), 100) fails :occupied
  scene.resize(id, 400, 100)

  if each(true, false) {
    scene.halt(id)
  } else {
    scene.remove(0)
    scene.run(1)
    expect scene.statuses() == [:admitted]
  }

  scene.resize(id, 600, 100)
}

test "a walker that was put in a passage may grow there without a turn" {
  var scene = scene_on(Drawing.of(gate), max_radius: 600, quota: 1)
  scene.send(scene.add(11500, 3000), east)
  scene.resize(0, 600, 100)
}

// Returns the walkers in the order that they're first seen to be admitted, once all have arrived.
fn Scene.admissions(edit self) -> List<Int> {
  var order = List<Int>()
  while not @is_done() {
    expect @steps < 2000
    @step()
    for id, actor in @actors {
      if actor.status is :admitted { order.push_unique(id) }
    }
  }

  order
}

// Walker 0 has the turn. Walkers 1 and 2 wait opposite, and the farther one asked first. Walker 3
// waits behind walker 0, so that each grant is for one.
fn Scene.form_line(edit self, radius: Int) {
  for (x, y, goal) in [
    (6000, 3000, east),
    (18000, 2000, west),
    (16000, 4000, west),
    (5000, 4500, east),
  ] {
    @send(@add(x, y, radius), goal)
    @run(1)
  }

  expect @statuses() == [:admitted, :waiting, :waiting, :waiting]
}

test "a walker that still goes the same way keeps its turn or its place in line" {
  var scene = scene_on(Drawing.of(gate), max_radius: 600, quota: 1)
  scene.form_line(each(300, 600))
  scene.resize(each(0, 1), each(300, 450, 600), each(60, 300))
  expect scene.statuses() == [:admitted, :waiting, :waiting, :waiting]
  expect scene.admissions() == [0, 1, 3, 2]
}

test "a walker that changes its width as it leaves a passage holds it until it's clear" {
  var scene = scene_on(Drawing.of(gate), max_radius: 600, quota: 1)
  (radius, later) = each((600, 450), (300, 600))
  scene.form_line(radius)
  x = each(11000, 12500, 13000, 13300, 13600)
  while scene.actors[0].center.x < x { scene.step() }
  scene.resize(0, later, 20)
  while scene.actors[0].center.x < 13000 + later {
    expect scene.statuses() == [:admitted, :waiting, :waiting, :waiting]
    scene.step()
  }

  scene.run(100)
  expect scene.statuses()[..2] == [:walking, :admitted]
}

// A walker fits the upper gap, and a cart has to take the lower one.
const two_gates = """
  ..........###..........
  .......................
  ..........###..........
  ..........###..........
  .......................
  .......................
  """

test "a walker that grows and takes another way lets its turn go" {
  var scene = scene_on(Drawing.of(two_gates), max_radius: 600, quota: 1)
  scene.send(scene.add(7500, 1500), east)
  scene.send(scene.add(16500, 1500), west)
  scene.run(1)
  expect scene.statuses() == [:admitted, :waiting]
  scene.resize(0, 600, 100)
  scene.run(1)
  expect scene.statuses()[1] == :admitted and scene.finishes_within(400)
}

test "a walker keeps its turn when it grows to fit a door that has only just opened" {
  var scene = scene_on(Drawing.of(gate), max_radius: 600, quota: 1)
  _ = scene.add_door(Area { ..west, column: 21, height: 5 })
  scene.toggle(0)
  scene.form_line(300)
  opens_first = each(true, false)
  if opens_first { scene.toggle(0) }
  scene.resize(0, 600, 100)
  if not opens_first { scene.toggle(0) }
  expect scene.admissions() == [0, 1, 3, 2]
}

test "a walker that was cut off while it waited has its old place when it shrinks" {
  var scene = scene_on(Drawing.of(gate), max_radius: 600, quota: 1)
  _ = scene.add_door(Area { ..west, column: 1, height: 5 })
  scene.toggle(0)
  scene.form_line(300)
  scene.resize(1, 600, 100)
  scene.run(3)
  expect scene.statuses() == [:admitted, :shut_out, :waiting, :waiting]
  scene.resize(1, 300, 100)
  expect scene.admissions() == [0, 1, 3, 2]
}

test "a walker that's far back in a line asks sooner if it speeds up, and no later if it slows" {
  var scene = scene_on(Drawing.of(gate), max_radius: 600, quota: 1)
  scene.send(scene.add(14500, 3000, speed: 1), west)
  for x in [6500, 5500, 4500, 3500, 2500] { scene.send(scene.add(x, 2500), east) }
  (speed, later, asks_by) = each((1, 300, 15), (100, 1, 35))
  last = scene.add(1500, 2500, speed: speed)
  scene.send(last, east)
  scene.run(2)
  scene.resize(last, 300, later)
  expect scene.statuses()[last] == :walking
  scene.run(asks_by)
  expect scene.statuses()[last] == :waiting
}

test "a walker keeps its place in line when it grows so that its trip will end in the passage" {
  var scene = scene_on(Drawing.of(gate), max_radius: 600, quota: 1)
  scene.form_line(300)
  scene.send(1, Area { ..west, column: 9 })
  scene.resize(1, 600, 100)
  expect scene.admissions() == [0, 1, 3, 2]
}

// Walkers 0 and 1 are sent to the column just past a gate that a cart fits.
fn two_for_just_past_the_gate(first_x: Int, first_radius: Int, second_radius: Int) -> Scene {
  var scene = scene_on(Drawing.hall([10, 11]), max_radius: 600)
  for (x, radius) in [(first_x, first_radius), (27500, second_radius)] {
    scene.send(scene.add(x, 11000, radius), scene.column(33))
  }

  scene
}

// Steps until a walker arrives, and takes it off the floor.
fn Scene.next_arrival(edit self, check: fn(Scene)) -> Int {
  told = @events.size
  while @events.size == told {
    expect @steps < 500
    @step()
    check(self)
  }

  (kind, id) = @events[told]
  expect kind is :arrived
  @remove(id)
  id
}

test "a walker whose goal is just past a gate keeps its turn as it takes up a cart or sets it down" {
  (x, radius, later, steps) = each((29500, 300, 600, 10), (30500, 600, 300, 16))
  var scene = two_for_just_past_the_gate(x, radius, radius)
  scene.send(scene.add(38500, 11000), scene.column(0))
  scene.run(steps)
  expect scene.statuses()[0] == :admitted
  scene.resize(0, later, 100)
  expect scene.statuses()[0] == :admitted
  scene.run(1)
  expect scene.statuses()[0] == :admitted and scene.next_arrival(_ => {}) == 0
}

test "a cart and a walker whose goal is just past a gate go through together" {
  var scene = two_for_just_past_the_gate(29500, 300, 600)
  scene.run(1)
  expect scene.statuses() == [:admitted, :admitted]
  for id in 0..2 {
    expect scene.next_arrival(now => { expect not now.statuses().has(:waiting) }) == id
  }
}
