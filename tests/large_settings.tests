// Settings and counts that are as large as they can be.

import ../src/drawing { Drawing }
import ../src/reports { EventKind }
import ./scene { cell, scene_on }

// Returns each event with its step.
fn shut_a_leaf_on_three(quota: Int) -> List<(Int, EventKind, Int)> {
  var scene = scene_on(Drawing.hall([10, 11]), quota: quota)
  scene.removes_arrivals = true
  _ = scene.add_door(cell(32, 11))
  for (x, column) in [(32200, 0), (32900, 63), (35500, 0)] {
    scene.send(scene.add(x, 10500), scene.column(column))
  }

  scene.toggle(0)
  events = scene.events_until(400)
  expect scene.is_done()
  events
}

test "a door shuts on walkers who go both ways, though the quota has no limit" {
  expect shut_a_leaf_on_three(Int.max_value()) == shut_a_leaf_on_three(1_000_000)
}

// The door in the middle makes the two alleys one passage while it's open.
const twin_alleys = """
  ............
  ......##.###
  ............
  """

test "a door may join and part two busy passages any number of times" {
  var scene = scene_on(Drawing.of(twin_alleys), quota: each(8, Int.max_value()))
  _ = scene.add_door(cell(8, 1))
  for y in [500, 2500] { scene.send(scene.add(6500, y, speed: 10), scene.column(11)) }

  while not scene.is_done() and scene.steps < 500 {
    scene.step()
    scene.toggle(0)
  }

  expect scene.events == [(:arrived, 0), (:arrived, 1)]
}
