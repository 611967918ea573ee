// Settings and counts that are as large as they can be.

import ../doorways { Settings }
import ../src/drawing { Drawing }
import ../src/geometry { Area }
import ../src/reports { EventKind }
import ./scene { Scene, cell }

// Returns each event with its step and its walker.
fn shut_a_leaf_on_three(admissions_per_turn: Int) -> List<(Int, EventKind, Int)> {
  settings = Settings { max_radius: 300, admissions_per_turn, patience: 200 }
  var scene = Scene.new(Drawing.hall([10, 11]), settings), events = List<(Int, EventKind, Int)>()
  scene.add_door(cell(32, 11))
  for (x, column) in [(32200, 0), (32900, 63), (35500, 0)] {
    scene.send(scene.add(x, 10500), Area { ..cell(column, 0), height: 21 })
  }

  scene.toggle(0)
  for step in 1..=400 {
    scene.step()
    for (kind, id) in copy scene.events[events.size..] {
      events.push((step, kind, id))
      if kind is :arrived { scene.remove(id) }
    }
  }

  expect scene.is_done()
  events
}

test "a door shuts on walkers who go both ways, though the quota has no limit" {
  expect shut_a_leaf_on_three(Int.max_value()) == shut_a_leaf_on_three(1_000_000)
}

// The door in the middle makes the two alleys one passage while it's open.
const twin_alleys = """
  ............
  ......##.###
  ............
  """

test "a door may join and part two busy passages any number of times" {
  admissions_per_turn = each(8, Int.max_value())
  settings = Settings { max_radius: 300, admissions_per_turn, patience: 200 }
  var scene = Scene.new(Drawing.of(twin_alleys), settings)
  scene.add_door(cell(8, 1))
  for y in [500, 2500] {
    scene.send(scene.add(6500, y, speed: 10), Area { ..cell(11, 0), height: 3 })
  }

  while not scene.is_done() and scene.steps < 500 {
    scene.step()
    scene.toggle(0)
  }

  expect scene.events == [(:arrived, 0), (:arrived, 1)]
}
