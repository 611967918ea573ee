// Turns at passages while walkers change their size and speed. The scene checks the rules.

import ../doorways { Settings, Status }
import ../src/drawing { Drawing }
import ../src/geometry { Area }
import ./scene { Scene, cell }

// A cart fits the gate, and everyone takes turns at it.
const gate = """
  ..........###..........
  ..........###..........
  .......................
  .......................
  ..........###..........
  ..........###..........
  """

const west = Area { column: 0, row: 0, width: 1, height: 6 }
const east = Area { ..west, column: 22 }

fn scene_on(text: Str) -> Scene {
  Scene.new(Drawing.of(text), Settings { max_radius: 600, admissions_per_turn: 1, patience: 200 })
}

fn Scene.run(edit self, steps: Int) {
  for _ in 0..steps { @step() }
}

fn Scene.statuses(self) -> List<Status> { @crowd.positions().map(position => position.status) }

test "a walker only grows into a passage if it has a turn there, or no goal" {
  var scene = scene_on(gate)
  scene.send(scene.add(14500, 3000), west)
  scene.run(1)
  id = scene.add(9600, 3000, speed: 1)
  scene.send(id, east)
  scene.run(1)
  expect scene.statuses() == [:admitted, :waiting]
  expect scene.resize(id, each(450, 600), 100) fails :occupied
  scene.resize(id, 400, 100)

  if each(true, false) {
    scene.halt(id)
  } else {
    scene.remove(0)
    scene.run(1)
    expect scene.statuses() == [:admitted]
  }

  scene.resize(id, 600, 100)
}

test "a walker that was put in a passage may grow there without a turn" {
  var scene = scene_on(gate)
  scene.send(scene.add(11500, 3000), east)
  scene.resize(0, 600, 100)
}
