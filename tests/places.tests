// Empty scenes that the tests of several rules begin from.

import ../src/drawing { Drawing }
import ../src/geometry { Area }
import ./scene { Scene, cell, scene_on }

// A wall has a gap of one cell, which is door 0.
pub fn yard() -> Scene {
  var scene = scene_on(Drawing.of("....#....\n.........\n....#...."))
  expect scene.add_door(cell(4, 1)) == 0
  scene
}

// A cart fits the gate, and everyone takes turns at it, one at a time.
pub fn cart_gate() -> Scene {
  drawing = Drawing.of("""
    ..........###..........
    ..........###..........
    .......................
    .......................
    ..........###..........
    ..........###..........
    """)

  scene_on(drawing, max_radius: 600, quota: 1)
}

pub const single_door = Area { column: 8, row: 3, width: 1, height: 1 }

// Two rooms of 8 by 7 cells, with an opening between them.
pub fn two_rooms(door: Area, max_radius: Int, quota: Int) -> Scene {
  width = Size(16 + door.width)
  cells = List.filled_by(width * 7, at => {
    (column, row) = (at % width, at / width)
    u8(Int(8 <= column < 8 + door.width and not door.row <= row < door.row + door.height))
  })

  scene_on(Drawing { width, height: 7, cells }, max_radius, quota)
}

// The ends of each street.
pub const street_west = Area { column: 0, row: 2, width: 1, height: 4 }
pub const street_east = Area { ..street_west, column: 17 }

// Those who arrive are removed, and nobody may be stuck.
pub fn street(text: Str, quota: Int, doors: [Area]) -> Scene {
  var scene = scene_on(Drawing.of(text), quota: quota)
  (scene.removes_arrivals, scene.forbids_stuck) = (true, true)
  for door in doors { _ = scene.add_door(door) }
  scene
}

// An alley with a cupboard, which is door 0. Door 1 is at the alley's east end, and door 2 is in a
// yard of its own.
const alley = """
  ..................
  ##################
  ......##.###......
  ..................
  ......######......
  ......######......
  """

pub fn alley_with_doors(quota: Int) -> Scene {
  street(alley, quota, [cell(8, 2), cell(11, 3), cell(0, 0)])
}

pub const wall_with_gap = """
  .......#.......
  .......#.......
  ...............
  .......#.......
  .......#.......
  """
