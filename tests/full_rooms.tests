// Crowds that have to cross rooms between passages.

import random
import ../doorways { Settings }
import ../src/drawing { Drawing }
import ../src/geometry { Area }
import ../src/passages { roomy_width }
import ./scene { Scene, cell, scene_on }

// Returns two yards of 10 by 9 cells, with a row of rooms between them and a door in each wall.
fn gatehouse(rooms: Int, width: Int, height: Int) -> Drawing {
  columns = Size(21 + rooms * (width + 1))
  top = 4 - height / 2
  cells = List.filled_by(columns * 9, at => {
    (column, row) = (at % columns, at / columns)
    is_in_yard = column < 10 or column >= columns - 10
    is_in_room = (column - 10) % (width + 1) != 0 and top <= row < top + height
    u8(Int(not (is_in_yard or is_in_room or row == 4)))
  })

  Drawing { width: columns, height: 9, cells }
}

// Puts a group in each yard, and sends it to the far side of the other.
fn Scene.add_groups(edit self, eastbound: Int, westbound: Int, radius: Int) {
  last = @drawing.width - 1
  for place in 0..max(eastbound, westbound) {
    (x, y) = (8500 - place / 9 * 1000, 500 + place % 9 * 1000)
    if place < eastbound { @send(@add(x, y, radius, 150), @column(last)) }
    if place < westbound {
      @send(@add(last * 1000 + 1000 - x, y, radius, 150), @column(0))
    }
  }
}

test "two groups get through a gatehouse, whose room couldn't hold them both" {
  var scene = scene_on(gatehouse(1, 4, 4), max_radius: 350, quota: 4, patience: 300)
  scene.add_groups(27, 27, 350)
  scene.removes_arrivals = true
  expect scene.finishes_within(1500)
  expect scene.events.all(event => event.0 == :arrived)
}

test "large groups get through any row of rooms" {
  set_time_limit(120s)
  var rng = random.new(each(0..8))
  max_radius = rng.between(300, 500)
  settings = Settings { max_radius, admissions_per_turn: rng.between(2, 20), patience: 300 }

  // Each room is only just large enough not to be part of the passage.
  side = 2 * roomy_width(max_radius)
  height = rng.between(side - 1, side + 1)
  width = (side * side).ceil_div(height) + rng.below(2)
  var scene = Scene.new(gatehouse(rng.between(1, 3), width, height), settings)
  scene.add_groups(rng.between(40, 63), rng.between(20, 63), max_radius)
  scene.removes_arrivals = true
  expect scene.finishes_within(5000)
}

const hall_with_closet = """
  ......#....#...
  ......#....#...
  ...............
  ......#....#...
  ......##.###...
  ......##.###...
  """

test "a line that fills a room shuts out only those who would join it" {
  var scene = scene_on(Drawing.of(hall_with_closet), max_radius: 400, quota: 4, patience: 300)

  // This one holds the closet throughout.
  scene.send(scene.add(8500, 5500, 400, 1), cell(8, 0))
  for place in 0..12 {
    scene.send(scene.add(2500 + place / 6 * 1000, 500 + place % 6 * 1000, 400), cell(8, 5))
  }

  _ = scene.finishes_within(200)
  expect scene.actors.any(actor => actor.status == :held)
  passer = scene.add(500, 2500, 400)
  scene.send(passer, cell(14, 2))
  _ = scene.finishes_within(600)
  expect scene.events.has((:arrived, passer))

  // Those who are held wait on the closet too, and that's being crossed.
  expect scene.events.all(event => event.0 == :arrived)
}

test "those who set out from a room can't keep it to themselves" {
  var scene = scene_on(Drawing.of(hall_with_closet), max_radius: 400, quota: 4, patience: 300)
  for place in 0..8 {
    scene.send(scene.add(9500 + place / 4 * 1000, 500 + place % 4 * 1000, 400), cell(14, 2))
  }

  outsiders = [scene.add(4500, 2500, 400), scene.add(3500, 2500, 400)]
  for id in outsiders { scene.send(id, cell(14, 2)) }
  scene.step()
  expect outsiders.map(id => scene.actors[id].status) == [:admitted, :held]
}

const cloister = """
  ....#....#....
  ..............
  ....#....#....
  ....#....#....
  #.##########.#
  ....######....
  ....######....
  ....######....
  ....######....
  #.##########.#
  ....#....#....
  ....#....#....
  ..............
  ....#....#....
  """

test "a ring of full rooms keeps moving" {
  var scene = scene_on(Drawing.of(cloister), quota: 4, patience: 300)
  corners = [(0, 0), (5, 0), (10, 0), (10, 5), (10, 10), (5, 10), (0, 10), (0, 5)]
  for room, (left, top) in corners {
    (column, row) = corners[(room + 3) % 8]
    for place in 0..12 {
      id = scene.add((left + place % 4) * 1000 + 500, (top + place / 4) * 1000 + 500)
      scene.send(id, Area { column, row, width: 4, height: 4 })
    }
  }

  scene.removes_arrivals = true
  expect scene.finishes_within(3000)
}

test "places in a full room go to the longest wait, in whatever order the walkers were added" {
  var rng = random.new(each(0..4))
  var scene = scene_on(gatehouse(1, 4, 4), max_radius: 400, quota: rng.between(1, 8), patience: 300)
  var places = List.filled_by(27, place => Int(place)), held_since = Map<Int, Int>(), waits = 0
  rng.shuffle(edit places)
  for place in places {
    id = scene.add(4500 - place / 9 * 2000, 500 + place % 9 * 1000, 400, rng.between(100, 200))
    scene.send(id, scene.column(scene.drawing.width - 1))
  }

  for step in 0..300 {
    before = copy scene.actors
    scene.step()
    outside = scene.present().filter(id => scene.actors[id].center.x < 9000)
    held = outside.filter(id => scene.actors[id].status is :held)
    for id in held { _ = held_since.get_or_insert(id, step) }
    for id in outside {
      is_let_on =
        before[id].status is :walking | :held and scene.actors[id].status is :waiting | :admitted
      if not is_let_on { continue }
      since = held_since.get_or_insert(id, step)
      expect held.all(other => held_since[other] >= since)
      if since < step { waits += 1 }
    }
  }

  expect waits >= 5
}
