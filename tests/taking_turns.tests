// Those who go opposite ways take turns at a passage, in order and within the quota.

import random
import ../src/drawing { Drawing }
import ../src/geometry { Area }
import ./places { single_door, two_rooms }
import ./scene { Scene, cell, overlaps, scene_on }

// Two rooms with a door between. Walkers with even ids go east, and the others west. `turns` has
// the length of each run of admissions in one direction.
data Doorway { scene: Scene, door: Area, quota: Int, turns: List<Int> = [], side: Int? = none }

fn Doorway.new(door: Area, max_radius: Int, quota: Int) -> Doorway {
  Doorway { scene: two_rooms(door, max_radius, quota), door, quota }
}

// Adds a walker to each room, at mirrored places.
fn Doorway.add_pair(edit self, x: Int, y: Int, radius: Int = 300, speed: Int = 100) {
  width = @scene.drawing.width
  east = @scene.add(x, y, radius, speed)
  west = @scene.add(width * 1000 - x, y, radius, speed)
  @scene.send(east, Area { column: width - 3, row: 0, width: 3, height: 7 })
  @scene.send(west, Area { column: 0, row: 0, width: 3, height: 7 })
}

// Runs the scene, and watches the door as a bystander would.
fn Doorway.clears_within(edit self, limit: Int) -> Bool {
  while not @scene.is_done() and @scene.steps < limit {
    before = @scene.actors.map(actor => actor.status)
    @scene.step()
    var is_admitted = [false; 2], is_waiting = [false; 2], has_admitted = false
    for id, actor in @scene.actors {
      if overlaps(actor.center, actor.radius, @door) { expect actor.status == :admitted }
      if actor.status is :waiting { is_waiting[id % 2] = true }
      if actor.status is not :admitted { continue }
      is_admitted[id % 2] = true
      if before[id] is :admitted { continue }
      if @side != some(id % 2) { @turns.push(0) }
      @side = id % 2
      @turns[@turns.size - 1] += 1
      has_admitted = true
    }

    expect not (is_admitted[0] and is_admitted[1])
    if has_admitted and @side is some(side) and is_waiting[1 - side] {
      expect @turns[@turns.size - 1] <= @quota
    }
  }

  @scene.is_done()
}

test "two groups alternate, a quota at a time" {
  var doorway = Doorway.new(single_door, 300, 3)
  for index in 0..8 {
    doorway.add_pair(4500 + index / 4 * 1000, 2000 + index % 4 * 1000)
  }

  expect doorway.clears_within(900)
  expect doorway.turns == [3, 3, 3, 3, 2, 2]
}

test "latecomers line up behind those who wait, and leave the door clear" {
  var scene = two_rooms(single_door, 300, 1)
  scene.send(scene.add(9500, 3500, speed: 5), cell(0, 3))
  for x in [3500, 2500, 1500, 500] { scene.send(scene.add(x, 3500), cell(16, 3)) }
  _ = scene.finishes_within(100)
  line = scene.actors[1..]
  expect line.all(actor => actor.status == :waiting) and line[0].center.x < 6000
  for at in 1..line.size { expect line[at - 1].center.x - line[at].center.x >= 1000 }
}

test "a walker at the back of a long line is admitted before one who cuts in later" {
  var scene = two_rooms(single_door, 300, 4)
  scene.send(scene.add(9500, 3500, speed: 5), cell(0, 3))
  for x in [3500, 2500, 1500, 500] { scene.send(scene.add(x, 3500), cell(16, 3)) }
  _ = scene.finishes_within(100)
  scene.send(scene.add(5500, 5500), cell(16, 3))
  scene.send(scene.add(12_500, 3500), single_door)
  scene.step()
  scene.remove(0)
  scene.step()
  expect scene.actors[1..].map(actor => actor.status)
    == [:admitted, :admitted, :admitted, :admitted, :waiting, :waiting]
}

test "a walker with nobody opposite goes through without slowing" {
  var scene = two_rooms(single_door, 300, 1)
  for x in [2500, 1500, 500] { scene.send(scene.add(x, 3500), scene.column(14)) }

  _ = scene.finishes_within(100)
  expect scene.actors.map(actor => actor.center.x) == [12_500, 11_500, 10_500]
}

test "a lone walker crosses a hall as if it had no wall" {
  var scene = scene_on(Drawing.hall([10]))
  scene.send(scene.add(20_500, 10_500), cell(44, 10))
  expect scene.finishes_within(235) and scene.steps == 235
}

test "groups of any sizes and speeds take turns, and all get through" {
  var rng = random.new(each(0..6))
  door = Area { column: 8, row: rng.below(5), width: rng.between(1, 4), height: rng.between(1, 2) }
  var doorway = Doorway.new(door, door.height * 500, rng.between(1, 4))
  for index in 0..6 {
    radius = if index == 0 { door.height * 500 } else { rng.between(200, door.height * 500) }
    doorway.add_pair(
      4500 + index / 3 * 2000,
      1500 + index % 3 * 2000,
      radius,
      rng.between(100, 200),
    )
  }

  expect doorway.clears_within(2000)
}

// The scene's warden counts those who enter.
test "a latecomer costs the crowd that it interrupts neither its places nor a report" {
  set_time_limit(120s)
  var rng = random.new(each(0..200))
  door = Area { column: 8, row: rng.below(6), width: rng.between(1, 4), height: rng.between(1, 2) }
  var scene = two_rooms(door, door.height * 300, rng.between(1, 4))
  last = scene.drawing.width - 1
  for place in 0..21 {
    id = scene.add(5500 - place / 7 * 1000, 500 + place % 7 * 1000, speed: rng.between(80, 140))
    scene.send(id, scene.column(last))
  }

  _ = scene.finishes_within(rng.between(10, 50))
  latecomer =
    scene.add((door.column + door.width + 3) * 1000 + 500, if door.row < 3 { 6500 } else { 500 })
  scene.send(latecomer, scene.column(0))
  while not scene.is_done() and scene.steps < 1500 {
    before = copy scene.actors
    scene.step()
    for id in scene.present() {
      if before[id].status is :admitted and overlaps(before[id].center, 300, door) {
        expect scene.actors[id].status != :waiting
      }

      if scene.actors[id].goal is none { scene.remove(id) }
    }
  }

  expect scene.is_done() and scene.events.all(event => event.0 == :arrived)
}
