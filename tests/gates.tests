// Turns at passages while doors shut and open.

import ../src/drawing { Drawing }
import ../src/geometry { Area }
import ./scene { Scene, cell, scene_on }

// An alley with a cupboard, which is door 0. Door 1 is at the alley's east end, and door 2 is in a
// yard of its own.
const alley = """
  ..................
  ##################
  ......##.###......
  ..................
  ......######......
  ......######......
  """

// The ends of each street below.
const west = Area { column: 0, row: 2, width: 1, height: 4 }
const east = Area { ..west, column: 17 }

// Those who arrive are removed, and nobody may be stuck.
fn street(text: Str, quota: Int, doors: [Area]) -> Scene {
  var scene = scene_on(Drawing.of(text), quota: quota)
  (scene.removes_arrivals, scene.forbids_stuck) = (true, true)
  for door in doors { _ = scene.add_door(door) }
  scene
}

fn alley_with_doors(quota: Int) -> Scene {
  street(alley, quota, [cell(8, 2), cell(11, 3), cell(0, 0)])
}

test "a door elsewhere changes nothing, and nor does one that opens again before a step" {
  var calm = alley_with_doors(2)
  for place in 0..6 {
    (x, y) = (3500 - place / 3 * 1000, 2500 + place % 3 * 1000)
    calm.send(calm.add(x, y), east)
    calm.send(calm.add(18_000 - x, y), west)
  }

  var busy = copy calm
  for step in 0..500 {
    if step % 3 == 0 { busy.toggle(2) }
    for door in [0, 1, 0, 1] { busy.toggle(door) }
    calm.step()
    busy.step()
    expect busy.crowd.positions() == calm.crowd.positions() and busy.arrivals() == calm.arrivals()
  }

  expect calm.arrivals().size >= 6
}

test "those inside a passage that changes go on out, however many they are" {
  var scene = alley_with_doors(each(1, 8))
  for x in [4500, 3500, 2500] { scene.send(scene.add(x, 3500), east) }
  scene.run(40)
  scene.send(scene.add(14500, 2500), west)
  scene.step()
  scene.toggle(0)
  for _ in 0..30 {
    before = scene.centers()
    scene.step()
    expect scene.statuses() == [:admitted, :admitted, :admitted, :waiting]
    expect [0, 1, 2].all(id => scene.centers()[id].x > before[id].x)
  }

  scene.run(300)
  expect scene.arrivals() == [0, 1, 2, 3]
}

const double_gate = """
  ..................
  ##################
  ......######......
  ..................
  ..................
  ......######......
  """

test "those in a lane that becomes a passage go on out, and only a quota of them are admitted" {
  var scene = street(double_gate, 1, [Area { column: 6, row: 4, width: 6, height: 1 }])
  scene.send(scene.add(14500, 2500), west)
  for x in [8500, 7500, 6500] { scene.send(scene.add(x, 3500), east) }
  scene.toggle(0)
  for _ in 0..30 {
    before = scene.centers()
    scene.step()
    expect scene.statuses().count(status => status is :admitted) == 1
    expect [1, 2, 3].all(id => scene.centers()[id].x > before[id].x)
  }

  scene.run(300)
  expect scene.arrivals() == [1, 2, 3, 0]
}

test "two who are caught in a new passage both get out" {
  var scene = street(double_gate, 8, [Area { column: 6, row: 4, width: 6, height: 1 }])
  is_face_to_face = each(true, false)
  scene.send(scene.add(7500, 3500), if is_face_to_face { east } else { west })
  scene.send(scene.add(10500, 3500), if is_face_to_face { west } else { east })
  scene.toggle(0)
  scene.run(if is_face_to_face { 300 } else { 70 })
  expect scene.arrivals().size == 2
}

test "a door that keeps moving beside a passage doesn't renew the quota" {
  var scene = alley_with_doors(2)
  for place in 0..12 {
    scene.send(scene.add(3500 - place / 4 * 1000, 2500 + place % 4 * 1000), east)
  }

  scene.run(20)
  latecomer = scene.add(14500, 2500)
  scene.send(latecomer, west)
  period = each(1, 7, 40)
  for step in 0..400 {
    if step % period == 0 { scene.toggle(0) }
    scene.step()
  }

  expect (try scene.arrivals().find(latecomer)) <= 3
}

test "those who were shut out are admitted in the order that they first asked" {
  var scene = alley_with_doors(1)
  scene.send(scene.add(4500, 3500), east)
  scene.run(2)
  first = each(1, 2)
  for id in [1, 2] { _ = scene.add(14500, 500 + id * 2000) }

  for id in [first, 3 - first] {
    scene.send(id, west)
    scene.run(2)
  }

  scene.send(scene.add(3500, 4500), east)
  scene.run(2)
  scene.toggle(1)
  scene.run(300)
  expect scene.statuses().all(status => status is :shut_out)
  scene.toggle(1)
  scene.run(600)
  expect scene.arrivals() == [0, first, 3, 3 - first]
}

test "a walker keeps its turn when it's sent on through a door that has only just opened" {
  var scene = alley_with_doors(1)
  shop = cell(17, 5)
  door = scene.add_door(shop)
  scene.toggle(door)
  scene.send(scene.add(4500, 3500), east)
  scene.send(scene.add(14500, 2500), west)
  scene.run(each(2, 40))
  opens_first = each(true, false)
  if opens_first { scene.toggle(door) }
  scene.send(0, shop)
  if not opens_first { scene.toggle(door) }
  scene.step()
  expect scene.statuses() == [:admitted, :waiting]
  scene.run(300)
  expect scene.arrivals() == [0, 1]
}
