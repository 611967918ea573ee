// Walkers go on taking turns when a door makes or changes the passage that they're at.

import ../src/geometry { Area }
import ./places { alley_with_doors, street, street_east, street_west }
import ./scene

test "a door elsewhere changes nothing, and nor does one that opens again before a step" {
  var calm = alley_with_doors(2)
  for place in 0..6 {
    (x, y) = (3500 - place / 3 * 1000, 2500 + place % 3 * 1000)
    calm.send(calm.add(x, y), street_east)
    calm.send(calm.add(18_000 - x, y), street_west)
  }

  var busy = copy calm
  for step in 0..500 {
    if step % 3 == 0 { busy.toggle(2) }
    for door in [0, 1, 0, 1] { busy.toggle(door) }
    calm.step()
    busy.step()
    expect busy.crowd.positions() == calm.crowd.positions() and busy.arrivals() == calm.arrivals()
  }

  expect calm.arrivals().size >= 6
}

test "those inside a passage that changes go on out, however many they are" {
  var scene = alley_with_doors(each(1, 8))
  for x in [4500, 3500, 2500] { scene.send(scene.add(x, 3500), street_east) }
  scene.run(40)
  scene.send(scene.add(14500, 2500), street_west)
  scene.step()
  scene.toggle(0)
  for _ in 0..30 {
    before = scene.centers()
    scene.step()
    expect scene.statuses() == [:admitted, :admitted, :admitted, :waiting]
    expect [0, 1, 2].all(id => scene.centers()[id].x > before[id].x)
  }

  scene.run(300)
  expect scene.arrivals() == [0, 1, 2, 3]
}

const double_gate = """
  ..................
  ##################
  ......######......
  ..................
  ..................
  ......######......
  """

test "those in a lane that becomes a passage go on out, and only a quota of them are admitted" {
  var scene = street(double_gate, 1, [Area { column: 6, row: 4, width: 6, height: 1 }])
  scene.send(scene.add(14500, 2500), street_west)
  for x in [8500, 7500, 6500] { scene.send(scene.add(x, 3500), street_east) }
  scene.toggle(0)
  for _ in 0..30 {
    before = scene.centers()
    scene.step()
    expect scene.statuses().count(status => status is :admitted) == 1
    expect [1, 2, 3].all(id => scene.centers()[id].x > before[id].x)
  }

  scene.run(300)
  expect scene.arrivals() == [1, 2, 3, 0]
}

test "two who are caught in a new passage both get out" {
  var scene = street(double_gate, 8, [Area { column: 6, row: 4, width: 6, height: 1 }])
  is_face_to_face = each(true, false)
  scene.send(scene.add(7500, 3500), if is_face_to_face { street_east } else { street_west })
  scene.send(scene.add(10500, 3500), if is_face_to_face { street_west } else { street_east })
  scene.toggle(0)
  scene.run(if is_face_to_face { 300 } else { 70 })
  expect scene.arrivals().size == 2
}

test "a door that keeps moving beside a passage doesn't renew the quota" {
  var scene = alley_with_doors(2)
  for place in 0..12 {
    scene.send(scene.add(3500 - place / 4 * 1000, 2500 + place % 4 * 1000), street_east)
  }

  scene.run(20)
  latecomer = scene.add(14500, 2500)
  scene.send(latecomer, street_west)
  period = each(1, 7, 40)
  for step in 0..400 {
    if step % period == 0 { scene.toggle(0) }
    scene.step()
  }

  expect (try scene.arrivals().find(latecomer)) <= 3
}
