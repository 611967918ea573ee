// Turns at passages while doors shut and open.

import ../doorways { Crowd, Settings, Status }
import ../src/drawing { Drawing }
import ../src/geometry { Area, Point }
import ./scene { cell }

// An alley with a cupboard, which is door 0. Door 1 is at the alley's east end, and door 2 is in a
// yard of its own.
const alley = """
  ..................
  ##################
  ......##.###......
  ..................
  ......######......
  ......######......
  """

// `arrivals` has walkers in the order that they arrived.
data Street { crowd: Crowd, width: Int, arrivals: List<Int> = [] }

fn Street.new(text: Str, quota: Int, doors: [Area]) -> Street {
  drawing = Drawing.of(text)
  settings = Settings { max_radius: 300, admissions_per_turn: quota, patience: 200 }
  var crowd = Crowd.new(drawing.width, drawing.height, drawing.cells, settings)
  for door in doors { _ = crowd.add_door(door) }
  Street { crowd, width: drawing.width }
}

fn Street.alley(quota: Int) -> Street {
  Street.new(alley, quota, [cell(8, 2), cell(11, 3), cell(0, 0)])
}

fn Street.end(self, is_east: Bool) -> Area {
  Area { column: if is_east { @width - 1 } else { 0 }, row: 2, width: 1, height: 4 }
}

fn Street.add(edit self, x: Int, y: Int, goes_east: Bool) -> Int {
  id = @crowd.add(Point { x, y }, 300, 100)
  @crowd.send(id, @end(goes_east))
  id
}

// Those who arrive are removed, and nobody may be stuck or lose a goal.
fn Street.run(edit self, steps: Int) {
  for _ in 0..steps {
    var arrived = List<Int>()
    @crowd.step(event => {
      expect event.kind is not :stuck | :no_route
      if event.kind is :arrived { arrived.push(event.walker) }
    })

    for id in arrived { @crowd.remove(id) }
    @arrivals.extend(arrived)
  }
}

fn Street.toggle(edit self, door: Int) {
  if @crowd.door_state(door) is :open { @crowd.shut_door(door) } else { @crowd.open_door(door) }
}

fn Street.statuses(self) -> List<Status> { @crowd.positions().map(position => position.status) }
fn Street.xs(self) -> List<Int> { @crowd.positions().map(position => position.center.x) }

fn Street.add_groups(edit self) {
  for place in 0..6 {
    (x, y) = (3500 - place / 3 * 1000, 2500 + place % 3 * 1000)
    _ = @add(x, y, true)
    _ = @add(@width * 1000 - x, y, false)
  }
}

test "a door elsewhere changes nothing, and nor does one that opens again before a step" {
  var calm = Street.alley(2)
  calm.add_groups()
  var busy = copy calm
  for step in 0..500 {
    if step % 3 == 0 { busy.toggle(2) }
    for door in [0, 1, 0, 1] { busy.toggle(door) }
    calm.run(1)
    busy.run(1)
    expect busy.crowd.positions() == calm.crowd.positions() and busy.arrivals == calm.arrivals
  }

  expect calm.arrivals.size >= 6
}

test "those inside a passage that changes go on out, however many they are" {
  var street = Street.alley(each(1, 8))
  for x in [4500, 3500, 2500] { _ = street.add(x, 3500, true) }
  street.run(40)
  _ = street.add(14500, 2500, false)
  street.run(1)
  street.toggle(0)
  for _ in 0..30 {
    before = street.xs()
    street.run(1)
    expect street.statuses() == [:admitted, :admitted, :admitted, :waiting]
    expect [0, 1, 2].all(id => street.xs()[id] > before[id])
  }

  street.run(300)
  expect street.arrivals == [0, 1, 2, 3]
}

const double_gate = """
  ..................
  ##################
  ......######......
  ..................
  ..................
  ......######......
  """

test "those in a lane that becomes a passage go on out, and only a quota of them are admitted" {
  var street = Street.new(double_gate, 1, [Area { column: 6, row: 4, width: 6, height: 1 }])
  _ = street.add(14500, 2500, false)
  for x in [8500, 7500, 6500] { _ = street.add(x, 3500, true) }
  street.toggle(0)
  for _ in 0..30 {
    before = street.xs()
    street.run(1)
    expect street.statuses().count(status => status is :admitted) == 1
    expect [1, 2, 3].all(id => street.xs()[id] > before[id])
  }

  street.run(300)
  expect street.arrivals == [1, 2, 3, 0]
}

test "two who are caught in a new passage both get out" {
  var street = Street.new(double_gate, 8, [Area { column: 6, row: 4, width: 6, height: 1 }])
  is_face_to_face = each(true, false)
  _ = street.add(7500, 3500, is_face_to_face)
  _ = street.add(10500, 3500, not is_face_to_face)
  street.toggle(0)
  street.run(if is_face_to_face { 300 } else { 70 })
  expect street.arrivals.size == 2
}

test "a door that keeps moving beside a passage doesn't renew the quota" {
  var street = Street.alley(2)
  for place in 0..12 {
    _ = street.add(3500 - place / 4 * 1000, 2500 + place % 4 * 1000, true)
  }

  street.run(20)
  latecomer = street.add(14500, 2500, false)
  period = each(1, 7, 40)
  for step in 0..400 {
    if step % period == 0 { street.toggle(0) }
    street.run(1)
  }

  expect (try street.arrivals.find(latecomer)) <= 3
}

test "those who were shut out are admitted in the order that they first asked" {
  var street = Street.alley(1)
  _ = street.add(4500, 3500, true)
  street.run(2)
  first = each(1, 2)
  for id in [1, 2] {
    _ = street.crowd.add(Point { x: 14500, y: 500 + id * 2000 }, 300, 100)
  }

  for id in [first, 3 - first] {
    street.crowd.send(id, street.end(false))
    street.run(2)
  }

  _ = street.add(3500, 4500, true)
  street.run(2)
  street.toggle(1)
  street.run(300)
  expect street.statuses().all(status => status is :shut_out)
  street.toggle(1)
  street.run(600)
  expect street.arrivals == [0, first, 3, 3 - first]
}

test "a walker keeps its turn when it's sent on through a door that has only just opened" {
  var street = Street.alley(1)
  shop = cell(17, 5)
  door = street.crowd.add_door(shop)
  street.toggle(door)
  _ = street.add(4500, 3500, true)
  _ = street.add(14500, 2500, false)
  street.run(each(2, 40))
  opens_first = each(true, false)
  if opens_first { street.toggle(door) }
  street.crowd.send(0, shop)
  if not opens_first { street.toggle(door) }
  street.run(1)
  expect street.statuses() == [:admitted, :waiting]
  street.run(300)
  expect street.arrivals == [0, 1]
}
