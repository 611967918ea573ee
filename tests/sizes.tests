// Walkers whose size and speed change.

import ../doorways { Crowd, Settings, Status }
import ../src/drawing { Drawing }
import ../src/geometry { Area, Point }
import ../src/reports { EventKind }
import ./scene { cell }

fn crowd_on(drawing: Drawing, max_radius: Int = 600) -> Crowd {
  settings = Settings { max_radius, admissions_per_turn: 8, patience: 200 }
  Crowd.new(drawing.width, drawing.height, drawing.cells, settings)
}

fn field(max_radius: Int = 600) -> Crowd {
  crowd_on(Drawing { width: 20, height: 5, cells: List.filled(100, u8(0)) }, max_radius)
}

fn hall(gaps: [Int]) -> Crowd { crowd_on(Drawing.hall(gaps)) }

fn column(at: Int, height: Int) -> Area { Area { column: at, row: 0, width: 1, height } }

fn add(edit crowd: Crowd, x: Int, y: Int, radius: Int = 300) -> Int {
  crowd.add(Point { x, y }, radius, 100)
}

// Runs these steps, and returns each event with its step and its walker.
fn run(edit crowd: Crowd, first: Int, last: Int) -> List<(Int, EventKind, Int)> {
  var events = List<(Int, EventKind, Int)>()
  for step in first..=last {
    crowd.step(event => events.push((step, event.kind, event.walker)))
  }

  events
}

fn statuses(crowd: Crowd) -> List<Status> { crowd.positions().map(position => position.status) }
fn centers(crowd: Crowd) -> List<Point> { crowd.positions().map(position => position.center) }

fn field_after_50_steps() -> Crowd {
  var crowd = field(300)
  crowd.send(add(edit crowd, 500, 2500), column(19, 5))
  expect run(edit crowd, 1, 50) == [] and centers(crowd) == [Point { x: 5500, y: 2500 }]
  crowd
}

test "a walker goes on at its new speed" {
  var crowd = field_after_50_steps()
  (speed, arrival) = each((300, 95), (50, 320))
  crowd.resize(0, 300, speed)
  expect run(edit crowd, 51, 400) == [(arrival, :arrived, 0)]
}

test "a walker that has slowed down turns round as one that was always slow does" {
  var crowd = field_after_50_steps(), slow = field(300)
  crowd.resize(0, 300, 5)
  slow.send(slow.add(Point { x: 5495, y: 2500 }, 300, 5), column(19, 5))
  _ = run(edit slow, 50, 50)

  crowd.send(0, column(0, 5))
  slow.send(0, column(0, 5))
  expect run(edit crowd, 51, 55) == run(edit slow, 51, 55) and centers(crowd) == centers(slow)
}

test "a bad id, radius or speed is refused, in that order, and changes nothing" {
  var crowd = field_after_50_steps()
  expect crowd.resize(7, 0, 0) fails :unknown_walker
  for (radius, speed) in [(0, 100), (301, 0), (Int.max_value(), 1), (Int.min_value(), 1)] {
    expect crowd.resize(0, radius, speed) fails :bad_radius
  }

  for (radius, speed) in [(300, 0), (300, 301), (200, 250)] {
    expect crowd.resize(0, radius, speed) fails :bad_speed
  }

  expect run(edit crowd, 51, 400) == [(185, :arrived, 0)]
}

test "a new size takes effect at once, and moves nobody" {
  var crowd = field()
  (cart, walker) = (add(edit crowd, 5500, 2500, 600), add(edit crowd, 12500, 2500))
  expect add(edit crowd, 6200, 2500) fails :occupied
  crowd.resize(cart, 300, 100)
  expect add(edit crowd, 6200, 2500) == 2
  crowd.resize(walker, 600, 100)
  expect add(edit crowd, 13200, 2500) fails :occupied
  expect centers(crowd) == [5500, 12500, 6200].map(x => Point { x, y: 2500 })
}

test "a walker grows until it touches the edge, a wall or another walker, and no further" {
  var crowd = hall([])
  for (x, y) in [(400, 5500), (31600, 5500), (10500, 5500), (11200, 5500)] {
    _ = add(edit crowd, x, y)
  }

  expect crowd.resize(each(0, 1, 2), 401, 402) fails :bad_speed
  expect crowd.resize(0, 401, 100) fails :in_wall
  expect crowd.resize(1, 401, 100) fails :in_wall
  expect crowd.resize(2, 401, 100) fails :occupied
  for id in 0..3 { crowd.resize(id, 400, 100) }
  expect crowd.resize(3, 301, 100) fails :occupied
}

test "nobody grows into a door that's closing or shut" {
  var crowd = field()
  id = add(edit crowd, 4600, 2500)
  crowd.shut_door(crowd.add_door(cell(5, 2)))
  _ = run(edit crowd, 1, each(0, 1))
  expect crowd.resize(id, 401, 100) fails :in_wall
  crowd.resize(id, 400, 100)
  crowd.open_door(0)
  crowd.resize(id, 600, 100)
}

test "a walker may grow in a closing door, but not back into it or into another" {
  var crowd = field()
  id = add(edit crowd, 4800, 2500)
  for door in [cell(5, 2), cell(4, 1)] { crowd.shut_door(crowd.add_door(door)) }
  crowd.resize(id, 500, 100)
  expect crowd.resize(id, 501, 100) fails :in_wall
  crowd.resize(id, 200, 100)
  expect crowd.resize(id, 201, 100) fails :in_wall
  expect run(edit crowd, 1, 5) == [(1, :door_shut, -1), (1, :door_shut, -1)]
}

test "a cart that shrinks takes the shortcut that it now fits" {
  var crowd = hall([10, 18, 19, 20])
  crowd.send(add(edit crowd, 20500, 10500, 600), cell(44, 10))
  expect run(edit crowd, 1, 10) == []
  var left_alone = copy crowd
  expect run(edit left_alone, 11, 300) == [(286, :arrived, 0)]

  crowd.resize(0, 300, 100)
  expect run(edit crowd, 11, 125) == [] and centers(crowd)[0].cell() == cell(32, 10).middle().cell()
  expect run(edit crowd, 126, 245) is [(_, :arrived, 0)]
}

test "a walker that grows too wide for the only gap has no route" {
  var crowd = hall([10])
  crowd.send(add(edit crowd, 20500, 10500), cell(44, 10))
  expect run(edit crowd, 1, 10) == [] and centers(crowd) == [Point { x: 21500, y: 10500 }]
  crowd.resize(0, 600, 100)
  expect run(edit crowd, 11, 11) == [(11, :no_route, 0)] and statuses(crowd) == [:idle]
}

test "a walker that grows onto its goal arrives once" {
  var crowd = field()
  crowd.send(add(edit crowd, 4700, 2500), cell(5, 2))
  crowd.resize(0, 600, 1)
  expect run(edit crowd, 1, 5) == [(1, :arrived, 0)]
}

// Cell (32, 11) is door 0, which cuts off the cart.
fn cart_at_half_shut_gate() -> Crowd {
  var crowd = hall([10, 11])
  crowd.shut_door(crowd.add_door(cell(32, 11)))
  crowd.send(add(edit crowd, 20500, 10500, 600), column(63, 21))
  expect run(edit crowd, 1, 20) == [(1, :shut_out, 0), (1, :door_shut, -1)]
  crowd
}

test "a cart that's shut out goes on by itself once it's small enough" {
  var crowd = cart_at_half_shut_gate()
  crowd.resize(0, 550, 100)
  expect run(edit crowd, 21, 50) == [] and statuses(crowd) == [:shut_out]
  crowd.resize(0, 300, 100)
  expect run(edit crowd, 51, 51) == [] and statuses(crowd) == [:walking]
  expect run(edit crowd, 52, 500) == [(475, :arrived, 0)]
}

test "a cart is only told again that it's shut out if it has had a way for a step" {
  var crowd = cart_at_half_shut_gate()
  steps = each(0, 1)
  crowd.resize(0, 300, 100)
  expect run(edit crowd, 1, steps) == []
  crowd.resize(0, 600, 100)
  expect run(edit crowd, 1, 5) == if steps == 0 { [] } else { [(1, :shut_out, 0)] }
  expect statuses(crowd) == [:shut_out]
}

test "a walker that's shut out at either width isn't told again, unless it now has no route" {
  is_wide = each(true, false)
  var crowd = hall(if is_wide { [10, 11] } else { [10] })
  crowd.shut_door(crowd.add_door(Area { ..cell(32, 10), height: 1 + Int(is_wide) }))
  crowd.send(add(edit crowd, 20500, 10500), column(63, 21))
  expect run(edit crowd, 1, each(1, 2)) == [(1, :shut_out, 0), (1, :door_shut, -1)]
  crowd.resize(0, 600, 100)
  expect statuses(crowd) == [:shut_out]
  expect run(edit crowd, 1, 5) == if is_wide { [] } else { [(1, :no_route, 0)] }
  expect statuses(crowd) == if is_wide { [:shut_out] } else { [:idle] }
}

test "a cart with no goal that shrinks in a closing door takes the way out that it now fits" {
  var crowd = crowd_on(Drawing.of("..#..\n....."))
  _ = add(edit crowd, 1000, 1000, 600)
  crowd.shut_door(crowd.add_door(Area { column: 0, row: 0, width: 2, height: 2 }))
  expect run(edit crowd, 1, 50) == []
  crowd.resize(0, 300, 100)
  expect run(edit crowd, 51, 80) is [(_, :door_shut, _)]
}
