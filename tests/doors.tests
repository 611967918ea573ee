// Doors that shut and open, with a few walkers.

import ../doorways { Crowd, Settings, Status }
import ../src/drawing { Drawing }
import ../src/geometry { Area, Point }
import ../src/reports { Event, EventKind }
import ./scene { cell }

const settings = Settings { max_radius: 300, admissions_per_turn: 8, patience: 200 }

fn crowd_on(text: Str) -> Crowd {
  drawing = Drawing.of(text)
  Crowd.new(drawing.width, drawing.height, drawing.cells, settings)
}

// The gap is door 0.
fn yard() -> Crowd {
  var crowd = crowd_on("....#....\n.........\n....#....")
  expect crowd.add_door(cell(4, 1)) == 0
  crowd
}

const far_end = Area { column: 8, row: 0, width: 1, height: 3 }

fn add(edit crowd: Crowd, x: Int, y: Int) -> Int { crowd.add(Point { x, y }, 300, 100) }

// Returns each event with its step, counting from 1, and the id of its walker or door.
fn run(edit crowd: Crowd, steps: Int) -> List<(Int, EventKind, Int)> {
  var events = List<(Int, EventKind, Int)>()
  for step in 1..=steps {
    crowd.step(event => {
      events.push(
        (step, event.kind, if event.kind is :door_shut { event.door } else { event.walker })
      )
    })
  }

  events
}

test "a door has to be on open floor, and clear of other doors" {
  var crowd = yard()
  expect crowd.add_door(
    each(
      cell(4, 0),
      cell(9, 1),
      Area { column: 3, row: 1, width: 2, height: 1 },
      Area { column: 6, row: 1, width: 0, height: 1 },
    )
  ) fails :bad_door

  expect crowd.add_door(cell(3, 1)) == 1 and crowd.add_door(cell(6, 1)) == 2
  expect crowd.door_state(1) == :open
}

test "any rectangle is named or refused" (area: Area) {
  var crowd = crowd_on("...\n...")
  fits = min(area.column, area.row) >= 0
    and min(area.width, area.height) > 0
    and i128(area.column) + area.width <= 3
    and i128(area.row) + area.height <= 2

  if fits { expect crowd.add_door(area) == 0 } else { expect crowd.add_door(area) fails :bad_door }
}

test "an unknown door is refused" {
  var crowd = yard()
  door = each(-1, 1, Int.max_value())
  expect crowd.shut_door(door) fails :unknown_door
  expect crowd.open_door(door) fails :unknown_door
  expect crowd.door_state(door) fails :unknown_door
}

test "doors that shut are reported once, in the order of their ids" {
  var crowd = yard()
  expect crowd.add_door(cell(6, 1)) == 1
  crowd.shut_door(0)
  crowd.open_door(0)
  expect run(edit crowd, 1) == [] and crowd.door_state(0) == :open

  crowd.shut_door(1)
  crowd.shut_door(0)
  expect run(edit crowd, 1) == [(1, :door_shut, 0), (1, :door_shut, 1)]
  crowd.shut_door(0)
  expect crowd.door_state(0) == :shut and run(edit crowd, 1) == []
}

test "a door's event follows the walkers', and names no walker" {
  var crowd = yard(), events = List<Event>()
  crowd.shut_door(0)
  crowd.send(add(edit crowd, 8500, 500), far_end)
  crowd.step(event => events.push(event))
  expect events.map(event => (event.walker, event.door)) == [(0, -1), (-1, 0)]
  expect events[1].center == Point { x: 4500, y: 1500 }
}

test "nobody can be added in a door that's closing or shut" {
  var crowd = yard()
  crowd.shut_door(0)
  _ = run(edit crowd, each(0, 1))
  expect add(edit crowd, each(3701, 4500, 5299), 1500) fails :in_wall
  expect add(edit crowd, 3700, 1500) == 0
  crowd.open_door(0)
  expect add(edit crowd, 4500, 1500) == 1
}

test "a door waits for a walker that's in it, and lets nobody else in" {
  var crowd = yard()
  for x in [4500, 1500] { crowd.send(add(edit crowd, x, 1500), far_end) }
  crowd.shut_door(0)
  expect run(edit crowd, 7) == [(1, :shut_out, 1)]
  expect crowd.door_state(0) == :closing
  expect run(edit crowd, 1) == [(1, :door_shut, 0)]
  expect crowd.positions()[0].center == Point { x: 5300, y: 1500 }
  expect run(edit crowd, 50) == [(27, :arrived, 0)]
  expect crowd.positions()[1].center.x == 1500
}

fn statuses(crowd: Crowd) -> List<Status> { crowd.positions().map(position => position.status) }

test "a walker that's shut out is told once, stands, and goes on when the door opens" {
  var crowd = yard()
  id = add(edit crowd, 500, 1500)
  crowd.shut_door(0)
  expect run(edit crowd, 1) == [(1, :door_shut, 0)]
  crowd.send(id, far_end)
  expect run(edit crowd, 499) == [(1, :shut_out, id)]
  expect crowd.positions()[0].center == Point { x: 500, y: 1500 } and statuses(crowd) == [:shut_out]
  crowd.open_door(0)
  expect run(edit crowd, 100) == [(75, :arrived, id)]
}

test "a goal in a wall has no route, and one in a shut door is cut off" {
  var crowd = yard()
  crowd.shut_door(0)
  _ = run(edit crowd, 1)
  id = add(edit crowd, 500, 1500)
  crowd.send(id, cell(4, 0))
  expect run(edit crowd, 5) == [(1, :no_route, id)]
  crowd.send(id, cell(4, 1))
  expect run(edit crowd, 5) == [(1, :shut_out, id)]
}

test "a walker is told each time that it's cut off, and for each new goal" {
  var crowd = yard()
  expect crowd.add_door(cell(6, 0)) == 1
  crowd.send(add(edit crowd, 500, 1500), far_end)
  for _ in 0..2 {
    crowd.shut_door(0)
    expect run(edit crowd, 3) == [(1, :shut_out, 0), (1, :door_shut, 0)]
    crowd.open_door(0)
    expect run(edit crowd, 1) == []
  }

  crowd.shut_door(0)
  _ = run(edit crowd, 1)
  crowd.shut_door(1)
  crowd.send(0, far_end)
  expect run(edit crowd, 3) == [(1, :door_shut, 1)]
  crowd.send(0, cell(7, 1))
  expect run(edit crowd, 3) == [(1, :shut_out, 0)]
}

test "a walker that only has an edge in a closing door goes through it" {
  var crowd = yard()
  x = each(3700, 3701)
  id = add(edit crowd, x, 1500)
  if each(true, false) {
    crowd.send(id, far_end)
    crowd.shut_door(0)
  } else {
    crowd.shut_door(0)
    crowd.send(id, far_end)
  }

  expect run(edit crowd, 50)
    == if x == 3700 {
      [(1, :shut_out, id), (1, :door_shut, 0)]
    } else {
      [(16, :door_shut, 0), (43, :arrived, id)]
    }
}

test "a walker goes round a shut door, and takes the shortcut when it opens" {
  cells = List.filled_by(64 * 21, at => u8(Int(at % 64 == 32 and at / 64 != 10 and at / 64 != 20)))
  var crowd = Crowd.new(64, 21, cells, settings)
  for row in [10, 20] { _ = crowd.add_door(cell(32, row)) }
  crowd.shut_door(0)
  crowd.send(add(edit crowd, 20500, 10500), cell(44, 10))
  expect run(edit crowd, 20) == [(1, :door_shut, 0)]
  if each(true, false) {
    expect run(edit crowd, 300) == [(290, :arrived, 0)]
  } else {
    crowd.open_door(0)
    expect run(edit crowd, 230) is [(_, :arrived, 0)]
  }
}

test "a cart is shut out by one leaf of a double gate" {
  cells = List.filled_by(64 * 21, at => u8(Int(at % 64 == 32 and at / 64 != 10 and at / 64 != 11)))
  var crowd = Crowd.new(64, 21, cells, Settings { ..settings, max_radius: 600 })
  for row in [10, 11] { _ = crowd.add_door(cell(32, row)) }
  crowd.shut_door(1)
  cart = crowd.add(Point { x: 20500, y: 10500 }, 600, 100)
  crowd.send(cart, Area { column: 63, row: 0, width: 1, height: 21 })
  expect run(edit crowd, 10) == [(1, :shut_out, cart), (1, :door_shut, 1)]
  crowd.open_door(1)
  expect run(edit crowd, 500) is [(_, :arrived, 0)]
}

test "a walker with no goal or no way on leaves a closing door by the nearest side" {
  var crowd = yard()
  (x, end) = each((3800, 3700), (4400, 3700), (4600, 5300), (5200, 5300))
  id = add(edit crowd, x, 1500)
  if each(true, false) {
    crowd.send(id, cell(8, 1))
    crowd.shut_door(crowd.add_door(cell(8, 1)))
  }

  crowd.shut_door(0)
  _ = run(edit crowd, 7)
  expect crowd.door_state(0) == :shut
  _ = run(edit crowd, 5)
  expect crowd.positions()[0].center == Point { x: end, y: 1500 }
}

test "a walker in the very middle of a closing door leaves it" {
  var crowd = yard()
  _ = add(edit crowd, 4500, 1500)
  crowd.shut_door(0)
  expect run(edit crowd, 30) == [(8, :door_shut, 0)]
}

test "a walker finds the one gap that leads out of a large door" {
  var crowd = crowd_on("#####\n#...#\n#...#\n#.###\n.....")
  _ = add(edit crowd, 3500, 1500)
  crowd.shut_door(crowd.add_door(Area { column: 1, row: 1, width: 3, height: 2 }))
  expect run(edit crowd, 40) is [(_, :door_shut, 0)]
}

test "a walker tries another side if the nearest is full" {
  var crowd = crowd_on("....")
  for x in [500, 1300] { _ = add(edit crowd, x, 500) }
  crowd.shut_door(crowd.add_door(cell(1, 0)))
  expect run(edit crowd, 200) is [(_, :door_shut, 0)]
  expect crowd.positions()[1].center.x >= 2300
}

test "a door with no open side stays closing until it has one" {
  var crowd = crowd_on("....")
  _ = add(edit crowd, 500, 500)
  for column in [0, 1] { crowd.shut_door(crowd.add_door(cell(column, 0))) }
  expect run(edit crowd, 100) == [(1, :door_shut, 1)] and crowd.door_state(0) == :closing
  crowd.open_door(1)
  expect run(edit crowd, 100) == [(8, :door_shut, 0)]
}
