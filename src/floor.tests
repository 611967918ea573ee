import ./drawing { Drawing }

const door = """
  .#.
  ...
  .#.
  """

fn allows(radius: Int, start: (Int, Int), target: (Int, Int)) -> Bool {
  body = Body { center: Point { x: start.0, y: start.1 }, radius }
  Drawing.of(door).floor().allows(body, Point { x: target.0, y: target.1 })
}

test "a body as wide as a door passes through its middle, and nowhere else" {
  expect allows(500, (500, 1500), (2500, 1500))
  expect not allows(500, (500, 1500), (2500, each(1499, 1501)))
}

test "a move can't jump over a wall" {
  expect allows(100, (500, 500), (900, 500)) and not allows(100, (500, 500), (901, 500))
  expect not allows(100, (500, 500), (2500, 500))
}

test "the edge of the floor is a wall" {
  expect allows(100, (500, 500), (100, 2900))
  expect not allows(100, (500, 500), each((99, 500), (500, 99), (500, 2901)))
}
