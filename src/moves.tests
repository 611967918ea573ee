import ./drawing { Drawing }

test "a move is refused if it's so long that it could reach a body that isn't a neighbor" {
  bodies = [500, 2500].map(x => Body { center: Point { x, y: 500 }, radius: 100 })
  targets = [2500, 601, 600].map(x => Point { x, y: 500 })
  neighbors = Neighbors.find(bodies)
  expect neighbors.of(0).is_empty()

  floor = Drawing.of("...").floor()
  walkers = [0, 1].map(id => Walker { id, body: bodies[id], speed: 100 })
  proposals = [Proposal { index: 0, targets }]
  moved = apply(floor, Doors.new(), Passages.find(floor, 1), walkers, neighbors, proposals)
  expect moved.map(body => body.center.x) == [600, 2500]
}
