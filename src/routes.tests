import random
import ./drawing { Drawing }
import ./geometry { Body }

const two_doors = """
  ...#...
  .......
  ...#...
  ...#...
  .......
  .......
  """

const top_right = Area { column: 6, row: 0, width: 1, height: 1 }

fn route(map: DistanceMap, start: Cell) -> List<Cell> {
  var blocks: List<Cell> = [start]
  while map.next(blocks[blocks.size - 1]) is some(next) { blocks.push(next) }
  blocks
}

test span_of {
  1   => 1
  500 => 1
  501 => 2
}

test "each body takes the nearest door that it fits through" {
  floor = Drawing.of(two_doors).floor()
  start = Cell { column: 0, row: 0 }
  expect route(DistanceMap.new(floor, top_right, 1), start).has(Cell { column: 3, row: 1 })
  expect route(DistanceMap.new(floor, top_right, 2), start).has(Cell { column: 3, row: 4 })
  expect DistanceMap.new(floor, top_right, 3).distance(start) is none
}

test "no route slips between two walls that touch at a corner" {
  map = DistanceMap.new(Drawing.of(".#\n#.").floor(), Cell { column: 1, row: 1 }.block(1), 1)
  expect map.distance(Cell { column: 0, row: 0 }) is none
}

// Finds the distances the slow way, by shortening them until none changes.
fn plain_distances(drawing: Drawing, goal: Cell, span: Int) -> Map<(Int, Int), Int> {
  var distances = Map<(Int, Int), Int>()
  for x in goal.column - span + 1..=goal.column {
    for y in goal.row - span + 1..=goal.row {
      if drawing.has_no_wall(x, y, span, span) { distances[(x, y)] = 0 }
    }
  }

  loop {
    before = copy distances
    for (x, y), distance in before {
      for dx in -1..=1 {
        for dy in -1..=1 {
          if drawing.has_no_wall(x + min(dx, 0), y + min(dy, 0), span + dx.abs(), span + dy.abs()) {
            length = distance + if dx != 0 and dy != 0 { 1400 } else { 1000 }
            edit known = distances.get_or_insert((x + dx, y + dy), length)
            known = min(known, length)
          }
        }
      }
    }

    if distances == before { return distances }
  }
}

test "routes are as short as a plain search's, and the widest body can follow them" (seed: u32) {
  var rng = random.new(seed)
  span = rng.between(1, 3)
  drawing = Drawing.scattered(edit rng, 9, 7, 0.25 / F64(span * span))
  floor = drawing.floor()
  goal = Cell { column: rng.below(9), row: rng.below(7) }
  map = DistanceMap.new(floor, goal.block(1), span)
  expected = plain_distances(drawing, goal, span)
  for row in -1..=7 {
    for column in -1..=9 {
      block = Cell { column, row }
      expect map.distance(block) == expected.get((column, row))
      expect (map.next(block) is none) == (map.distance(block) is none | some(0))
      next = map.next(block) else continue
      expect (try map.distance(next)) < (try map.distance(block))
      body = Body { center: map.middle_of(block), radius: span * 500 }
      expect floor.allows(body, map.middle_of(next)) and map.block_at(body.center) == block
    }
  }
}

test "a map through a closing door is as good as one of a floor where it's open" (seed: u32) {
  var rng = random.new(seed)
  floor = Drawing.scattered(edit rng, 10, 8, 0.25 * rng.float()).floor()
  [door, other, goal] = List.filled_by(3, _ => {
    (column, row) = (rng.below(8), rng.below(6))
    Area { column, row, width: rng.between(1, 3), height: rng.between(1, 3) }
  }) else return

  if not floor.is_open(door) or door.meets(other) { return }
  (span, standing) = (rng.between(1, 2), floor.walled([door, other]))
  shared = DistanceMap.new(standing, goal, span)
  map = shared.through([door], floor, standing)
  whole = DistanceMap.new(floor.walled([other]), goal, span)
  for row in door.row - span + 1..door.row + door.height {
    for column in door.column - span + 1..door.column + door.width {
      start = Cell { column, row }
      expect shared.distance(start) is none and map.through([], floor, standing).next(start) is none
      if map.distance(start) is not none { expect map.is_over_at(try route(map, start).last()) }

      // A walker that has left the door can't come back through it, or across its corner.
      stretches = route(whole, start)
        .chunks_by(block => whole.swept(block, whole.next(block) else block).meets(door)).size
      if stretches <= 2 { expect map.distance(start) == whole.distance(start) }
    }
  }
}
