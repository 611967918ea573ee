import random
import ./drawing { Drawing }
import ./floor { Floor }

const fork = """
  ...#####...
  ...........
  ...##.##...
  #####.#####
  ...........
  ...........
  """

fn crossing(start: (Int, Int), goal: (Int, Int)) -> Crossing? {
  floor = Drawing.of(fork).floor()
  map = DistanceMap.new(floor, Cell { column: goal.0, row: goal.1 }.block(1), 1)
  next_crossing(Passages.find(floor, 2), map, Cell { column: start.0, row: start.1 })
}

test "a crossing begins just before the passage, and ends just after it" {
  expect crossing((0, 1), (10, 1)) is some(Crossing { entry: 8000, exit: 2000, .. })
}

test "routes go the same way if they leave by the same mouth, wherever they start" {
  east = try crossing((0, 1), (10, 1))
  expect east.is_same_way(try crossing(each((1, 0), (5, 1), (0, 5)), each((10, 0), (8, 1))))
  expect not east.is_same_way(try crossing((10, 1), (0, 1)))
  expect not east.is_same_way(try crossing((0, 1), (0, 5)))
}

test "a goal inside the passage is a direction of its own" {
  expect crossing((0, 1), (5, 2))?.direction == some(:to_goal(Cell { column: 5, row: 2 }.block(1)))
}

test "a route that only passes a mouth has no crossing" {
  expect crossing((0, 4), (10, 4)) is none and crossing((8, 1), (10, 1)) is none
}

test "a crossing has a stop only if the route goes on through another passage" {
  floor = Drawing.of("..#....#..\n..........\n..#....#..\n..#....#..").floor()
  found = Passages.find(floor, 2)
  column = each(5, 9)
  map = DistanceMap.new(floor, Cell { column, row: 1 }.block(1), 1)
  stop = (try next_crossing(found, map, Cell { column: 0, row: 1 })).stop
  room = try found.room_in(Cell { column: 5, row: 1 }.block(1))
  way_out = try found.at(Cell { column: 7, row: 1 })
  expect stop == if column == 9 { some(Stop { room, way_out }) } else { none }
  expect found.cells_in_room(room) == 16
}

// Returns a walk between two streets, with arches anywhere in its walls.
fn arcade(edit rng: random.Rng) -> Drawing {
  cells = List.filled_by(14 * 9, at => u8(Int(at / 14 is 3 | 5 and rng.chance(0.6))))
  Drawing { width: 14, height: 9, cells }
}

fn is_single_file(floor: Floor, cell: Cell) -> Bool {
  floor.is_wall(cell.shifted(-1, 0)) and floor.is_wall(cell.shifted(1, 0))
    or floor.is_wall(cell.shifted(0, -1)) and floor.is_wall(cell.shifted(0, 1))
}

test "routes that go the same way never meet head on in single file, in any arcade" {
  var rng = random.new(each(0..200))
  floor = arcade(edit rng).floor()
  found = Passages.find(floor, rng.between(2, 3))
  var strides = Set<(PassageId, Direction, Cell, Cell)>()
  for _ in 0..12 {
    goal = Cell { column: rng.below(14), row: rng.below(9) }.block(1)
    map = DistanceMap.new(floor, goal, 1)
    for at in 0..14 * 9 {
      block = Cell { column: at % 14, row: at / 14 }
      next = map.next(block) else continue
      if not is_single_file(floor, block) and not is_single_file(floor, next) { continue }

      way = try next_crossing(found, map, block)
      strides.add((way.passage, way.direction, block, next))
      is_head_on = strides.has((way.passage, way.direction, next, block))
      expect not is_head_on
    }
  }
}
