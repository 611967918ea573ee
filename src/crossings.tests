import random
import ./drawing { Drawing }
import ./floor { Floor }

const fork = """
  ...#####...
  ...........
  ...##.##...
  #####.#####
  ...........
  ...........
  """

fn crossing(start: (Int, Int), goal: (Int, Int)) -> Crossing? {
  floor = Drawing.of(fork).floor()
  map = DistanceMap.new(floor, Cell { column: goal.0, row: goal.1 }.block(1), 1)
  next_crossing(Passages.find(floor, 2), map, Cell { column: start.0, row: start.1 })
}

test "a crossing begins just before the passage, and ends just after it" {
  expect crossing((0, 1), (10, 1)) is some(Crossing { entry: 8000, exit: 2000, .. })
}

test "routes go the same way if they leave by the same mouth, wherever they start" {
  east = try crossing((0, 1), (10, 1))
  expect east.is_same_way(try crossing(each((1, 0), (5, 1), (0, 5)), each((10, 0), (8, 1))))
  expect not east.is_same_way(try crossing((10, 1), (0, 1)))
  expect not east.is_same_way(try crossing((0, 1), (0, 5)))
}

test "a goal inside the passage is a direction of its own" {
  expect crossing((0, 1), (5, 2))?.direction == some(:to_goal(Cell { column: 5, row: 2 }.block(1)))
}

test "a route that only passes a mouth has no crossing" {
  expect crossing((0, 4), (10, 4)) is none and crossing((8, 1), (10, 1)) is none
}

test "a crossing has a stop only if the route goes on through another passage" {
  floor = Drawing.of("..#....#..\n..........\n..#....#..\n..#....#..").floor()
  found = Passages.find(floor, 2)
  column = each(5, 9)
  map = DistanceMap.new(floor, Cell { column, row: 1 }.block(1), 1)
  stop = (try next_crossing(found, map, Cell { column: 0, row: 1 })).stop
  room = try found.room_in(Cell { column: 5, row: 1 }.block(1))
  way_out = try found.at(Cell { column: 7, row: 1 })
  expect stop == if column == 9 { some(Stop { room, way_out }) } else { none }
  expect found.cells_in_room(room) == 16
}

// Returns a walk between two streets, with arches anywhere in its walls.
fn arcade(edit rng: random.Rng) -> Drawing {
  cells = List.filled_by(14 * 9, at => u8(Int(at / 14 is 3 | 5 and rng.chance(0.6))))
  Drawing { width: 14, height: 9, cells }
}

fn is_single_file(floor: Floor, cell: Cell) -> Bool {
  floor.is_wall(cell.shifted(-1, 0)) and floor.is_wall(cell.shifted(1, 0))
    or floor.is_wall(cell.shifted(0, -1)) and floor.is_wall(cell.shifted(0, 1))
}

test "routes that go the same way never meet head on in single file, in any arcade" {
  var rng = random.new(each(0..200))
  floor = arcade(edit rng).floor()
  found = Passages.find(floor, rng.between(2, 3))
  var strides = Set<(PassageId, Direction, Cell, Cell)>()
  for _ in 0..12 {
    goal = Cell { column: rng.below(14), row: rng.below(9) }.block(1)
    map = DistanceMap.new(floor, goal, 1)
    for at in 0..14 * 9 {
      block = Cell { column: at % 14, row: at / 14 }
      next = map.next(block) else continue
      if not is_single_file(floor, block) and not is_single_file(floor, next) { continue }

      way = try next_crossing(found, map, block)
      strides.add((way.passage, way.direction, block, next))
      is_head_on = strides.has((way.passage, way.direction, next, block))
      expect not is_head_on
    }
  }
}

// Returns a cell by how far it is along a route and across it.
fn turned(along: Int, across: Int, goes_down: Bool) -> Cell {
  if goes_down { Cell { column: across, row: along } } else { Cell { column: along, row: across } }
}

test "routes of every width leave any gate by the mouth on their goal's side" {
  var rng = random.new(each(0..40))
  (length, gap, top, goes_down) =
    (rng.between(1, 4), rng.between(2, 4), rng.below(5), rng.chance(0.5))

  // The gate goes through a wall that's `length` thick, and has a yard on each side.
  cells = List.filled_by(18 * 18, at => {
    cell = turned(at % 18, at / 18, goes_down)
    u8(Int(7 <= cell.column < 7 + length and not top <= cell.row < top + gap))
  })

  floor = Floor.new(18, 18, cells)
  found = Passages.find(floor, 5)
  passage = try found.at(turned(7, top, goes_down))
  for (start, beyond, onward) in [(0, 7 + length, 1), (14, 6, -1)] {
    mouth = try found.mouth_in(passage, turned(beyond, top, goes_down).block(1))
    for _ in 0..10 {
      goal = turned(beyond + onward * rng.below(4), rng.below(10), goes_down).block(1)
      for span in 1..=gap {
        map = DistanceMap.new(floor, goal, span)
        crossing = try next_crossing(found, map, Cell { column: start, row: start })
        expect crossing.direction == :out_by(mouth)
      }
    }
  }
}

// An alley goes round the corner of a large yard, and opens onto it on each side of the corner.
const cloister = """
  ##########.....##
  ##########.###.##
  .................
  .................
  .................
  """

test "routes of every width leave by the same mouth, though a wide one then touches another" {
  yard = ".............####\n".repeat(10)
  floor = Drawing.of("{cloister}\n{yard}").floor()
  found = Passages.find(floor, 6)
  goal = Cell { column: 0, row: 2 }.block(1)
  mouth = try found.mouth_in(
    try found.at(Cell { column: 14, row: 2 }),
    Cell { column: 12, row: 2 }.block(1),
  )
  crossing =
    try next_crossing(found, DistanceMap.new(floor, goal, each(1..=3)), Cell { column: 14, row: 2 })
  expect crossing.direction == :out_by(mouth)
}

test "routes of every width that leave by the same closing door go the same way" {
  floor = Drawing.of("....####....\n............\n............\n....####....").floor()
  door = Area { column: 7, row: 1, width: 1, height: 2 }
  standing = floor.walled([door])
  found = Passages.find(standing, 3)
  goal = Area { column: 11, row: 0, width: 1, height: 4 }
  directions = [(1, 1), (1, 2), (2, 1)].map(((span, row)) => {
    map = DistanceMap.new(standing, goal, span).through([door], floor, standing)
    next_crossing(found, map, Cell { column: 6, row })?.direction
  })

  expect directions[0] is not none and directions.all(other => other == directions[0])
}
