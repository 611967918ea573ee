// Finds the next passage on a walker's route, and which way the route goes through it.

import ./geometry { Area, Cell }
import ./passages { Changes, MouthId, PassageId, Passages, RoomId }
import ./routes { DistanceMap }

// A direction is where a walker is heading, and not where it came from. That also suits one that
// starts inside the passage, and walkers who head for the same place never meet face to face.
// A closing door has no mouth, so it's a direction of its own. None depends on the walker's width.
pub type Direction = out_by(MouthId) | to_goal(Area) | by_door(Area)

// A room where a walker may have to wait, and the passage that it will leave by.
pub data Stop { room: RoomId, way_out: PassageId }

// `entry` and `exit` are how much of the route is left at the blocks just before and after it.
// `stop` is the room beyond, if the route soon leaves that by a passage.
pub data Crossing { passage: PassageId, direction: Direction, entry: Int, exit: Int, stop: Stop? }

// How many blocks along a route to look for a passage. Nobody farther off asks for a turn.
const lookahead = 64

pub fn Crossing.is_same_way(self, other: Crossing) -> Bool {
  @passage == other.passage and @direction == other.direction
}

// Returns the same crossing of what its passage has turned into, if these cells are at a mouth of
// it.
pub fn Crossing.just_left(self, passages: Passages, changes: Changes, cells: Area) -> Crossing? {
  around = Cell { column: cells.column - 1, row: cells.row - 1 }.block(cells.width + 2)
  passage = try passages.first_in(around, later => changes.has_turned(@passage, later))
  Crossing { ..self, passage, direction: :out_by(try passages.mouth_in(passage, cells)) }
}

// Returns the first crossing on the route from a block, which may already be inside the passage.
pub fn next_crossing(passages: Passages, map: DistanceMap, start: Cell) -> Crossing? {
  (passage, block) = try next_passage(passages, map, start)
  crossing_of(passages, map, passage, block)
}

// Returns the first passage on the route from a block, and the block from which it's entered.
fn next_passage(passages: Passages, map: DistanceMap, start: Cell) -> (PassageId, Cell)? {
  var block = start
  for _ in 0..lookahead {
    next = try map.next(block)
    if passages.first_in(map.swept(block, next), _ => true) is some(passage) {
      return (passage, block)
    }

    block = next
  }

  none
}

// Returns the crossing of one passage, from a block that's in it or a stride short of it.
pub fn crossing_of(
  passages: Passages,
  map: DistanceMap,
  passage: PassageId,
  start: Cell,
) -> Crossing {
  // A goal outside the passage is never a direction of its own.
  claim if result.direction is :to_goal(goal) {
    any cell: Cell { goal.holds(cell) and passages.at(cell) == some(passage) }
  }

  var before = start, block = start
  while map.next(block) is some(next) and passages.overlaps(passage, map.swept(block, next)) {
    (before, block) = (block, next)
  }

  direction = direction_of(passages, map, passage, before, block)
  entry = distance_on_route(map, start)
  exit = distance_on_route(map, block)
  Crossing { passage, direction, entry, exit, stop: stop_at(passages, map, block) }
}

// Returns where a route is heading, from its last stride that overlaps the passage. A wide block
// may then touch several mouths, or end its trip on a goal outside while it's still partly in.
fn direction_of(
  passages: Passages,
  map: DistanceMap,
  passage: PassageId,
  before: Cell,
  block: Cell,
) -> Direction {
  cells = block.block(map.span)
  landmark = if passages.overlaps(passage, cells) {
    reached = cells.shared(map.goal)
    if passages.overlaps(passage, reached) { return :to_goal(map.goal) }
    Cell { column: reached.column, row: reached.row }
  } else {
    passages.cell_in(passage, map.swept(before, block)) else panic("the stride leaves the passage")
  }

  if passages.mouth_nearest(passage, cells, landmark) is some(mouth) { return :out_by(mouth) }
  :by_door(map.doorway() else panic("a block that has just left a passage adjoins it"))
}

fn stop_at(passages: Passages, map: DistanceMap, block: Cell) -> Stop? {
  room = try passages.room_in(block.block(map.span))
  (way_out, _) = try next_passage(passages, map, block)
  Stop { room, way_out }
}

fn distance_on_route(map: DistanceMap, block: Cell) -> Int {
  map.distance(block) else panic("the block is on a route")
}
