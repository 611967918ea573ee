// Distance maps, which give the way to a goal from everywhere.
//
// A body whose width rounds up to `span` cells always overlaps a square block of that many cells a
// side. So a route is a chain of open blocks, and a gap that's narrower than the body holds none.
// A block is named by its first cell.

import ./floor { Floor }
import ./geometry { Area, Body, Cell, Point, cell_size }
import ./grid { Grid }

// Distances are stored in tenths of a cell, so that those of the largest floor fit in 32 bits.
const straight_cost = 10
const diagonal_cost = 14
const unreachable = u32.max_value()

data Move { columns: Int, rows: Int, cost: Int }

const moves: [Move; 8] = [
  Move { columns: 1, rows: 0, cost: straight_cost },
  Move { columns: 0, rows: 1, cost: straight_cost },
  Move { columns: -1, rows: 0, cost: straight_cost },
  Move { columns: 0, rows: -1, cost: straight_cost },
  Move { columns: 1, rows: 1, cost: diagonal_cost },
  Move { columns: -1, rows: 1, cost: diagonal_cost },
  Move { columns: -1, rows: -1, cost: diagonal_cost },
  Move { columns: 1, rows: -1, cost: diagonal_cost },
]

// Returns the width of a body in cells, rounded up.
pub fn span_of(radius: Int) -> Int {
  claim (result - 1) * cell_size < 2 * radius <= result * cell_size

  (2 * radius).ceil_div(cell_size)
}

pub type DistanceMap { pub readonly goal: Area, pub readonly span: Int, costs: Grid<u32> }

data Visit { block: Cell, cost: Int }

fn is_cheaper(a: Visit, b: Visit) -> Bool { a.cost < b.cost }

// Says that every block that has a route is free of walls.
pub spec fn DistanceMap.fits(self, floor: Floor) -> Bool { reaches_only_open(@costs, floor, @span) }

spec fn reaches_only_open(costs: Grid<u32>, floor: Floor, span: Int) -> Bool {
  every block: Cell {
    if costs.get(block) is some(cost) and cost != unreachable {
      floor.has_no_wall(block.column, block.row, span, span)
    }
  }
}

// Says that no distance is left at the open blocks that overlap the goal, and only at those.
pub spec fn DistanceMap.ends_at_goal(self, floor: Floor) -> Bool {
  is_zero_at(@costs, floor, @goal, @span)
}

spec fn is_zero_at(costs: Grid<u32>, floor: Floor, goal: Area, span: Int) -> Bool {
  every block: Cell {
    (costs.get(block) == some(0)) == is_end(block, floor, goal, span)
  }
}

spec fn is_end(block: Cell, floor: Floor, goal: Area, span: Int) -> Bool {
  goal.column - span < block.column < goal.column + goal.width
    and goal.row - span < block.row < goal.row + goal.height
    and floor.has_no_wall(block.column, block.row, span, span)
}

// Runs Dijkstra's algorithm outward from the open blocks that overlap the goal.
pub fn DistanceMap.new(floor: Floor, goal: Area, span: Int) -> DistanceMap {
  require span >= 1
  claim result.fits(floor) and result.span == span and result.goal == goal
  claim result.ends_at_goal(floor)

  open = open_blocks(floor, span)
  var costs = Grid.filled(floor.width(), floor.height(), unreachable), frontier = Heap<Visit>()
  for row in goal.row - span + 1..goal.row + goal.height {
    invariant reaches_only_open(costs, floor, span)
    invariant every block: Cell {
      (costs.get(block) == some(0)) == (is_end(block, floor, goal, span) and block.row < row)
    }

    for column in goal.column - span + 1..goal.column + goal.width {
      invariant every block: Cell {
        (costs.get(block) == some(0))
          == (is_end(block, floor, goal, span)
            and (block.row < row or block.row == row and block.column < column))
      }

      block = Cell { column, row }
      if open.get(block) != some(true) { continue }
      costs.set(block, 0)
      frontier.push(Visit { block, cost: 0 }, is_cheaper)
    }
  }

  while frontier.pop(is_cheaper) is some(visit) {
    invariant reaches_only_open(costs, floor, span) and is_zero_at(costs, floor, goal, span)

    // A shorter way was found since.
    if costs.get(visit.block) != some(u32(visit.cost)) { continue }
    for move in moves {
      block = visit.block.shifted(move.columns, move.rows)
      cost = visit.cost + move.cost
      known = costs.get(block) else continue
      if cost >= known or not can_make(move, visit.block, at => open.get(at) == some(true)) {
        continue
      }

      costs.set(block, u32(cost))
      frontier.push(Visit { block, cost }, is_cheaper)
    }
  }

  DistanceMap { goal, span, costs }
}

fn open_blocks(floor: Floor, span: Int) -> Grid<Bool> {
  require span >= 1
  claim every block: Cell {
    (result.get(block) == some(true)) == floor.has_no_wall(block.column, block.row, span, span)
  }

  var open = Grid.filled(floor.width(), floor.height(), false)
  for row in 0..floor.height() {
    for column in 0..floor.width() {
      invariant every block: Cell {
        (open.get(block) == some(true))
          == ((block.row < row or block.row == row and block.column < column)
            and open.has(block)
            and floor.has_no_wall(block.column, block.row, span, span))
      }

      block = Cell { column, row }
      open.set(block, floor.is_open(block.block(span)))
    }
  }

  open
}

// A diagonal move sweeps the two blocks beside it too, so it never cuts a corner.
fn can_make(move: Move, start: Cell, is_open: fn(Cell) -> Bool) -> Bool {
  is_open(start.shifted(move.columns, move.rows))
    and is_open(start.shifted(move.columns, 0))
    and is_open(start.shifted(0, move.rows))
}

// Says that a point is within half a cell of the block's middle.
pub spec fn DistanceMap.is_block_at(self, block: Cell, center: Point) -> Bool {
  -cell_size <= 2 * center.x - (2 * block.column + @span) * cell_size < cell_size
    and -cell_size <= 2 * center.y - (2 * block.row + @span) * cell_size < cell_size
}

// Returns the block whose middle is nearest to a body's center.
pub fn DistanceMap.block_at(self, center: Point) -> Cell {
  claim @is_block_at(result, center)

  offset = (@span - 1) * (cell_size / 2)
  Point { x: center.x - offset, y: center.y - offset }.cell()
}

pub fn DistanceMap.middle_of(self, block: Cell) -> Point {
  offset = @span * (cell_size / 2)
  Point { x: block.column * cell_size + offset, y: block.row * cell_size + offset }
}

// Returns the cells that are swept by a move from one block to the next.
pub fn DistanceMap.swept(self, block: Cell, next: Cell) -> Area {
  Area {
    column: min(block.column, next.column),
    row: min(block.row, next.row),
    width: @span + (block.column - next.column).abs(),
    height: @span + (block.row - next.row).abs(),
  }
}

pub spec fn DistanceMap.is_over_at(self, block: Cell) -> Bool { @costs.get(block) == some(0) }

// Returns the length of the route from a block, in the units of positions, or none if there's none.
pub fn DistanceMap.distance(self, block: Cell) -> Int? {
  claim (result == some(0)) == @is_over_at(block)

  cost = try @costs.get(block)
  if cost == unreachable { none } else { Int(cost) * (cell_size / straight_cost) }
}

// Returns the block after this one on a shortest route, or none at the goal or if there's no route.
// Of equally short routes it takes the one that heads most directly for the goal.
pub fn DistanceMap.next(self, block: Cell) -> Cell? {
  claim if result is some(next) { @is_step(block, next) }

  cost = try @costs.get(block)
  if cost == unreachable { return none }

  var best: Cell? = none
  for move in moves {
    next = block.shifted(move.columns, move.rows)
    rest = @costs.get(next) else continue
    if Int(rest) + move.cost != cost { continue }
    if not can_make(move, block, at => @distance(at) is not none) { continue }
    if best is some(other) and @beeline(other) <= @beeline(next) { continue }
    best = next
  }

  best
}

spec fn DistanceMap.is_step(self, block: Cell, next: Cell) -> Bool {
  (next.column - block.column).abs() <= 1
    and (next.row - block.row).abs() <= 1
    and @has_route(block)
    and @has_route(next)
    and @has_route(Cell { column: next.column, row: block.row })
    and @has_route(Cell { column: block.column, row: next.row })
}

spec fn DistanceMap.has_route(self, block: Cell) -> Bool {
  @costs.get(block) is some(cost) and cost != unreachable
}

// A route never leads through a gap that's narrower than the body that it's for.
pub proof fn routes_are_wide_enough(map: DistanceMap, floor: Floor, radius: Int, block: Cell) {
  require map.fits(floor), 0 < 2 * radius <= map.span * cell_size
  claim if map.next(block) is some(next) {
    floor.is_clear(map.middle_of(block), map.middle_of(next), radius)
  }
}

// No distance is left exactly when the body stands on the goal.
pub proof fn no_distance_is_on_goal(map: DistanceMap, floor: Floor, body: Body, block: Cell) {
  require map.ends_at_goal(floor), map.is_block_at(block, body.center)
  require 0 < body.radius, (map.span - 1) * cell_size < 2 * body.radius <= map.span * cell_size
  require floor.is_clear(body.center, body.center, body.radius)
  claim map.is_over_at(block) == body.stands_on(map.goal)
}

// Returns the square of the straight distance from a block to the goal, in cells.
fn DistanceMap.beeline(self, block: Cell) -> Int {
  columns = max(@goal.column - block.column, block.column - (@goal.column + @goal.width - 1))
  rows = max(@goal.row - block.row, block.row - (@goal.row + @goal.height - 1))
  max(columns, 0).pow(2) + max(rows, 0).pow(2)
}
