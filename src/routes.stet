// Distance maps, which give the way to a goal from everywhere.
//
// A body whose width rounds up to `span` cells always overlaps a square block of that many cells a
// side. So a route is a chain of open blocks, and a gap that's narrower than the body holds none.
// A block is named by its first cell.

import ./floor { Floor }
import ./geometry { Area, Body, Cell, Point, Vector, cell_size }
import ./grid { Grid }

// Distances are stored in tenths of a cell, so that those of the largest floor fit in 32 bits.
const straight_cost = 10
const diagonal_cost = 14
const unreachable = u32.max_value()

data Move { columns: Int, rows: Int, cost: Int }

const moves: [Move; 8] = [
  Move { columns: 1, rows: 0, cost: straight_cost },
  Move { columns: 0, rows: 1, cost: straight_cost },
  Move { columns: -1, rows: 0, cost: straight_cost },
  Move { columns: 0, rows: -1, cost: straight_cost },
  Move { columns: 1, rows: 1, cost: diagonal_cost },
  Move { columns: -1, rows: 1, cost: diagonal_cost },
  Move { columns: -1, rows: -1, cost: diagonal_cost },
  Move { columns: 1, rows: -1, cost: diagonal_cost },
]

// Returns the width of a body in cells, rounded up.
pub fn span_of(radius: Int) -> Int {
  claim (result - 1) * cell_size < 2 * radius <= result * cell_size

  (2 * radius).ceil_div(cell_size)
}

// A walker in a closing door has a map of its own, which shares `costs` and lays a patch over them.
// So any number of such doors cost one search of the floor.
pub type DistanceMap {
  pub readonly goal: Area,
  pub readonly span: Int,
  costs: Frozen<Grid<u32>>,
  patch: Patch? = none,
}

// The costs of the blocks in and around some doors, from the block at `origin` on.
data Patch { doors: Area, origin: Cell, costs: Grid<u32> }

data Visit { block: Cell, cost: Int }

fn is_cheaper(a: Visit, b: Visit) -> Bool { a.cost < b.cost }

// Says that every block that has a route is free of walls.
pub spec fn DistanceMap.fits(self, floor: Floor) -> Bool {
  every block: Cell {
    if is_reached(@costs.value, block) or @has_route(block) {
      floor.has_no_wall(block.column, block.row, @span, @span)
    }
  }
}

spec fn is_reached(costs: Grid<u32>, block: Cell) -> Bool {
  costs.get(block) is some(cost) and cost != unreachable
}

spec fn reaches_only_open(costs: Grid<u32>, open: Grid<Bool>) -> Bool {
  every block: Cell {
    not is_reached(costs, block) or open.get(block) == some(true)
  }
}

// Says that no distance is left at the open blocks that overlap the goal, and only at those.
pub spec fn DistanceMap.ends_at_goal(self, floor: Floor) -> Bool {
  every block: Cell {
    (@cost(block) == some(0)) == is_end(block, floor, @goal, @span)
  }
}

spec fn is_end(block: Cell, floor: Floor, goal: Area, span: Int) -> Bool {
  goal.column - span < block.column < goal.column + goal.width
    and goal.row - span < block.row < goal.row + goal.height
    and floor.has_no_wall(block.column, block.row, span, span)
}

// Runs Dijkstra's algorithm outward from the open blocks that overlap the goal.
pub fn DistanceMap.new(floor: Floor, goal: Area, span: Int) -> DistanceMap {
  require span >= 1
  claim result.fits(floor) and result.span == span and result.goal == goal
  claim result.ends_at_goal(floor)

  open = open_blocks(floor, span)
  var costs = Grid.filled(floor.width(), floor.height(), unreachable), frontier = Heap<Visit>()
  for row in goal.row - span + 1..goal.row + goal.height {
    invariant reaches_only_open(costs, open)

    for column in goal.column - span + 1..goal.column + goal.width {
      invariant every block: Cell {
        (costs.get(block) == some(0))
          == (is_end(block, floor, goal, span)
            and (block.row < row or block.row == row and block.column < column))
      }

      block = Cell { column, row }
      if open.get(block) != some(true) { continue }
      costs.set(block, 0)
      frontier.push(Visit { block, cost: 0 }, is_cheaper)
    }
  }

  spread(edit costs, frontier, open)
  DistanceMap { goal, span, costs: Frozen.of(costs) }
}

// Returns the map for a walker that may cross the doors in `doorway`, and no others. `standing` is
// the floor that this map is for, on which they're walls, and `floor` has every door open.
pub fn DistanceMap.through(self, doorway: [Area], floor: Floor, standing: Floor) -> DistanceMap {
  claim result.goal == @goal and result.span == @span
  claim if @fits(floor) { result.fits(floor) }

  var map = DistanceMap { goal: @goal, span: @span, costs: @costs }
  if doorway.is_empty() { return map }

  map.patch = Patch.new(doorway, floor, standing, @span, block => {
    if @is_over_at(block) { 0 } else { @costs.get(block) else unreachable }
  })

  map
}

// Returns a map that leads out of the doors, to any open block beside them that passes a test. It
// has no routes from farther off.
pub fn DistanceMap.out_of(
  doorway: [Area],
  floor: Floor,
  standing: Floor,
  span: Int,
  is_wanted: fn(Cell) -> Bool,
) -> DistanceMap {
  patch = Patch.new(doorway, floor, standing, span, block => {
    if is_wanted(block) and standing.is_open(block.block(span)) { 0 } else { unreachable }
  })

  DistanceMap { goal: doorway[0], span, costs: Frozen.of(Grid.filled(0, 0, unreachable)), patch }
}

// Returns the smallest area that holds the doors that this map may cross, if there are any.
pub fn DistanceMap.doorway(self) -> Area? { @patch?.doors }

// Covers the blocks that overlap the doors, and a ring around those. `known` gives the cost of each
// before any way through the doors is tried.
fn Patch.new(
  doorway: [Area],
  floor: Floor,
  standing: Floor,
  span: Int,
  known: fn(Cell) -> u32,
) -> Patch {
  claim every block: Cell {
    if result.get(block) is some(cost) and cost != unreachable {
      floor.has_no_wall(block.column, block.row, span, span)
    }
  }

  var doors = doorway[0]
  for door in doorway { doors = doors.joined(door) }
  origin = Cell { column: doors.column - span, row: doors.row - span }
  (width, height) = (Size(doors.width + span + 1), Size(doors.height + span + 1))
  var open = Grid.filled(width, height, false), costs = Grid.filled(width, height, unreachable)
  var frontier = Heap<Visit>()
  for row in 0..height {
    for column in 0..width {
      invariant every at: Cell {
        if open.get(at) == some(true) {
          floor.has_no_wall(origin.column + at.column, origin.row + at.row, span, span)
        }
      }

      block = origin.shifted(column, row)
      barred = block.block(span).first_found(cell => {
        if standing.is_wall(cell) and not doorway.any(door => door.has(cell)) { cell } else { none }
      })

      if barred is not none or not floor.is_open(block.block(span)) { continue }
      (at, cost) = (Cell { column, row }, known(block))
      open.set(at, true)
      costs.set(at, cost)
      if cost != unreachable { frontier.push(Visit { block: at, cost }, is_cheaper) }
    }
  }

  spread(edit costs, frontier, open)
  patch = Patch { doors, origin, costs }
  prove every block: Cell {
    if patch.get(block) is some(cost) and cost != unreachable {
      floor.has_no_wall(block.column, block.row, span, span)
    }
  } by {
    if patch.place_of(block) is some(at) and is_reached(patch.costs, at) {
      prove open.get(at) == some(true)
      prove floor.has_no_wall(origin.column + at.column, origin.row + at.row, span, span)
    }
  }

  patch
}

fn Patch.get(self, block: Cell) -> u32? { @costs.get(try @place_of(block)) }

// Returns where a block is from the origin, or none if it's too far off to say.
fn Patch.place_of(self, block: Cell) -> Cell? {
  Cell {
    column: try block.column.checked_sub(@origin.column),
    row: try block.row.checked_sub(@origin.row),
  }
}

fn DistanceMap.cost(self, block: Cell) -> u32? {
  if @patch is some(patch) and patch.get(block) is some(cost) { cost } else { @costs.get(block) }
}

// Lowers the cost of each open block to that of its shortest way to the frontier.
fn spread(edit costs: Grid<u32>, take start: Heap<Visit>, open: Grid<Bool>) {
  proved require reaches_only_open(costs, open)
  claim reaches_only_open(costs, open)
  claim every block: Cell {
    (costs.get(block) == some(0)) == ((old costs).get(block) == some(0))
  }

  var frontier = start
  while frontier.pop(is_cheaper) is some(visit) {
    // A shorter way was found since.
    if costs.get(visit.block) != some(u32(visit.cost)) { continue }
    for move in moves {
      block = visit.block.shifted(move.columns, move.rows)
      cost = visit.cost + move.cost
      known = costs.get(block) else continue
      if cost >= known or not can_make(move, visit.block, at => open.get(at) == some(true)) {
        continue
      }

      costs.set(block, u32(cost))
      frontier.push(Visit { block, cost }, is_cheaper)
    }
  }
}

fn open_blocks(floor: Floor, span: Int) -> Grid<Bool> {
  require span >= 1
  claim every block: Cell {
    (result.get(block) == some(true)) == floor.has_no_wall(block.column, block.row, span, span)
  }

  var open = Grid.filled(floor.width(), floor.height(), false)
  for row in 0..floor.height() {
    for column in 0..floor.width() {
      invariant every block: Cell {
        (open.get(block) == some(true))
          == ((block.row < row or block.row == row and block.column < column)
            and open.has(block)
            and floor.has_no_wall(block.column, block.row, span, span))
      }

      block = Cell { column, row }
      open.set(block, floor.is_open(block.block(span)))
    }
  }

  open
}

// A diagonal move sweeps the two blocks beside it too, so it never cuts a corner.
fn can_make(move: Move, start: Cell, is_open: fn(Cell) -> Bool) -> Bool {
  is_open(start.shifted(move.columns, move.rows))
    and is_open(start.shifted(move.columns, 0))
    and is_open(start.shifted(0, move.rows))
}

// Says that a point is within half a cell of the block's middle.
pub spec fn DistanceMap.is_block_at(self, block: Cell, center: Point) -> Bool {
  -cell_size <= 2 * center.x - (2 * block.column + @span) * cell_size < cell_size
    and -cell_size <= 2 * center.y - (2 * block.row + @span) * cell_size < cell_size
}

// Returns the block whose middle is nearest to a body's center.
pub fn DistanceMap.block_at(self, center: Point) -> Cell {
  claim @is_block_at(result, center)

  offset = (@span - 1) * (cell_size / 2)
  Point { x: center.x - offset, y: center.y - offset }.cell()
}

pub fn DistanceMap.middle_of(self, block: Cell) -> Point {
  offset = @span * (cell_size / 2)
  Point { x: block.column * cell_size + offset, y: block.row * cell_size + offset }
}

// Returns the cells that are swept by a move from one block to the next.
pub fn DistanceMap.swept(self, block: Cell, next: Cell) -> Area {
  Area {
    column: min(block.column, next.column),
    row: min(block.row, next.row),
    width: @span + (block.column - next.column).abs(),
    height: @span + (block.row - next.row).abs(),
  }
}

// Returns whether the block overlaps the goal.
pub fn DistanceMap.is_over_at(self, block: Cell) -> Bool {
  @goal.column - @span < block.column < @goal.column + @goal.width
    and @goal.row - @span < block.row < @goal.row + @goal.height
}

// Returns the length of the route from a block, in the units of positions, or none if there's none.
pub fn DistanceMap.distance(self, block: Cell) -> Int? {
  cost = try @cost(block)
  if cost == unreachable { none } else { Int(cost) * (cell_size / straight_cost) }
}

// The same, from the nearest block that has a route and holds this point. A narrower body may have
// stood there, too near a wall for this span.
pub fn DistanceMap.distance_near(self, center: Point) -> Int? {
  blocks =
    List.filled_by(Size(@span * @span), at => center.cell().shifted(-(at % @span), -(at / @span)))
  nearest = blocks
    .filter(block => @distance(block) is not none)
    .min_by(block => center.offset_to(@middle_of(block)).length())

  @distance(try nearest)
}

// Returns the block after this one on a shortest route, or none at the goal or if there's no route.
// Of equally short routes it takes the one that heads most directly for the goal.
pub fn DistanceMap.next(self, block: Cell) -> Cell? {
  claim if result is some(next) { @is_step(block, next) }

  // Steps spend much of their time here, so a map with no patch gets a search of its own.
  if @patch is none {
    @next_by(block, at => @costs.get(at))
  } else {
    @next_by(block, at => @cost(at))
  }
}

// Returns the next stride of the route from a block.
pub fn DistanceMap.heading(self, block: Cell) -> Vector? {
  @middle_of(block).offset_to(@middle_of(try @next(block)))
}

fn DistanceMap.next_by(self, block: Cell, cost_at: fn(Cell) -> u32?) -> Cell? {
  cost = try cost_at(block)
  if cost == unreachable { return none }

  var best: Cell? = none
  for move in moves {
    next = block.shifted(move.columns, move.rows)
    rest = cost_at(next) else continue
    if Int(rest) + move.cost > cost { continue }
    if best is some(other) and @beeline(other) <= @beeline(next) { continue }
    if can_make(move, block, at => cost_at(at) is some(known) and known != unreachable) {
      best = next
    }
  }

  best
}

spec fn DistanceMap.is_step(self, block: Cell, next: Cell) -> Bool {
  (next.column - block.column).abs() <= 1
    and (next.row - block.row).abs() <= 1
    and @has_route(block)
    and @has_route(next)
    and @has_route(Cell { column: next.column, row: block.row })
    and @has_route(Cell { column: block.column, row: next.row })
}

spec fn DistanceMap.has_route(self, block: Cell) -> Bool {
  @cost(block) is some(cost) and cost != unreachable
}

// A route never leads through a gap that's narrower than the body that it's for.
pub proof fn routes_are_wide_enough(map: DistanceMap, floor: Floor, radius: Int, block: Cell) {
  require map.fits(floor), 0 < 2 * radius <= map.span * cell_size
  claim if map.next(block) is some(next) {
    floor.is_clear(map.middle_of(block), map.middle_of(next), radius)
  }
}

// A trip is over exactly when the body stands on the goal.
pub proof fn is_over_on_goal(map: DistanceMap, body: Body, block: Cell) {
  require map.is_block_at(block, body.center)
  require 0 < body.radius, (map.span - 1) * cell_size < 2 * body.radius <= map.span * cell_size
  claim map.is_over_at(block) == body.stands_on(map.goal)
}

// Returns the square of the straight distance from a block to the goal, in cells.
fn DistanceMap.beeline(self, block: Cell) -> Int {
  columns = max(@goal.column - block.column, block.column - (@goal.column + @goal.width - 1))
  rows = max(@goal.row - block.row, block.row - (@goal.row + @goal.height - 1))
  max(columns, 0).pow(2) + max(rows, 0).pow(2)
}
