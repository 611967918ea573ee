// Positions and shapes. They're all whole numbers, so that a test for contact is exact.

import vectors { Vec2 }

// The length of a cell's side, in the units that positions, radii and speeds use.
export const cell_size = 1000

// A position. Cell (0, 0) reaches from (0, 0) to (cell_size, cell_size).
pub data Point { x: Int, y: Int }

// An offset or a velocity. Floats only ever propose a move, and never decide whether it's allowed.
pub type Vector = Vec2<F64>

pub data Cell { column: Int, row: Int }

// A rectangle of cells, whose first cell is at `column` and `row`.
pub data Area { column: Int, row: Int, width: Int, height: Int }

// A rectangle in the units of positions.
pub data Bounds { left: Int, top: Int, right: Int, bottom: Int }

// A walker is a disc to other walkers. To walls, it's the square around that disc.
pub data Body { center: Point, radius: Int }

pub fn Point.cell(self) -> Cell {
  Cell { column: @x.floor_div(cell_size), row: @y.floor_div(cell_size) }
}

pub fn Point.offset_to(self, other: Point) -> Vector {
  Vector { x: F64(other.x - @x), y: F64(other.y - @y) }
}

// Returns the point that's nearest to this one plus `offset`.
pub fn Point.moved(self, offset: Vector) -> Point {
  Point { x: @x + rounded(offset.x), y: @y + rounded(offset.y) }
}

fn rounded(length: F64) -> Int { length.round().to_int() else panic("an offset is finite") }

pub fn Cell.shifted(self, columns: Int, rows: Int) -> Cell {
  Cell { column: @column + columns, row: @row + rows }
}

// Returns the square of `span` cells a side that begins at this cell.
pub fn Cell.block(self, span: Int) -> Area {
  Area { column: @column, row: @row, width: span, height: span }
}

pub fn Area.has(self, cell: Cell) -> Bool {
  @column <= cell.column < @column + @width and @row <= cell.row < @row + @height
}

pub spec fn Area.holds(self, cell: Cell) -> Bool {
  @column <= cell.column < @column + @width and @row <= cell.row < @row + @height
}

// Returns whether two areas that aren't empty have a cell in common.
pub fn Area.meets(self, other: Area) -> Bool {
  @column < other.column + other.width
    and other.column < @column + @width
    and @row < other.row + other.height
    and other.row < @row + @height
}

// Returns the first cell that two areas have in common, if they meet.
pub spec fn Area.first_shared(self, other: Area) -> Cell {
  Cell { column: max(@column, other.column), row: max(@row, other.row) }
}

// Returns the cells that two areas have in common, if they meet.
pub fn Area.shared(self, other: Area) -> Area {
  (column, row) = (max(@column, other.column), max(@row, other.row))
  width = min(@column + @width, other.column + other.width) - column
  height = min(@row + @height, other.row + other.height) - row
  Area { column, row, width, height }
}

// Returns the smallest area that holds both.
pub fn Area.joined(self, other: Area) -> Area {
  (column, row) = (min(@column, other.column), min(@row, other.row))
  width = max(@column + @width, other.column + other.width) - column
  height = max(@row + @height, other.row + other.height) - row
  Area { column, row, width, height }
}

pub fn Area.middle(self) -> Point {
  Point { x: (2 * @column + @width) * cell_size / 2, y: (2 * @row + @height) * cell_size / 2 }
}

// Looks at the cells row by row, and returns the first thing that `look` finds.
pub fn Area.first_found<T: Plain>(self, look: fn(Cell) -> T?) -> T? {
  claim (result is none) == every cell: Cell { not @holds(cell) or look(cell) is none }

  for row in @row..@row + @height {
    for column in @column..@column + @width {
      if look(Cell { column, row }) is some(found) { return found }
    }
  }

  none
}

// Returns the cells that these bounds overlap. Sharing an edge with a cell isn't overlapping it.
pub fn Bounds.cells(self) -> Area {
  first = Point { x: @left, y: @top }.cell()
  last = Point { x: @right - 1, y: @bottom - 1 }.cell()
  Area {
    column: first.column,
    row: first.row,
    width: last.column - first.column + 1,
    height: last.row - first.row + 1,
  }
}

pub fn Body.bounds(self) -> Bounds { @sweep(@center) }

// Returns bounds that hold the body all along a straight move to `target`.
pub fn Body.sweep(self, target: Point) -> Bounds {
  Bounds {
    left: min(@center.x, target.x) - @radius,
    top: min(@center.y, target.y) - @radius,
    right: max(@center.x, target.x) + @radius,
    bottom: max(@center.y, target.y) + @radius,
  }
}

pub fn Body.at(self, center: Point) -> Body { Body { center, radius: @radius } }

// Says that the square around the body overlaps a cell, at some point between here and `target`.
pub spec fn Body.covers(self, cell: Cell, target: Point) -> Bool {
  cell.column * cell_size < max(@center.x, target.x) + @radius
    and min(@center.x, target.x) - @radius < (cell.column + 1) * cell_size
    and cell.row * cell_size < max(@center.y, target.y) + @radius
    and min(@center.y, target.y) - @radius < (cell.row + 1) * cell_size
}

// The same, for any cell of an area.
pub spec fn Body.touches(self, area: Area, target: Point) -> Bool {
  area.column * cell_size < max(@center.x, target.x) + @radius
    and min(@center.x, target.x) - @radius < (area.column + area.width) * cell_size
    and area.row * cell_size < max(@center.y, target.y) + @radius
    and min(@center.y, target.y) - @radius < (area.row + area.height) * cell_size
}

// Says that the center is in the area. Each further cell of a body's width, rounded up, lets it be
// half a cell outside.
pub spec fn Body.stands_on(self, area: Area) -> Bool {
  @is_within(area, (@radius - 1) / (cell_size / 2) * (cell_size / 2))
}

// Says that the center is in the area, with a margin added all round.
pub spec fn Body.is_within(self, area: Area, margin: Int) -> Bool {
  area.column * cell_size - margin <= @center.x < (area.column + area.width) * cell_size + margin
    and area.row * cell_size - margin <= @center.y < (area.row + area.height) * cell_size + margin
}

// A step takes a body at most its radius along each axis.
pub fn Body.can_step_to(self, target: Point) -> Bool {
  (target.x - @center.x).abs() <= @radius and (target.y - @center.y).abs() <= @radius
}

// Says that two bodies are near enough to overlap after a step each.
pub spec fn Body.could_meet(self, other: Body) -> Bool {
  reach = 2 * (@radius + other.radius)
  -reach < @center.x - other.center.x < reach and -reach < @center.y - other.center.y < reach
}

// Says that two discs have at most a point in common.
pub spec fn Body.is_apart_from(self, other: Body) -> Bool {
  (@center.x - other.center.x) * (@center.x - other.center.x)
      + (@center.y - other.center.y) * (@center.y - other.center.y)
    >= (@radius + other.radius) * (@radius + other.radius)
}

pub spec fn are_apart(bodies: [Body]) -> Bool {
  every one in 0..bodies.size {
    every other in 0..bodies.size { one == other or bodies[one].is_apart_from(bodies[other]) }
  }
}

// Bodies that only touch don't overlap.
pub fn Body.overlaps(self, other: Body) -> Bool {
  claim result == not @is_apart_from(other)

  (dx, dy) = (@center.x - other.center.x, @center.y - other.center.y)
  reach = @radius + other.radius
  dx * dx + dy * dy < reach * reach
}

// Returns the distance between two bodies' edges, which is negative if they overlap.
pub fn Body.gap(self, other: Body) -> F64 {
  @center.offset_to(other.center).length() - F64(@radius + other.radius)
}

pub proof fn squares_keep_order(small: Int, large: Int) {
  require -large <= small <= large or large <= small <= -large
  claim small * small <= large * large
}
