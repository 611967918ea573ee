// The walls, and what fits between them.

import ./geometry { Area, Body, Cell, Point, cell_size }
import ./grid { Grid }

pub type Floor { walls: Grid<Bool> }

// Takes a byte for each cell, row by row, which is 0 for open floor and anything else for a wall.
pub fn Floor.new(width: Size, height: Size, cells: [u8]) -> Floor {
  require cells.size == width * height
  claim every cell: Cell {
    result.is_wall(cell)
      == not (0 <= cell.column < width
        and 0 <= cell.row < height
        and cells[cell.row * width + cell.column] == 0)
  }

  Floor { walls: Grid.new(width, height, cells.map(cell => cell != 0)) }
}

// Returns this floor with walls over the areas too.
pub fn Floor.walled(self, areas: [Area]) -> Floor {
  claim result.has_walls_of(self)

  var walls = copy @walls
  for area in areas { walls.fill(area, true) }
  Floor { walls }
}

pub spec fn Floor.has_walls_of(self, other: Floor) -> Bool {
  every cell: Cell { @is_wall(cell) or not other.is_wall(cell) }
}

pub fn Floor.width(self) -> Size { @walls.width }
pub fn Floor.height(self) -> Size { @walls.height }

// Everything outside the floor is a wall.
pub fn Floor.is_wall(self, cell: Cell) -> Bool { @walls.get(cell) != some(false) }

pub spec fn Floor.has_no_wall(self, column: Int, row: Int, width: Int, height: Int) -> Bool {
  every cell: Cell {
    if column <= cell.column < column + width and row <= cell.row < row + height {
      not @is_wall(cell)
    }
  }
}

// Says that a body overlaps no wall, wherever it is in the rectangle between two points.
pub spec fn Floor.is_clear(self, start: Point, end: Point, radius: Int) -> Bool {
  every cell: Cell {
    if @is_wall(cell) {
      max(start.x, end.x) + radius <= cell.column * cell_size
        or (cell.column + 1) * cell_size <= min(start.x, end.x) - radius
        or max(start.y, end.y) + radius <= cell.row * cell_size
        or (cell.row + 1) * cell_size <= min(start.y, end.y) - radius
    }
  }
}

pub fn Floor.is_open(self, area: Area) -> Bool {
  claim result == @has_no_wall(area.column, area.row, area.width, area.height)

  for row in area.row..area.row + area.height {
    invariant @has_no_wall(area.column, area.row, area.width, row - area.row)

    for column in area.column..area.column + area.width {
      if @is_wall(Cell { column, row }) { return false }
    }
  }

  true
}

// Returns whether the body can move straight to `target` without overlapping a wall. Near a corner
// it may refuse a slanted move that would just have cleared it.
pub fn Floor.allows(self, body: Body, target: Point) -> Bool {
  claim result == @is_clear(body.center, target, body.radius)

  @is_open(body.sweep(target).cells())
}

// Returns whether the area has some cells, and they're all on the floor. It may be any numbers.
pub fn Floor.contains(self, area: Area) -> Bool {
  0 <= area.column
    and 1 <= area.width <= @width() - area.column
    and 0 <= area.row
    and 1 <= area.height <= @height() - area.row
}
