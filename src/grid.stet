// A value for each cell of a rectangle.

import ./geometry { Area, Cell }

pub type Grid<T: Plain> { pub readonly width: Size, pub readonly height: Size, values: List<T> }
  where values.size == width * height

// Takes the values row by row.
pub fn Grid.new(width: Size, height: Size, take values: List<T>) -> Grid<T> {
  Grid { width, height, values }
}

pub fn Grid.filled(width: Size, height: Size, value: T) -> Grid<T> {
  claim every cell: Cell {
    if result.get(cell) is some(found) { identical(found, value) }
  }

  Grid { width, height, values: List.filled(width * height, value) }
}

pub fn Grid.filled_by(width: Size, height: Size, value_at: fn(Cell) -> T) -> Grid<T> {
  var values = List<T>()
  for row in 0..height {
    for column in 0..width { values.push(value_at(Cell { column, row })) }
  }

  Grid { width, height, values }
}

pub fn Grid.has(self, cell: Cell) -> Bool { 0 <= cell.column < @width and 0 <= cell.row < @height }

// Returns none outside the grid.
pub fn Grid.get(self, cell: Cell) -> T? {
  if @has(cell) { @values[cell.row * @width + cell.column] } else { none }
}

pub fn Grid.set(edit self, cell: Cell, value: T) {
  require @has(cell)
  claim every other: Cell {
    identical(@get(other), if other == cell { some(value) } else { (old self).get(other) })
  }

  @values[cell.row * @width + cell.column] = value
}

pub fn Grid.fill(edit self, area: Area, value: T) {
  claim every cell: Cell {
    identical(@get(cell), if area.holds(cell) { some(value) } else { (old self).get(cell) })
  }

  for row in area.row..area.row + area.height {
    for column in area.column..area.column + area.width {
      invariant every cell: Cell {
        is_done = area.holds(cell) and (cell.row < row or cell.row == row and cell.column < column)
        identical(@get(cell), if is_done { some(value) } else { (old self).get(cell) })
      }

      @set(Cell { column, row }, value)
    }
  }
}
